// Decides how far a message's histograms have to be merged to fit its allowance.
//
// Merging goes in four rounds, each for the favored histograms or for the others. A round's
// histograms go through the same turns, one after another, so none is more than a turn ahead of the
// rest. A step offers one turn to one histogram, which passes if the round isn't its own. Merges
// are made out of turn only where that saves the slow buckets, or the favored histograms.

part fitting_lemmas

import ./buckets
import ./histogram { Histogram }
import ./merging { all_turns, fast_turns, has_no_fast_merge, is_coarsening, slow_entries }
import ./shortest
import ./wire { fits }

// The rounds, in their order. Favoring never costs another histogram its slow buckets while a fast
// merge is left, so both fast rounds come first.
table Round    | is_favored: Bool | first_turn: Size {
  others_fast  | false            | 0
  favored_fast | true             | 0
  others_slow  | false            | fast_turns
  favored_slow | true             | fast_turns
}

// There are as many slow turns as fast ones.
const round_turns = fast_turns

// `favored` has an answer for each position, or is empty if no histogram is favored.
pub fn is_favored(favored: [Bool], position: Int) -> Bool { favored.get(position) == true }

// Whether the histograms that are sent are the originals, or coarser.
pub spec fn is_honest(sent: [Histogram], originals: [Histogram]) -> Bool {
  sent.size == originals.size
    and every i in 0..sent.size { is_coarsening(sent[i].entries, originals[i].entries) }
}

// Whether each bucket is an original one, or the smallest that contains two of them.
pub spec fn is_snug(sent: [Histogram], originals: [Histogram]) -> Bool {
  sent.size == originals.size
    and every i in 0..sent.size { merging.is_snug(sent[i].entries, originals[i].entries) }
}

// Whether every slow bucket is as it was.
pub spec fn keeps_slow_buckets(sent: [Histogram], originals: [Histogram], threshold: u64) -> Bool {
  sent.size == originals.size and every i in 0..sent.size {
    slow_entries(sent[i].entries, threshold) == slow_entries(originals[i].entries, threshold)
  }
}

// Whether every favored histogram is as it was.
pub spec fn keeps_favored(sent: [Histogram], originals: [Histogram], favored: [Bool]) -> Bool {
  sent.size == originals.size and every i in 0..sent.size {
    if is_favored(favored, i) { sent[i] == originals[i] }
  }
}

// Whether every slow bucket of a favored histogram is as it was.
pub spec fn keeps_favored_tails(
  sent: [Histogram],
  originals: [Histogram],
  favored: [Bool],
  threshold: u64,
) -> Bool {
  sent.size == originals.size and every i in 0..sent.size {
    if is_favored(favored, i) {
      slow_entries(sent[i].entries, threshold) == slow_entries(originals[i].entries, threshold)
    }
  }
}

pub spec fn others_have_no_fast_merge(sent: [Histogram], favored: [Bool], threshold: u64) -> Bool {
  every i in 0..sent.size {
    is_favored(favored, i) or has_no_fast_merge(sent[i].entries, threshold)
  }
}

pub spec fn others_have_no_merge(sent: [Histogram], favored: [Bool]) -> Bool {
  every i in 0..sent.size { is_favored(favored, i) or sent[i].entries.size <= 1 }
}

// Whether each histogram is the original after some choice of fast merges.
pub spec fn is_by_fast_merges(sent: [Histogram], originals: [Histogram], threshold: u64) -> Bool {
  sent.size == originals.size and every i in 0..sent.size {
    shortest.is_by_fast_merges(sent[i].entries, originals[i].entries, threshold)
  }
}

// Whether there's any choice of fast merges after which the message would fit.
pub spec fn fast_merges_are_enough(originals: [Histogram], allowance: u64, threshold: u64) -> Bool {
  opaque

  any other: List<Histogram> {
    is_by_fast_merges(other, originals, threshold) and wire.message_bytes(other).size <= allowance
  }
}

// The same, with no merge in a favored histogram.
pub spec fn others_fast_merges_are_enough(
  originals: [Histogram],
  favored: [Bool],
  allowance: u64,
  threshold: u64,
) -> Bool {
  opaque

  any other: List<Histogram> {
    is_by_fast_merges(other, originals, threshold)
      and keeps_favored(other, originals, favored)
      and wire.message_bytes(other).size <= allowance
  }
}

// Whether merges were made in their order, and the message was too large at every earlier step.
pub spec fn is_first_fit(
  sent: [Histogram],
  originals: [Histogram],
  favored: [Bool],
  allowance: u64,
  threshold: u64,
) -> Bool {
  opaque

  any steps: i128 {
    steps >= 1
      and is_after_steps(sent, originals, favored, steps, threshold)
      and are_all_too_few(steps, originals, favored, allowance, threshold)
  }
}

// Whether these are a choice of fast merges, where making them in their order never fits. It spares
// the favored histograms, unless their merges in order never fit either.
pub spec fn is_out_of_turn(
  sent: [Histogram],
  originals: [Histogram],
  favored: [Bool],
  allowance: u64,
  threshold: u64,
) -> Bool {
  rounds = if keeps_favored(sent, originals, favored) { 1 } else { 2 }
  is_by_fast_merges(sent, originals, threshold)
    and are_all_too_few(
      rounds * round_turns * originals.size + 1,
      originals,
      favored,
      allowance,
      threshold,
    )
}

// Whether the rounds would put a favored sample in a wider bucket than favoring nothing does.
pub spec fn backfires(
  originals: [Histogram],
  favored: [Bool],
  allowance: u64,
  threshold: u64,
) -> Bool {
  fitted(originals, favored, allowance, threshold) is some(sent)
    and fitted(originals, [], allowance, threshold) is some(plain)
    and any i in 0..originals.size {
      is_favored(favored, i)
        and sent[i] != originals[i]
        and not histogram.is_no_wider(sent[i].entries, plain[i].entries)
    }
}

// Returns the histograms to send, or none if they don't fit even with one bucket each. The others'
// merges can add bytes, which a favored histogram then has to make up for. If that would leave it
// worse off than favoring nothing, nothing is favored.
pub fn to_send(
  originals: [Histogram],
  favored: [Bool],
  allowance: u64,
  threshold: u64,
) -> List<Histogram>? {
  claim result
    == if backfires(originals, favored, allowance, threshold) {
      fitted(originals, [], allowance, threshold)
    } else {
      fitted(originals, favored, allowance, threshold)
    }

  claim if fast_merges_are_enough(originals, allowance, threshold) {
    result is some(sent) and keeps_slow_buckets(sent, originals, threshold)
  }

  claim if others_fast_merges_are_enough(originals, favored, allowance, threshold) {
    result is some(sent) and keeps_favored(sent, originals, favored)
  }

  sent = try fitted(originals, favored, allowance, threshold)
  is_whole = every i in 0..sent.size { not is_favored(favored, i) or sent[i] == originals[i] }
  if is_whole { return sent }

  plain = try fitted(originals, [], allowance, threshold)
  for i, merged in sent {
    if not is_favored(favored, i) or merged == originals[i] { continue }
    if merged.has_wider_sample_than(plain[i]) { return plain }
  }

  sent
}

// Returns the histograms after the rounds of merging, or none if they never fit.
pub fn fitted(
  originals: [Histogram],
  favored: [Bool],
  allowance: u64,
  threshold: u64,
) -> List<Histogram>? {
  claim if result is some(sent) {
    wire.message_bytes(sent).size <= allowance
      and is_honest(sent, originals)
      and is_snug(sent, originals)
  }

  claim if result is not none { allowance >= wire.size_with_one_bucket_each(originals) } by {
    if result is some(sent) { no_merging_is_smaller(sent, originals) }
  }

  claim if allowance >= wire.size_with_one_bucket_each(originals) { result is not none }
  claim if allowance >= 8 + 13 * originals.size { result is not none }
  claim if wire.message_bytes(originals).size <= allowance {
    result is some(sent) and sent == originals
  }

  claim if result is some(sent) {
    keeps_slow_buckets(sent, originals, threshold)
      or every each in sent { has_no_fast_merge(each.entries, threshold) }
  }

  claim if fast_merges_are_enough(originals, allowance, threshold) {
    result is some(sent) and keeps_slow_buckets(sent, originals, threshold)
  }

  claim if others_fast_merges_are_enough(originals, favored, allowance, threshold) {
    result is some(sent) and keeps_favored(sent, originals, favored)
  }

  claim if result is some(sent) and not keeps_favored(sent, originals, favored) {
    others_have_no_fast_merge(sent, favored, threshold)
      or is_out_of_turn(sent, originals, favored, allowance, threshold)
  }

  claim if result is some(sent) {
    keeps_favored_tails(sent, originals, favored, threshold) or others_have_no_merge(sent, favored)
  }

  claim if result is some(sent) and sent != originals {
    is_first_fit(sent, originals, favored, allowance, threshold)
      or is_out_of_turn(sent, originals, favored, allowance, threshold)
  }

  start: ProofOnly<List<Histogram>> = proof_only(originals)
  var sent = copy originals
  proof originals_are_at_the_start(originals, favored, threshold)
  proof turns_are_steps(sent, originals, favored, 0, 0, threshold)
  if fits(sent, allowance) { return sent }
  if fits_in_round(edit sent, :others_fast, favored, allowance, threshold, start) { return sent }

  // A merge can add bytes, so some of the fast merges may be enough if others are passed over.
  sparing = shortest_by_fast_merges(originals, favored, threshold)
  if fits(sparing, allowance) { return sparing }

  if fits_in_round(edit sent, :favored_fast, favored, allowance, threshold, start) { return sent }
  if not favored.is_empty() {
    chosen = shortest_by_fast_merges(originals, [], threshold)
    if fits(chosen, allowance) { return chosen }
  }

  if fits_in_round(edit sent, :others_slow, favored, allowance, threshold, start) { return sent }
  if fits_in_round(edit sent, :favored_slow, favored, allowance, threshold, start) { return sent }

  proof turns_are_steps(sent, originals, favored, 4 * round_turns, 0, threshold)
  proof no_merging_is_smaller(sent, originals)
  proof wire.merged_message_is_small(sent)
  none
}

// The histograms that are spared stay as they are.
fn shortest_by_fast_merges(
  originals: [Histogram],
  spared: [Bool],
  threshold: u64,
) -> List<Histogram> {
  claim is_honest(result, originals) and keeps_slow_buckets(result, originals, threshold)
  claim is_by_fast_merges(result, originals, threshold) and is_snug(result, originals)
  claim keeps_favored(result, originals, spared)
  claim every other: List<Histogram> {
    if is_by_fast_merges(other, originals, threshold) and keeps_favored(other, originals, spared) {
      wire.message_bytes(result).size <= wire.message_bytes(other).size
    }
  } by {
    wire.shorter_parts_are_shorter(result, other)
  }

  var chosen = List<Histogram>()
  for i, original in originals {
    invariant chosen.size == i and every j in 0..i {
      if is_favored(spared, j) {
        chosen[j] == originals[j]
      } else {
        shortest.is_shortest(chosen[j], originals[j], threshold)
      }
    }

    if is_favored(spared, i) {
      proof shortest.no_merges_are_a_choice(original, threshold)
      proof merging.unmerged_is_snug(original.entries)
      chosen.push(original)
    } else {
      chosen.push(shortest.by_fast_merges(original, threshold))
    }
  }

  chosen
}

// Takes a round's steps, up to the first that makes the message fit, and returns whether one did.
// Sizes don't fall at every step, so a binary search could miss that one.
fn fits_in_round(
  edit sent: List<Histogram>,
  round: Round,
  favored: [Bool],
  allowance: u64,
  threshold: u64,
  originals: ProofOnly<List<Histogram>>,
) -> Bool {
  spec count = originals.size
  spec start = Int(round) * round_turns
  spec end = start + round_turns

  proved require is_at_turn(sent, originals, favored, start, 0, threshold)
  proved require wire.message_bytes(sent).size > allowance
  proved require are_all_too_few(start * count + 1, originals, favored, allowance, threshold)

  claim result == (wire.message_bytes(sent).size <= allowance)
  claim any steps in start * count..=end * count {
    is_after_steps(sent, originals, favored, steps, threshold)
  }

  claim if result {
    is_first_fit(sent, originals, favored, allowance, threshold)
  } else {
    is_at_turn(sent, originals, favored, end, 0, threshold)
      and are_all_too_few(end * count + 1, originals, favored, allowance, threshold)
  }

  if round.is_favored and favored.is_empty() {
    proof passed_turns_are_too_few(sent, originals, favored, start, end, allowance, threshold)
    proof turns_are_steps(sent, originals, favored, end, 0, threshold)
    return false
  }

  var size = wire.message_size(sent)
  for turn in 0..round_turns {
    spec offered = start + turn

    invariant size == wire.message_bytes(sent).size and size > allowance
    invariant is_at_turn(sent, originals, favored, offered, 0, threshold)
    invariant are_all_too_few(offered * count + 1, originals, favored, allowance, threshold)

    bucket = merging.bucket_of_turn(round.first_turn + turn, threshold) else {
      proof idle_steps_are_too_few(sent, originals, favored, offered, allowance, threshold)
      continue
    }

    for i in 0..sent.size {
      invariant size == wire.message_bytes(sent).size and size > allowance
      invariant is_at_turn(sent, originals, favored, offered, i, threshold)
      invariant are_all_too_few(offered * count + i + 1, originals, favored, allowance, threshold)

      if is_favored(favored, i) != round.is_favored {
        proof turns_are_steps(sent, originals, favored, offered, i + 1, threshold)
        continue
      }

      spec before = sent
      growth = merging.merge_into(edit sent[i], bucket)
      proof merging.bucket_has_its_turn(
        sent[i].entries,
        before[i].entries,
        originals[i].entries,
        bucket,
        threshold,
      )
      proof turns_are_steps(sent, originals, favored, offered, i + 1, threshold)
      proof wire.one_histogram_changes(sent, before, i)
      prove size + growth == wire.message_size(sent)
      size += growth
      if size <= allowance { return true }
    }
  }

  proof turns_are_steps(sent, originals, favored, end, 0, threshold)
  false
}

// Whether these are the originals with the merges of that many steps made, and no others.
spec fn is_after_steps(
  sent: [Histogram],
  originals: [Histogram],
  favored: [Bool],
  steps: Int,
  threshold: u64,
) -> Bool {
  round_steps = round_turns * originals.size
  is_honest(sent, originals)
    and is_snug(sent, originals)
    and (every i in 0..sent.size {
      turns = turns_taken(turns_of(i, sent.size, steps), is_favored(favored, i))
      merging.is_after_turns(sent[i].entries, originals[i].entries, turns, threshold)
    })
    and (if steps <= round_steps { keeps_favored(sent, originals, favored) })
    and (if steps >= round_steps { others_have_no_fast_merge(sent, favored, threshold) })
    and (if steps <= 2 * round_steps { keeps_slow_buckets(sent, originals, threshold) })
    and (if steps >= 2 * round_steps {
      every each in sent { has_no_fast_merge(each.entries, threshold) }
    })
    and (if steps <= 3 * round_steps { keeps_favored_tails(sent, originals, favored, threshold) })
    and (if steps >= 3 * round_steps { others_have_no_merge(sent, favored) })
}

// How many of the turns that it was offered a histogram has taken. It takes those of every second
// round, and a favored one passes in the first.
spec fn turns_taken(offered: Int, is_passing_first: Bool) -> Int {
  since = if is_passing_first { offered - round_turns } else { offered }
  min(max(since, 0), round_turns) + min(max(since - 2 * round_turns, 0), round_turns)
}

// How many turns a histogram is offered, if steps are dealt out to them all like cards.
spec fn turns_of(position: Int, histograms: Int, steps: Int) -> Int {
  opaque

  require histograms >= 1

  steps / histograms + if position < steps % histograms { 1 } else { 0 }
}

// Whether the message is too large after each number of steps that's under `end`.
spec fn are_all_too_few(
  end: Int,
  originals: [Histogram],
  favored: [Bool],
  allowance: u64,
  threshold: u64,
) -> Bool {
  every steps in 0..end { is_too_few(steps, originals, favored, allowance, threshold) }
}

spec fn is_too_few(
  steps: Int,
  originals: [Histogram],
  favored: [Bool],
  allowance: u64,
  threshold: u64,
) -> Bool {
  opaque

  any finer: List<Histogram> {
    is_after_steps(finer, originals, favored, steps, threshold)
      and wire.message_bytes(finer).size > allowance
  }
}
