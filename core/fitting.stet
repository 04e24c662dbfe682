// Decides how far a message's histograms have to be merged to fit its allowance.
//
// `fit_once` merges in four rounds, each for the favored histograms or for the others, and stops as
// soon as the message fits. A merge can add bytes. So before it goes on to the favored histograms,
// and again before the slow buckets, it tries passing over some of the fast merges.
//
// The bytes that the others' merges add can also make favoring backfire. So if a favored histogram
// was merged, `fit_without_backfiring` fits the message a second time, with nothing favored, and
// chooses that one if any favored sample is in a narrower bucket there.
//
// Three words say how far merging has gone:
// - A turn is a bucket's place in the order of merges, which merging.stet gives.
// - A sweep takes one turn to each histogram, so that they're merged evenly. A round has a sweep
//   for each fast turn, or for each slow one. Sweeps are counted through all the rounds.
// - A step is a sweep's visit to one histogram, which skips it if the round isn't its own.

part fitting_lemmas, fitting_spec

import ./buckets
import ./histogram { Histogram }
import ./merging { all_turns, fast_turns, has_no_fast_merge, is_coarsening, slow_entries }
import ./shortest
import ./wire { fits }

// The rounds, in their order. Favoring never costs another histogram its slow buckets while a fast
// merge is left, so both fast rounds come first.
table Round    | is_favored: Bool | first_turn: Size {
  others_fast  | false            | 0
  favored_fast | true             | 0
  others_slow  | false            | fast_turns
  favored_slow | true             | fast_turns
}

// Every round has this many, since there are as many slow turns as fast ones.
const round_sweeps = fast_turns

// `favored` has an answer for each position, or is empty if no histogram is favored.
pub fn is_favored(favored: [Bool], position: Int) -> Bool { favored.get(position) == true }

// Returns the histograms to send, or none if they don't fit even with one bucket each. If favoring
// would leave a favored histogram worse off than favoring nothing, nothing is favored.
pub fn fit_without_backfiring(
  originals: [Histogram],
  favored: [Bool],
  allowance: u64,
  threshold: u64,
) -> List<Histogram>? {
  claim result
    == if backfires(originals, favored, allowance, threshold) {
      fit_once(originals, [], allowance, threshold)
    } else {
      fit_once(originals, favored, allowance, threshold)
    }

  claim if fast_merges_are_enough(originals, allowance, threshold) {
    result is some(sent) and keeps_slow_buckets(sent, originals, threshold)
  }

  claim if others_fast_merges_are_enough(originals, favored, allowance, threshold) {
    result is some(sent) and keeps_favored(sent, originals, favored)
  }

  sent = try fit_once(originals, favored, allowance, threshold)
  is_whole = every i in 0..sent.size { not is_favored(favored, i) or sent[i] == originals[i] }
  if is_whole { return sent }

  plain = try fit_once(originals, [], allowance, threshold)
  for i, merged in sent {
    if not is_favored(favored, i) or merged == originals[i] { continue }
    if merged.has_wider_sample_than(plain[i]) { return plain }
  }

  sent
}

// Returns the histograms after the rounds of merging, or none if they never fit. Favoring may have
// backfired in them.
pub fn fit_once(
  originals: [Histogram],
  favored: [Bool],
  allowance: u64,
  threshold: u64,
) -> List<Histogram>? {
  claim if result is some(sent) {
    wire.unnamed_bytes(sent).size <= allowance
      and is_honest(sent, originals)
      and is_snug(sent, originals)
  }

  claim if result is not none { allowance >= wire.size_with_one_bucket_each(originals) } by {
    if result is some(sent) { no_merging_is_smaller(sent, originals) }
  }

  claim if allowance >= wire.size_with_one_bucket_each(originals) { result is not none }
  claim if allowance >= 8 + 13 * originals.size { result is not none }
  claim if wire.unnamed_bytes(originals).size <= allowance {
    result is some(sent) and sent == originals
  }

  claim if result is some(sent) {
    keeps_slow_buckets(sent, originals, threshold)
      or every each in sent { has_no_fast_merge(each.entries, threshold) }
  }

  claim if fast_merges_are_enough(originals, allowance, threshold) {
    result is some(sent) and keeps_slow_buckets(sent, originals, threshold)
  }

  claim if others_fast_merges_are_enough(originals, favored, allowance, threshold) {
    result is some(sent) and keeps_favored(sent, originals, favored)
  }

  claim if result is some(sent) and not keeps_favored(sent, originals, favored) {
    others_have_no_fast_merge(sent, favored, threshold)
      or passes_merges_over(sent, originals, favored, allowance, threshold)
  }

  claim if result is some(sent) {
    keeps_favored_tails(sent, originals, favored, threshold) or others_have_no_merge(sent, favored)
  }

  claim if result is some(sent) and sent != originals {
    is_first_fit(sent, originals, favored, allowance, threshold)
      or passes_merges_over(sent, originals, favored, allowance, threshold)
  }

  start: ProofOnly<List<Histogram>> = proof_only(originals)
  var sent = copy originals
  proof originals_are_at_the_start(originals, favored, threshold)
  proof sweeps_are_steps(sent, originals, favored, 0, 0, threshold)
  if fits(sent, allowance) { return sent }
  if fits_in_round(edit sent, :others_fast, favored, allowance, threshold, start) { return sent }

  // A merge can add bytes, so some of the fast merges may be enough if others are passed over.
  sparing = shortest_by_fast_merges(originals, favored, threshold)
  if fits(sparing, allowance) { return sparing }

  if fits_in_round(edit sent, :favored_fast, favored, allowance, threshold, start) { return sent }

  // With nothing favored, `sparing` was this same choice, so it isn't worked out again.
  if not favored.is_empty() {
    chosen = shortest_by_fast_merges(originals, [], threshold)
    if fits(chosen, allowance) { return chosen }
  }

  if fits_in_round(edit sent, :others_slow, favored, allowance, threshold, start) { return sent }
  if fits_in_round(edit sent, :favored_slow, favored, allowance, threshold, start) { return sent }

  proof sweeps_are_steps(sent, originals, favored, 4 * round_sweeps, 0, threshold)
  proof no_merging_is_smaller(sent, originals)
  proof wire.merged_message_is_small(sent)
  none
}

// The histograms that are spared stay as they are.
fn shortest_by_fast_merges(
  originals: [Histogram],
  spared: [Bool],
  threshold: u64,
) -> List<Histogram> {
  claim is_honest(result, originals) and keeps_slow_buckets(result, originals, threshold)
  claim is_by_fast_merges(result, originals, threshold) and is_snug(result, originals)
  claim keeps_favored(result, originals, spared)
  claim every other: List<Histogram> {
    if is_by_fast_merges(other, originals, threshold) and keeps_favored(other, originals, spared) {
      wire.unnamed_bytes(result).size <= wire.unnamed_bytes(other).size
    }
  } by {
    wire.shorter_parts_are_shorter(result, other)
  }

  var chosen = List<Histogram>()
  for i, original in originals {
    invariant chosen.size == i and every j in 0..i {
      if is_favored(spared, j) {
        chosen[j] == originals[j]
      } else {
        shortest.is_shortest(chosen[j], originals[j], threshold)
      }
    }

    if is_favored(spared, i) {
      proof shortest.no_merges_are_a_choice(original, threshold)
      proof merging.unmerged_is_snug(original.entries)
      chosen.push(original)
    } else {
      chosen.push(shortest.by_fast_merges(original, threshold))
    }
  }

  chosen
}

// Takes a round's steps, up to the first that makes the message fit, and returns whether one did.
// Sizes don't fall at every step, so a binary search could miss that one.
fn fits_in_round(
  edit sent: List<Histogram>,
  round: Round,
  favored: [Bool],
  allowance: u64,
  threshold: u64,
  originals: ProofOnly<List<Histogram>>,
) -> Bool {
  spec count = originals.size
  spec start = Int(round) * round_sweeps
  spec end = start + round_sweeps

  proved require is_at_sweep(sent, originals, favored, start, 0, threshold)
  proved require wire.unnamed_bytes(sent).size > allowance
  proved require are_all_too_few(start * count + 1, originals, favored, allowance, threshold)

  claim result == (wire.unnamed_bytes(sent).size <= allowance)
  claim any steps in start * count..=end * count {
    is_after_steps(sent, originals, favored, steps, threshold)
  }

  claim if result {
    is_first_fit(sent, originals, favored, allowance, threshold)
  } else {
    is_at_sweep(sent, originals, favored, end, 0, threshold)
      and are_all_too_few(end * count + 1, originals, favored, allowance, threshold)
  }

  // No histogram takes part in this round, so going through it would only take time.
  if round.is_favored and favored.is_empty() {
    proof skipped_steps_are_too_few(sent, originals, favored, start, end, allowance, threshold)
    proof sweeps_are_steps(sent, originals, favored, end, 0, threshold)
    return false
  }

  var size = wire.unnamed_size(sent)
  for offset in 0..round_sweeps {
    spec sweep = start + offset

    invariant size == wire.unnamed_bytes(sent).size and size > allowance
    invariant is_at_sweep(sent, originals, favored, sweep, 0, threshold)
    invariant are_all_too_few(sweep * count + 1, originals, favored, allowance, threshold)

    bucket = merging.bucket_of_turn(round.first_turn + offset, threshold) else {
      proof idle_steps_are_too_few(sent, originals, favored, sweep, allowance, threshold)
      continue
    }

    for i in 0..sent.size {
      invariant size == wire.unnamed_bytes(sent).size and size > allowance
      invariant is_at_sweep(sent, originals, favored, sweep, i, threshold)
      invariant are_all_too_few(sweep * count + i + 1, originals, favored, allowance, threshold)

      if is_favored(favored, i) != round.is_favored {
        proof sweeps_are_steps(sent, originals, favored, sweep, i + 1, threshold)
        continue
      }

      spec before = sent
      growth = merging.merge_into(edit sent[i], bucket)
      proof merging.bucket_has_its_turn(
        sent[i].entries,
        before[i].entries,
        originals[i].entries,
        bucket,
        threshold,
      )
      proof sweeps_are_steps(sent, originals, favored, sweep, i + 1, threshold)
      proof wire.one_histogram_changes(sent, before, i)
      prove size + growth == wire.unnamed_size(sent)
      size += growth
      if size <= allowance { return true }
    }
  }

  proof sweeps_are_steps(sent, originals, favored, end, 0, threshold)
  false
}
