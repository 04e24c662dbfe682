// Decides how far a message's histograms have to be merged to fit its allowance.
//
// They all go through the same turns, one histogram after another, so none is more than a turn
// ahead of the rest. A step is one turn of one histogram. Merges are made out of turn only where
// that saves the slow buckets.

part fitting_lemmas

import ./buckets
import ./histogram { Histogram }
import ./merging { all_turns, fast_turns, has_no_fast_merge, is_coarsening, slow_entries }
import ./shortest
import ./wire { fits }

// Whether the histograms that are sent are the originals, or coarser.
pub spec fn is_honest(sent: [Histogram], originals: [Histogram]) -> Bool {
  sent.size == originals.size
    and every i in 0..sent.size { is_coarsening(sent[i].entries, originals[i].entries) }
}

// Whether each bucket is an original one, or the smallest that contains two of them.
pub spec fn is_snug(sent: [Histogram], originals: [Histogram]) -> Bool {
  sent.size == originals.size
    and every i in 0..sent.size { merging.is_snug(sent[i].entries, originals[i].entries) }
}

// Whether every slow bucket is as it was.
pub spec fn keeps_slow_buckets(sent: [Histogram], originals: [Histogram], threshold: u64) -> Bool {
  sent.size == originals.size and every i in 0..sent.size {
    slow_entries(sent[i].entries, threshold) == slow_entries(originals[i].entries, threshold)
  }
}

// Whether each histogram is the original after some choice of fast merges.
pub spec fn is_by_fast_merges(sent: [Histogram], originals: [Histogram], threshold: u64) -> Bool {
  sent.size == originals.size and every i in 0..sent.size {
    shortest.is_by_fast_merges(sent[i].entries, originals[i].entries, threshold)
  }
}

// Whether there's any choice of fast merges after which the message would fit.
pub spec fn fast_merges_are_enough(originals: [Histogram], allowance: u64, threshold: u64) -> Bool {
  opaque

  any other: List<Histogram> {
    is_by_fast_merges(other, originals, threshold) and wire.message_bytes(other).size <= allowance
  }
}

// Whether merges were made in their order, and the message was too large at every earlier step.
pub spec fn is_first_fit(
  sent: [Histogram],
  originals: [Histogram],
  allowance: u64,
  threshold: u64,
) -> Bool {
  opaque

  any steps: Int {
    steps >= 1
      and is_after_steps(sent, originals, steps, threshold)
      and are_all_too_few(steps, originals, allowance, threshold)
  }
}

// Whether the message is too large all the way through the fast merges, made in their order.
pub spec fn fast_steps_are_too_few(originals: [Histogram], allowance: u64, threshold: u64) -> Bool {
  are_all_too_few(fast_turns * originals.size + 1, originals, allowance, threshold)
}

// Returns the histograms to send, or none if they don't fit even with one bucket each.
pub fn fitted(originals: [Histogram], allowance: u64, threshold: u64) -> List<Histogram>? {
  claim if result is some(sent) {
    wire.message_bytes(sent).size <= allowance
      and is_honest(sent, originals)
      and is_snug(sent, originals)
  }

  claim if result is not none { allowance >= wire.size_with_one_bucket_each(originals) } by {
    if result is some(sent) { no_merging_is_smaller(sent, originals) }
  }

  claim if allowance >= wire.size_with_one_bucket_each(originals) { result is not none }
  claim if allowance >= 8 + 13 * originals.size { result is not none }
  claim if wire.message_bytes(originals).size <= allowance {
    result is some(sent) and sent == originals
  }

  claim if result is some(sent) {
    keeps_slow_buckets(sent, originals, threshold)
      or every each in sent { has_no_fast_merge(each.entries, threshold) }
  }

  claim if fast_merges_are_enough(originals, allowance, threshold) {
    result is some(sent) and keeps_slow_buckets(sent, originals, threshold)
  }

  claim if result is some(sent) and sent != originals {
    is_first_fit(sent, originals, allowance, threshold)
      or (fast_steps_are_too_few(originals, allowance, threshold)
        and is_by_fast_merges(sent, originals, threshold))
  }

  var sent = copy originals
  proof originals_are_at_the_start(originals, threshold)
  proof turns_are_steps(sent, originals, 0, 0, threshold)
  if fits(sent, allowance) { return sent }
  if merge_until_it_fits(edit sent, 0, fast_turns, allowance, threshold, proof_only(originals)) {
    return sent
  }

  // A merge can add bytes, so some of the fast merges may be enough if others are passed over.
  chosen = shortest_by_fast_merges(originals, threshold)
  if fits(chosen, allowance) { return chosen }

  if merge_until_it_fits(
    edit sent,
    fast_turns,
    all_turns,
    allowance,
    threshold,
    proof_only(originals),
  ) {
    return sent
  }

  proof turns_are_steps(sent, originals, all_turns, 0, threshold)
  proof no_merging_is_smaller(sent, originals)
  proof wire.merged_message_is_small(sent)
  none
}

fn shortest_by_fast_merges(originals: [Histogram], threshold: u64) -> List<Histogram> {
  claim is_honest(result, originals) and keeps_slow_buckets(result, originals, threshold)
  claim is_by_fast_merges(result, originals, threshold) and is_snug(result, originals)
  claim every other: List<Histogram> {
    if is_by_fast_merges(other, originals, threshold) {
      wire.message_bytes(result).size <= wire.message_bytes(other).size
    }
  } by {
    wire.shorter_parts_are_shorter(result, other)
  }

  var chosen = List<Histogram>()
  for original in originals { chosen.push(shortest.by_fast_merges(original, threshold)) }
  chosen
}

// Takes the steps of these turns, up to the first that makes the message fit, and returns whether
// one did. Sizes don't fall at every step, so a binary search could miss that one.
fn merge_until_it_fits(
  edit sent: List<Histogram>,
  first_turn: Size,
  end_turn: Size,
  allowance: u64,
  threshold: u64,
  originals: ProofOnly<List<Histogram>>,
) -> Bool {
  proved require first_turn <= end_turn <= all_turns
  proved require is_at_turn(sent, originals, first_turn, 0, threshold)
  proved require wire.message_bytes(sent).size > allowance
  proved require are_all_too_few(first_turn * sent.size + 1, originals, allowance, threshold)

  spec count = originals.size

  claim result == (wire.message_bytes(sent).size <= allowance)
  claim any steps in first_turn * count..=end_turn * count {
    is_after_steps(sent, originals, steps, threshold)
  }

  claim if result {
    is_first_fit(sent, originals, allowance, threshold)
  } else {
    is_at_turn(sent, originals, end_turn, 0, threshold)
      and are_all_too_few(end_turn * count + 1, originals, allowance, threshold)
  }

  var size = wire.message_size(sent)
  for turn in first_turn..end_turn {
    invariant size == wire.message_bytes(sent).size and size > allowance
    invariant is_at_turn(sent, originals, turn, 0, threshold)
    invariant are_all_too_few(turn * count + 1, originals, allowance, threshold)

    bucket = merging.bucket_of_turn(turn, threshold) else {
      proof idle_steps_are_too_few(sent, originals, turn, allowance, threshold)
      continue
    }

    for i in 0..sent.size {
      invariant size == wire.message_bytes(sent).size and size > allowance
      invariant is_at_turn(sent, originals, turn, i, threshold)
      invariant are_all_too_few(turn * count + i + 1, originals, allowance, threshold)

      spec before = sent
      growth = merging.merge_into(edit sent[i], bucket)
      proof merging.bucket_has_its_turn(
        sent[i].entries,
        before[i].entries,
        originals[i].entries,
        bucket,
        threshold,
      )
      proof turns_are_steps(sent, originals, turn, i + 1, threshold)
      proof wire.one_histogram_changes(sent, before, i)
      prove size + growth == wire.message_size(sent)
      size += growth
      if size <= allowance { return true }
    }
  }

  proof turns_are_steps(sent, originals, end_turn, 0, threshold)
  false
}

// Whether these are the originals with the merges of that many steps made, and no others.
spec fn is_after_steps(
  sent: [Histogram],
  originals: [Histogram],
  steps: Int,
  threshold: u64,
) -> Bool {
  is_honest(sent, originals)
    and is_snug(sent, originals)
    and (every i in 0..sent.size {
      merging.is_after_turns(
        sent[i].entries,
        originals[i].entries,
        turns_of(i, sent.size, steps),
        threshold,
      )
    })
    and (if steps <= fast_turns * originals.size { keeps_slow_buckets(sent, originals, threshold) })
    and (if steps >= fast_turns * originals.size {
      every each in sent { has_no_fast_merge(each.entries, threshold) }
    })
}

// How many turns a histogram gets, if steps are dealt out to them all like cards.
spec fn turns_of(position: Int, histograms: Int, steps: Int) -> Int {
  opaque

  require histograms >= 1

  steps / histograms + if position < steps % histograms { 1 } else { 0 }
}

// Whether the message is too large after each number of steps that's under `end`.
spec fn are_all_too_few(end: Int, originals: [Histogram], allowance: u64, threshold: u64) -> Bool {
  every steps in 0..end { is_too_few(steps, originals, allowance, threshold) }
}

spec fn is_too_few(steps: Int, originals: [Histogram], allowance: u64, threshold: u64) -> Bool {
  opaque

  any finer: List<Histogram> {
    is_after_steps(finer, originals, steps, threshold)
      and wire.message_bytes(finer).size > allowance
  }
}
