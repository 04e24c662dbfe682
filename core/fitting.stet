// Decides how far a message's histograms have to be merged to fit its allowance.
//
// They all go through the same turns, one histogram after another, so none is more than a turn
// ahead of the rest. A step is one turn of one histogram. Merges are made out of turn only where
// that saves the slow buckets.

part fitting_lemmas

import ./histogram { Histogram }
import ./merging { all_turns, fast_turns, has_no_fast_merge, is_coarsening, slow_entries }
import ./shortest
import ./wire { fits }

// Whether the histograms that are sent are the originals, or coarser.
pub spec fn is_honest(sent: [Histogram], originals: [Histogram]) -> Bool {
  sent.size == originals.size
    and every i in 0..sent.size { is_coarsening(sent[i].entries, originals[i].entries) }
}

// Whether each bucket is an original one, or the smallest that contains two of them.
pub spec fn is_snug(sent: [Histogram], originals: [Histogram]) -> Bool {
  sent.size == originals.size
    and every i in 0..sent.size { merging.is_snug(sent[i].entries, originals[i].entries) }
}

// Whether every slow bucket is as it was.
pub spec fn keeps_slow_buckets(sent: [Histogram], originals: [Histogram], threshold: u64) -> Bool {
  sent.size == originals.size and every i in 0..sent.size {
    slow_entries(sent[i].entries, threshold) == slow_entries(originals[i].entries, threshold)
  }
}

// Whether each histogram is the original after some choice of fast merges.
pub spec fn is_by_fast_merges(sent: [Histogram], originals: [Histogram], threshold: u64) -> Bool {
  sent.size == originals.size and every i in 0..sent.size {
    shortest.is_by_fast_merges(sent[i].entries, originals[i].entries, threshold)
  }
}

// Whether there's any choice of fast merges after which the message would fit.
pub spec fn fast_merges_are_enough(originals: [Histogram], allowance: u64, threshold: u64) -> Bool {
  opaque

  any other: List<Histogram> {
    is_by_fast_merges(other, originals, threshold) and wire.message_bytes(other).size <= allowance
  }
}

// Whether merges were made in their order, and the message was too large at every earlier step.
pub spec fn is_first_fit(
  sent: [Histogram],
  originals: [Histogram],
  allowance: u64,
  threshold: u64,
) -> Bool {
  opaque

  any steps: Int {
    steps >= 1
      and is_after_steps(sent, originals, steps, threshold)
      and are_all_too_few(steps, originals, allowance, threshold)
  }
}

// Whether the message is too large all the way through the fast merges, made in their order.
pub spec fn fast_steps_are_too_few(originals: [Histogram], allowance: u64, threshold: u64) -> Bool {
  are_all_too_few(fast_turns * originals.size + 1, originals, allowance, threshold)
}

// Returns the histograms to send, or none if they don't fit even with one bucket each.
pub fn fitted(originals: [Histogram], allowance: u64, threshold: u64) -> List<Histogram>? {
  claim if result is some(sent) {
    wire.message_bytes(sent).size <= allowance
      and is_honest(sent, originals)
      and is_snug(sent, originals)
  }

  claim if result is not none { allowance >= wire.size_with_one_bucket_each(originals) } by {
    if result is some(sent) { no_merging_is_smaller(sent, originals) }
  }

  claim if allowance >= wire.size_with_one_bucket_each(originals) { result is not none }
  claim if allowance >= 8 + 13 * originals.size { result is not none }
  claim if wire.message_bytes(originals).size <= allowance {
    result is some(sent) and sent == originals
  }

  claim if result is some(sent) {
    keeps_slow_buckets(sent, originals, threshold)
      or every each in sent { has_no_fast_merge(each.entries, threshold) }
  }

  claim if fast_merges_are_enough(originals, allowance, threshold) {
    result is some(sent) and keeps_slow_buckets(sent, originals, threshold)
  }

  claim if result is some(sent) and sent != originals {
    is_first_fit(sent, originals, allowance, threshold)
      or (fast_steps_are_too_few(originals, allowance, threshold)
        and is_by_fast_merges(sent, originals, threshold))
  }

  proof originals_are_after_no_steps(originals, threshold)
  if fits(originals, allowance) { return copy originals }

  // A merge can add a byte, by breaking a run of neighbors. So the search is kept to one side of
  // the last fast step, or it might end among the slow ones when the fast ones were enough.
  fast_steps = fast_turns * originals.size
  after_fast = after_steps(originals, fast_steps, threshold)
  if fits(after_fast, allowance) {
    return just_fitting(
      originals,
      0,
      fast_steps,
      after_fast,
      allowance,
      threshold,
      proof_only(originals),
    )
  }

  // For the same reason, some of the fast merges may be enough when all of them aren't.
  chosen = shortest_by_fast_merges(originals, threshold)
  if fits(chosen, allowance) { return chosen }

  all_steps = all_turns * originals.size
  after_all = after_steps(after_fast, all_steps, threshold)
  proof steps_add_up(after_all, after_fast, originals, all_steps, fast_steps, threshold)
  proof no_merging_is_smaller(after_all, originals)
  proof wire.merged_message_is_small(after_all)
  if not fits(after_all, allowance) { return none }
  just_fitting(
    after_fast,
    fast_steps,
    all_steps,
    after_all,
    allowance,
    threshold,
    proof_only(originals),
  )
}

fn shortest_by_fast_merges(originals: [Histogram], threshold: u64) -> List<Histogram> {
  claim is_honest(result, originals) and keeps_slow_buckets(result, originals, threshold)
  claim is_by_fast_merges(result, originals, threshold) and is_snug(result, originals)
  claim every other: List<Histogram> {
    if is_by_fast_merges(other, originals, threshold) {
      wire.message_bytes(result).size <= wire.message_bytes(other).size
    }
  } by {
    wire.shorter_parts_are_shorter(result, other)
  }

  var chosen = List<Histogram>()
  for original in originals { chosen.push(shortest.by_fast_merges(original, threshold)) }
  chosen
}

// Returns the histograms after a step at which they fit, and just before which they don't. After
// `first` steps they're `start`, which is too large, and after `last` they're `coarsest`, which
// fits.
fn just_fitting(
  start: [Histogram],
  first: Int,
  last: Int,
  take coarsest: List<Histogram>,
  allowance: u64,
  threshold: u64,
  originals: ProofOnly<List<Histogram>>,
) -> List<Histogram> {
  proved require is_after_steps(start, originals, first, threshold)
    and wire.message_bytes(start).size > allowance
  proved require 0 <= first < last and wire.message_bytes(coarsest).size <= allowance
  proved require is_after_steps(coarsest, originals, last, threshold)

  claim wire.message_bytes(result).size <= allowance
  claim any steps in first..=last { is_after_steps(result, originals, steps, threshold) }
  claim is_first_fit(result, originals, allowance, threshold)

  var too_few = first, enough = last, best = coarsest
  while enough - too_few > 1 {
    // Only a trial that fits is kept, so it's no matter that sizes don't fall at every step.
    invariant wire.message_bytes(best).size <= allowance
    invariant first <= too_few < enough <= last
      and is_after_steps(best, originals, enough, threshold)
    invariant is_too_few(too_few, originals, allowance, threshold)

    middle = too_few + (enough - too_few) / 2
    trial = after_steps(start, middle, threshold)
    proof steps_add_up(trial, start, originals, middle, first, threshold)
    if fits(trial, allowance) { (enough, best) = (middle, trial) } else { too_few = middle }
  }

  best
}

// Whether these are the originals with the merges of that many steps made, and no others.
spec fn is_after_steps(
  sent: [Histogram],
  originals: [Histogram],
  steps: Int,
  threshold: u64,
) -> Bool {
  is_honest(sent, originals)
    and is_snug(sent, originals)
    and (every i in 0..sent.size {
      merging.is_after_turns(
        sent[i].entries,
        originals[i].entries,
        turns_of(i, sent.size, steps),
        threshold,
      )
    })
    and (if steps <= fast_turns * originals.size { keeps_slow_buckets(sent, originals, threshold) })
    and (if steps >= fast_turns * originals.size {
      every each in sent { has_no_fast_merge(each.entries, threshold) }
    })
}

// How many turns a histogram gets, if steps are dealt out to them all like cards.
spec fn turns_of(position: Int, histograms: Int, steps: Int) -> Int {
  opaque

  require histograms >= 1

  steps / histograms + if position < steps % histograms { 1 } else { 0 }
}

// Whether the message is too large after each number of steps that's under `end`.
spec fn are_all_too_few(end: Int, originals: [Histogram], allowance: u64, threshold: u64) -> Bool {
  every steps in 0..end { is_too_few(steps, originals, allowance, threshold) }
}

spec fn is_too_few(steps: Int, originals: [Histogram], allowance: u64, threshold: u64) -> Bool {
  opaque

  any finer: List<Histogram> {
    is_after_steps(finer, originals, steps, threshold)
      and wire.message_bytes(finer).size > allowance
  }
}

fn after_steps(originals: [Histogram], steps: Int, threshold: u64) -> List<Histogram> {
  require steps >= 0

  claim is_after_steps(result, originals, steps, threshold)
  claim if steps >= all_turns * originals.size {
    every each in result { each.entries.size <= 1 }
  }

  var coarser = List<Histogram>()
  for i, original in originals {
    turns = (steps - i).ceil_div(originals.size)
    prove turns == turns_of(i, originals.size, steps)
    prove if steps >= fast_turns * originals.size { turns >= fast_turns }
    coarser.push(merging.merged(original, turns, threshold))
  }

  coarser
}
