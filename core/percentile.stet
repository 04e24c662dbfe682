// Bounds on a percentile. A bucket doesn't say where in it the samples are, so the low bound
// supposes that they're all at its start, and the high bound that they're all at its end.

import ./buckets { Slot, slot_count }
import ./histogram { Entry, Histogram, Total, maybe_up_to, surely_up_to, total_of }

const million = 1_000_000

// A percentile as a whole number, so that no rounding can shift a rank. 99.9% is 999,000.
pub type PerMillion = Int where 0 <= it <= million

// Returns the position of a percentile among `total` samples in order, counting from 1. It's the
// first by which that share of the samples has been seen.
pub fn rank_of(share: PerMillion, total: Total) -> Int {
  require total >= 1

  claim 1 <= result <= total and result * million >= total * share
  claim result == 1 or (result - 1) * million < total * share

  max(1, total.mul_div(share, million, :ceiling) else never)
}

// Returns the first and the last slot that the sample of this rank could be in.
pub fn slots_of_rank(histogram: Histogram, rank: Int) -> (Slot, Slot) {
  require 1 <= rank <= histogram.total

  // The sample can't be outside them.
  claim maybe_up_to(histogram.entries, result.0 - 1) < rank
  claim surely_up_to(histogram.entries, result.1) >= rank

  // It could be in either, so no narrower range would be honest.
  claim maybe_up_to(histogram.entries, result.0) >= rank
  claim surely_up_to(histogram.entries, result.1 - 1) < rank

  (slot_of_rank(histogram, rank, :start), slot_of_rank(histogram, rank, :end))
}

// Where in their buckets the samples are supposed to be.
type Placing = start | end

fn slot_of_rank(histogram: Histogram, rank: Int, placing: Placing) -> Slot {
  require 1 <= rank <= histogram.total

  claim placed_up_to(histogram.entries, result - 1, placing) < rank
  claim placed_up_to(histogram.entries, result, placing) >= rank

  var low: Slot = 0, high: Slot = slot_count - 1
  while low < high {
    // Too few samples come before `low`.
    invariant placed_up_to(histogram.entries, low - 1, placing) < rank

    // Enough have come by `high`.
    invariant placed_up_to(histogram.entries, high, placing) >= rank

    middle = (low + high) / 2
    if count_up_to(histogram, middle, placing) >= rank { high = middle } else { low = middle + 1 }
  }

  low
}

fn count_up_to(histogram: Histogram, slot: Slot, placing: Placing) -> Int {
  claim result == placed_up_to(histogram.entries, slot, placing)

  var count = 0
  for i, entry in histogram.entries {
    invariant count == placed_up_to(histogram.entries[..i], slot, placing)
    invariant 0 <= count <= total_of(histogram.entries[..i])

    place = if placing == :start { entry.bucket.first } else { entry.bucket.last() }
    if place <= slot { count += entry.count }
  }

  count
}

spec fn placed_up_to(entries: [Entry], slot: Int, placing: Placing) -> Int {
  if placing == :start { maybe_up_to(entries, slot) } else { surely_up_to(entries, slot) }
}
