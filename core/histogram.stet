// One histogram: the buckets that have any samples, and how many each has.

import ./buckets { Bucket, Level, Slot }
import ./problem { Problem }

pub type Count = Int where it >= 1
pub type Total = Int where it >= 0

// This many samples are somewhere in this bucket.
pub data Entry { bucket: Bucket, count: Count }

pub type Histogram { pub readonly entries: List<Entry>, pub readonly total: Total }
  claim @total == total_of(@entries)
  claim is_in_order(@entries)

pub spec fn total_of(entries: [Entry]) -> Int { entries.sum(entry => entry.count) }

// How many samples have to be in this slot or an earlier one.
pub spec fn surely_up_to(entries: [Entry], slot: Int) -> Int {
  entries.sum(entry => if entry.bucket.last() <= slot { entry.count } else { 0 })
}

// How many samples could be in this slot or an earlier one.
pub spec fn maybe_up_to(entries: [Entry], slot: Int) -> Int {
  entries.sum(entry => if entry.bucket.first <= slot { entry.count } else { 0 })
}

pub spec fn is_in_order(entries: [Entry]) -> Bool {
  every i in 1..entries.size { entries[i - 1].bucket.is_before(entries[i].bucket) }
}

// Makes a histogram from the counts of one level's buckets, fastest first. Any that are left off
// the end are empty.
pub fn from_counts(counts: [u64], level: Level) -> Histogram fails Problem {
  claim succeeds == (counts.size <= buckets.count_at(level) and counts.sum() <= Int.max_value())
  claim if succeeds { result.total == counts.sum() }

  if counts.size > buckets.count_at(level) { fail :too_many_buckets }

  var entries = List<Entry>(), total: Total = 0
  for i, count in counts {
    invariant total == counts[..i].sum() and total == total_of(entries)
    invariant is_in_order(entries) and every entry in entries { entry.bucket.first < i << level }

    if count == 0 { continue }
    if count > u64(Int.max_value() - total) { fail :total_too_large }
    total += Int(count)
    entries.push(Entry { bucket: buckets.nth(i, level), count: Int(count) })
  }

  Histogram { entries, total }
}
