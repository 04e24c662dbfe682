// One histogram: the buckets that have any samples, and how many each has.

import ./buckets { Bucket, Level, Slot }
import ./problem { Problem }

pub type Count = Int where it >= 1
pub type Total = Int where it >= 0

// This many samples are somewhere in this bucket.
pub data Entry { bucket: Bucket, count: Count }

// One bucket may be inside another, if histograms of different coarseness were combined. Each
// sample is still counted in just one entry.
pub type Histogram { pub readonly entries: List<Entry>, pub readonly total: Total }
  claim @total == total_of(@entries)
  claim is_in_order(@entries)

pub spec fn total_of(entries: [Entry]) -> Int { entries.sum(entry => entry.count) }

// How many samples have to be in this slot or an earlier one.
pub spec fn surely_up_to(entries: [Entry], slot: Int) -> Int {
  entries.sum(entry => if entry.bucket.last() <= slot { entry.count } else { 0 })
}

// How many samples could be in this slot or an earlier one.
pub spec fn maybe_up_to(entries: [Entry], slot: Int) -> Int {
  entries.sum(entry => if entry.bucket.first <= slot { entry.count } else { 0 })
}

// How many samples are counted in just this bucket, and not in one that's inside it or around it.
pub spec fn count_in(entries: [Entry], bucket: Bucket) -> Int {
  entries.sum(entry => if entry.bucket == bucket { entry.count } else { 0 })
}

pub spec fn is_in_order(entries: [Entry]) -> Bool {
  every i in 1..entries.size { entries[i - 1].bucket.is_before(entries[i].bucket) }
}

pub proof fn all_pairs_are_in_order(entries: [Entry]) {
  require is_in_order(entries)

  claim every j in 0..entries.size {
    every i in 0..j { entries[i].bucket.is_before(entries[j].bucket) }
  }

  if entries.size > 1 { all_pairs_are_in_order(entries[..entries.size - 1]) }
}

// A histogram's counts can be listed in order in only one way.
pub proof fn same_counts_same_entries(a: [Entry], b: [Entry]) {
  require is_in_order(a) and is_in_order(b)
  require every bucket: Bucket { count_in(a, bucket) == count_in(b, bucket) }

  claim a == b

  all_pairs_are_in_order(a)
  all_pairs_are_in_order(b)
  if a.last() is some(last) { prove count_in(a, last.bucket) == last.count }
  if b.last() is some(last) { prove count_in(b, last.bucket) == last.count }
  if a.size >= 1 and b.size >= 1 {
    prove a[a.size - 1].bucket == b[b.size - 1].bucket
    same_counts_same_entries(a[..a.size - 1], b[..b.size - 1])
  }
}

// The smallest bucket that contains all the entries, if there are any.
pub spec fn cover_of(entries: [Entry]) -> Bucket {
  claim every entry in entries { result.contains(entry.bucket) }

  last = entries.last() else return buckets.whole
  if entries.size == 1 { return last.bucket }
  buckets.enclosing(cover_of(entries[..entries.size - 1]), last.bucket)
}

pub proof fn cover_is_smallest(entries: [Entry], other: Bucket) {
  require not entries.is_empty() and every entry in entries { other.contains(entry.bucket) }

  claim other.contains(cover_of(entries))

  if entries.size > 1 {
    spec earlier = entries[..entries.size - 1]
    cover_is_smallest(earlier, other)
    buckets.enclosing_is_smallest(cover_of(earlier), entries[earlier.size].bucket, other)
  }
}

// How many samples a level's counts have in this slot or an earlier one, if each sample is `offset`
// slots into its bucket.
pub spec fn counted_up_to(counts: [u64], level: Level, slot: Int, offset: Int) -> Int {
  last = counts.last() else return 0
  earlier = counts[..counts.size - 1]
  counted_up_to(earlier, level, slot, offset)
    + if (earlier.size << level) + offset <= slot { Int(last) } else { 0 }
}

spec fn has_counts(entries: [Entry], counts: [u64], level: Level) -> Bool {
  every slot: Int {
    maybe_up_to(entries, slot) == counted_up_to(counts, level, slot, 0)
      and surely_up_to(entries, slot) == counted_up_to(counts, level, slot, (1 << level) - 1)
  }
}

pub fn empty() -> Histogram { Histogram { entries: [], total: 0 } }

// Makes a histogram from the counts of one level's buckets, fastest first. Any that are left off
// the end are empty.
pub fn from_counts(counts: [u64], level: Level) -> Histogram fails Problem {
  claim succeeds == (counts.size <= buckets.count_at(level) and counts.sum() <= Int.max_value())
  claim if succeeds {
    result.total == counts.sum() and has_counts(result.entries, counts, level)
  }

  if counts.size > buckets.count_at(level) { fail :too_many_buckets }

  var entries = List<Entry>(), total: Total = 0
  for i, count in counts {
    // The entries say just what the counts so far do.
    invariant has_counts(entries, counts[..i], level)
    invariant is_in_order(entries) and every entry in entries { entry.bucket.first < i << level }

    if count == 0 { continue }
    if count > u64(Int.max_value() - total) { fail :total_too_large }
    total += Int(count)
    entries.push(Entry { bucket: buckets.nth(i, level), count: Int(count) })
  }

  Histogram { entries, total }
}

// Returns none if the entries are out of order, or their total is too large.
pub fn from_entries(take entries: List<Entry>) -> Histogram? {
  claim (result is not none) == (is_in_order(entries) and total_of(entries) <= Int.max_value())
  claim if result is some(made) { made.entries == entries }

  var total: Total = 0
  for i, entry in entries {
    if i > 0 and not entries[i - 1].bucket.is_before(entry.bucket) { return none }
    total = try total.checked_add(entry.count)
  }

  Histogram { entries, total }
}

// Whether the entries that are inside the bucket are those between these positions.
pub spec fn is_span_of(bucket: Bucket, entries: [Entry], from: Int, end: Int) -> Bool {
  0 <= from <= end <= entries.size
    and (every i in 0..from { entries[i].bucket.is_before(bucket) })
    and (every i in from..end { bucket.contains(entries[i].bucket) })
    and (every i in end..entries.size { bucket.last() < entries[i].bucket.first })
}

// Returns the positions between which the entries are inside a bucket.
pub fn Histogram.span_of(self, bucket: Bucket) -> (Size, Size) {
  claim is_span_of(bucket, @entries, result.0, result.1)

  proof all_pairs_are_in_order(@entries)
  from = @entries.partition_point(entry => entry.bucket.is_before(bucket))
  var end = from
  while end < @entries.size and bucket.contains(@entries[end].bucket) { end += 1 }
  proof if end < @entries.size { buckets.nested_or_apart(bucket, @entries[end].bucket) }
  (from, end)
}

// Whether the entries between two positions have become one in this bucket, and the rest are as
// they were.
pub spec fn is_joined(
  after: [Entry],
  before: [Entry],
  bucket: Bucket,
  from: Int,
  end: Int,
) -> Bool {
  0 <= from < end <= before.size
    and from < after.size
    and after == before[..from] + [after[from]] + before[end..]
    and after[from].bucket == bucket
    and after[from].count == total_of(before[from..end])
}

// Replaces the entries that are inside a bucket with one that has all their samples.
pub fn Histogram.join(edit self, bucket: Bucket, from: Size, end: Size) {
  proved require is_span_of(bucket, @entries, from, end) and from < end

  claim is_joined(@entries, old @entries, bucket, from, end)

  spec before = @entries

  // Keep these steps, though `stet prove` passes without them. Unless the loop shows that its sum
  // can't overflow, claims about sending are proved only on the assumption that `encode` returns,
  // as `stet prove -v` then says. Pruning overlooks that, but it leaves a step that has a comment.
  prove before == before[..from] + before[from..end] + before[end..]
  var joined = Entry { bucket, count: @entries[from].count }
  for i in from + 1..end {
    // It has the samples of the entries so far.
    invariant joined.bucket == bucket and joined.count == total_of(before[from..i])

    // With the next entry, those are still only some of the entries.
    prove before == before[..from] + before[from..i + 1] + before[i + 1..]

    // So their sum can't overflow.
    prove total_of(before[from..i + 1]) <= @total
    joined.count += @entries[i].count
  }

  @entries[from] = joined
  @entries.remove_range(from + 1, end)

  // The entries on either side are as they were.
  prove @entries == before[..from] + [joined] + before[end..]
}

// Whether two entries have a sample in common, if each list's samples are numbered in its order. A
// merge joins neighbors, so a sample keeps its number through any merging.
spec fn share_a_sample(a: [Entry], i: Int, b: [Entry], j: Int) -> Bool {
  0 <= i < a.size
    and 0 <= j < b.size
    and total_of(a[..i]) < total_of(b[..j + 1])
    and total_of(b[..j]) < total_of(a[..i + 1])
}

// Given two mergings of one histogram, whether no sample's bucket is wider in `a` than in `b`.
pub spec fn is_no_wider(a: [Entry], b: [Entry]) -> Bool {
  every i in 0..a.size {
    every j in 0..b.size {
      if share_a_sample(a, i, b, j) { a[i].bucket.level <= b[j].bucket.level }
    }
  }
}

proof fn totals_grow(entries: [Entry]) {
  claim every j in 0..=entries.size {
    every i in 0..=j { total_of(entries[..i]) <= total_of(entries[..j]) }
  }
}

// Walks through the samples of two mergings of one histogram, side by side.
pub fn Histogram.has_wider_sample_than(self, other: Histogram) -> Bool {
  claim result == not is_no_wider(@entries, other.entries)

  (own, others) = (@entries[..], other.entries[..])
  proof totals_grow(own)
  proof totals_grow(others)
  var i: Size = 0, j: Size = 0, own_seen = 0, others_seen = 0
  while i < own.size and j < others.size {
    invariant i <= own.size and own_seen == total_of(own[..i])
    invariant j <= others.size and others_seen == total_of(others[..j])
    invariant i == own.size or others_seen < total_of(own[..i + 1])
    invariant j == others.size or own_seen < total_of(others[..j + 1])
    invariant every a in 0..own.size {
      every b in 0..others.size {
        if (a < i or b < j) and share_a_sample(own, a, others, b) {
          own[a].bucket.level <= others[b].bucket.level
        }
      }
    }

    if own[i].bucket.level > others[j].bucket.level { return true }
    (own_end, others_end) = (own_seen + own[i].count, others_seen + others[j].count)
    if own_end <= others_end { (i, own_seen) = (i + 1, own_end) }
    if others_end <= own_end { (j, others_seen) = (j + 1, others_end) }
  }

  false
}

// Whether `sum` says all that the other two say about their samples, and no more.
pub spec fn is_sum_of(sum: [Entry], a: [Entry], b: [Entry]) -> Bool {
  total_of(sum) == total_of(a) + total_of(b)
    and (every slot: Int {
      surely_up_to(sum, slot) == surely_up_to(a, slot) + surely_up_to(b, slot)
    })
    and (every slot: Int {
      maybe_up_to(sum, slot) == maybe_up_to(a, slot) + maybe_up_to(b, slot)
    })
    and (every bucket: Bucket {
      count_in(sum, bucket) == count_in(a, bucket) + count_in(b, bucket)
    })
}

// Whether two lists have the same counts in the same buckets, in any order and however split up.
pub spec fn has_same_counts(a: [Entry], b: [Entry]) -> Bool { is_sum_of(a, b, []) }

// Returns a histogram with the samples of both. A fine bucket stays apart from a coarse one that
// contains it, or else one coarse message would blur the slow tail of all the others.
pub fn combined(a: Histogram, b: Histogram) -> Histogram fails Problem {
  claim succeeds == (a.total + b.total <= Int.max_value())
  claim if succeeds { is_sum_of(result.entries, a.entries, b.entries) }

  total = a.total.checked_add(b.total) else fail :total_too_large
  (left, right) = (a.entries[..], b.entries[..])

  var entries = List<Entry>(), i: Size = 0, j: Size = 0
  while i < left.size or j < right.size {
    invariant i <= left.size and j <= right.size
    invariant is_sum_of(entries, left[..i], right[..j]) and is_in_order(entries)
    invariant if entries.last() is some(last) {
      (i == left.size or last.bucket.is_before(left[i].bucket))
        and (j == right.size or last.bucket.is_before(right[j].bucket))
    }

    if j == right.size or (i < left.size and left[i].bucket.is_before(right[j].bucket)) {
      entries.push(left[i])
      i += 1
    } else if i == left.size or right[j].bucket.is_before(left[i].bucket) {
      entries.push(right[j])
      j += 1
    } else {
      entries.push(Entry { bucket: left[i].bucket, count: left[i].count + right[j].count })
      i += 1
      j += 1
    }
  }

  Histogram { entries, total }
}
