import ./buckets { Level, Slot }

// An entry, as its first slot, its last and its count. Below 64, a slot is the same as its delay.
type Row = (Int, Int, Int)

fn rows(of: Histogram) -> List<Row> {
  of.entries.map(entry => (entry.bucket.first, entry.bucket.last(), entry.count))
}

fn histogram_of(slots: [Slot], level: Level = 0) -> Histogram {
  var counts = List.filled(slot_count >> level, u64(0))
  for slot in slots { counts[slot >> level] += 1 }
  histogram.from_counts(counts, level)
}

fn take_turn(edit sent: Histogram, turn: Size, threshold: u64) {
  bucket = bucket_of_turn(turn, threshold) else return
  size_before = wire.write([sent]).size
  growth = merge_into(edit sent, bucket)
  expect wire.write([sent]).size == size_before + growth
}

// Returns the histogram as it is after this many turns.
fn merged(original: Histogram, turns: Int, threshold: u64) -> Histogram {
  var sent = original
  for turn in 0..turns { take_turn(edit sent, turn, threshold) }
  sent
}

test "narrow merges go first, and all the fast ones before any slow one" {
  original = histogram_of([0, 1, 2, 3, 12, 16, 17, 20])
  var sent = copy original, stages: List<List<Row>> = [rows(original)]
  for turn in 0..all_turns {
    take_turn(edit sent, turn, 15)
    stages.push_unique(rows(sent))
  }

  tail: List<Row> = [(16, 16, 1), (17, 17, 1), (20, 20, 1)]
  expect stages == [
    rows(original),
    [(0, 1, 2), (2, 2, 1), (3, 3, 1), (12, 12, 1)] + tail,
    [(0, 1, 2), (2, 3, 2), (12, 12, 1)] + tail,
    [(0, 3, 4), (12, 12, 1)] + tail,
    [(0, 15, 5)] + tail,
    [(0, 15, 5), (16, 17, 2), (20, 20, 1)],
    [(0, 15, 5), (16, 23, 3)],
    [(0, 31, 8)],
  ]
}

test "a merge that would cross the threshold is a slow one" {
  original = histogram_of([0, 12])
  expect rows(merged(original, fast_turns, 15)) == [(0, 15, 2)]
  expect merged(original, fast_turns, 14) == original
}

test "a bucket is fast only if every delay in it is at the threshold or under" {
  bucket = buckets.around(buckets.slot_of(20_000), 0)  // It's from 19,968 to 20,479.
  expect not is_fast(bucket, each(0, 19_967, 19_968, 20_000, 20_478))
  expect is_fast(bucket, each(20_479, 20_480))
  expect is_fast(buckets.around(0, 0), 0)
  expect is_fast(buckets.whole, u64.max_value())
  expect not is_fast(buckets.whole, u64.max_value() - 1)
}

test "fast buckets merge inside a slow one that they were combined with" {
  original = histogram.combined(histogram_of([4, 5, 30]), histogram_of([0], 5))
  expect rows(merged(original, fast_turns, 15)) == [(0, 31, 1), (4, 5, 2), (30, 30, 1)]
}

// Takes each bucket in its turn, and merges whatever is inside it.
fn plainly_merged(original: List<Row>, turns: Int, threshold: u64) -> List<Row> {
  var left = original
  for start, wants_slow in [false, true] {
    for level in 0..=10 {
      for first in 0..1024 by 1 << level {
        last = first + (1 << level) - 1
        is_due = (start * 11 + level) * 1024 + first < turns
        if not is_due or (buckets.highest_delay(last) > threshold) != wants_slow { continue }

        inside = left.filter(row => first <= row.0 and row.1 <= last)
        if inside.size < 2 { continue }
        left.retain(row => not inside.has(row))
        left.push((first, last, inside.sum(row => row.2)))
      }
    }
  }

  left.sorted_by(row => (row.0, -row.1))
}

type Turns = Int where 0 <= it <= all_turns

test "matches merging one bucket at a time" (
  fine: List<Slot>,
  coarse: List<Slot>,
  level: Level,
  turns: Turns,
  edge: Slot,
) {
  original = histogram.combined(histogram_of(fine), histogram_of(coarse, level))
  threshold = buckets.lowest_delay(edge)
  expect rows(merged(original, turns, threshold))
    == plainly_merged(rows(original), turns, threshold)
}
