// Compares fitting with a slow model that tries every sequence of merges.

import random
import ./buckets { Bucket }
import ./histogram { Entry }

// Every histogram that's made by one merge into a bucket with no delay above the limit.
fn after_one_merge(original: Histogram, limit: u64) -> List<Histogram> {
  var found = List<Histogram>()
  for j, later in original.entries {
    for earlier in original.entries[..j] {
      var bucket = earlier.bucket
      while not bucket.contains(later.bucket) {
        bucket = buckets.around(bucket.first, bucket.level + 1)
      }

      if buckets.highest_delay(bucket.last()) > limit { continue }
      outside = original.entries.filter(entry => not bucket.contains(entry.bucket))
      merged = Entry { bucket, count: original.total - outside.sum(entry => entry.count) }
      entries = (outside + [merged]).sorted_by(entry => (entry.bucket.first, -entry.bucket.level))
      found.push(histogram.from_entries(entries) else panic("the entries are out of order"))
    }
  }

  found
}

// Every histogram that's made by any number of those merges.
fn after_any_merges(original: Histogram, limit: u64) -> List<Histogram> {
  var found: List<Histogram> = [original], done = 0
  while done < found.size {
    for next in after_one_merge(found[done], limit) { found.push_unique(next) }
    done += 1
  }

  found
}

// The size of the smallest message that has one of the choices for each histogram.
fn fewest_bytes(choices: [List<Histogram>]) -> u64 {
  shortest = choices.filter_map(each => copy each.min_by(merged => wire.write([merged]).size))
  u64(wire.write(shortest).size)
}

// The message as it is, and then after each merge. The next is always a fast one if there is one,
// and then one that isn't in a favored histogram, the narrowest, the fastest, and the one in the
// earliest histogram.
fn merged_in_order(
  originals: [Histogram],
  favored: [Bool],
  threshold: u64,
) -> List<List<Histogram>> {
  var stages = List<List<Histogram>>(), message = copy originals
  loop {
    stages.push(message)
    var choices = List<((Bool, Bool, Int, Int, Int), Histogram)>()
    for i, before in message {
      for after in after_one_merge(before, u64.max_value()) {
        made = after.entries.first_where(entry => not before.entries.has(entry)) else never
        is_slow = buckets.highest_delay(made.bucket.last()) > threshold
        waits = not favored.is_empty() and favored[i]
        choices.push(((is_slow, waits, made.bucket.level, made.bucket.first, i), after))
      }
    }

    (order, after) = choices.min_by(choice => choice.0) else return stages
    message[order.4] = after
  }
}

// The samples of an original entry are in the narrowest bucket that contains its own.
fn level_of(entry: Entry, sent: Histogram) -> Int {
  around = sent.entries.filter(each => each.bucket.contains(entry.bucket))
  around.map(each => each.bucket.level).min() else panic("no bucket has the samples")
}

fn widens_a_sample(original: Histogram, sent: Histogram, plain: Histogram) -> Bool {
  original.entries.any(entry => level_of(entry, sent) > level_of(entry, plain))
}

// At every allowance, the merges are of the first kind that's enough: fast ones that spare the
// favored histograms, any fast ones, or any at all. The message is refused only if none are. It's
// the first in order that fits if that's of this kind, and otherwise the shortest that is. But if
// that widens a favored sample, it's the message that favors nothing, and never one with a slow
// merge.
fn expect_best_fit(originals: [Histogram], favored: [Bool], threshold: u64) {
  by_fast_merges = originals.map(original => after_any_merges(original, threshold))
  by_any_merges = originals.map(original => after_any_merges(original, u64.max_value()))
  var sparing = copy by_fast_merges
  for i, is_spared in favored {
    if is_spared { sparing[i] = [originals[i]] }
  }

  kinds = [sparing, by_fast_merges, by_any_merges].map(kind => (fewest_bytes(kind), copy kind))
  least = fewest_bytes(by_any_merges)
  stages = merged_in_order(originals, favored, threshold)

  expect fit_once(originals, favored, least - 1, threshold) is none
  for allowance in least..=u64(wire.write(originals).size) {
    sent = fit_once(originals, favored, allowance, threshold) else panic("{allowance} was refused")
    (fewest, allowed) = kinds.first_where(kind => kind.0 <= allowance) else never
    for i, merged in sent { expect allowed[i].has(merged) }

    first_fit = stages.first_where(stage => wire.write(stage).size <= allowance) else never
    is_allowed = every i in 0..sent.size { allowed[i].has(first_fit[i]) }
    if is_allowed { expect sent == first_fit } else { expect wire.write(sent).size == fewest }

    if favored.is_empty() { continue }
    plain = fit_once(originals, [], allowance, threshold) else panic("{allowance} was refused")
    is_worse = any i in 0..favored.size {
      favored[i] and widens_a_sample(originals[i], sent[i], plain[i])
    }

    expect fit_without_backfiring(originals, favored, allowance, threshold)
      == if is_worse { plain } else { sent }
    expect not is_worse or every i in 0..plain.size { by_fast_merges[i].has(plain[i]) }
  }
}

// Two counts of 40 take as many bytes together as apart, so their merge often adds a byte.
const awkward_counts: [u64] = [0, 1, 40]

test "matches the model on every small histogram" {
  threshold = buckets.highest_delay(each(400..406))
  for digits in 0..3.pow(6) {
    counts = List.filled_by(6, i => awkward_counts[digits / 3.pow(i) % 3])
    expect_best_fit([histogram.from_counts(List.filled(400, u64(0)) + counts, 0)], [], threshold)
  }
}

// Two short runs of buckets near slot 400, which may overlap at different levels.
fn crowded(edit rng: random.Rng) -> Histogram {
  var sum = histogram.from_counts([], 0)
  for level in [0, rng.below(3)] {
    var counts = List.filled((400 + rng.below(8)) >> level, u64(0))
    for _ in 0..rng.below(7) { counts.push(awkward_counts[min(rng.below(5), 2)]) }
    sum = histogram.combined(sum, histogram.from_counts(counts, level))
  }

  sum
}

test "matches the model on several histograms, with buckets inside others" (seed: u64) {
  var rng = random.new(seed)
  originals = List.filled_by(1 + rng.below(3), _ => crowded(edit rng))
  for edge in 400..412 { expect_best_fit(originals, [], buckets.highest_delay(edge)) }
}

test "matches the model when some histograms are favored" (seed: u64) {
  var rng = random.new(seed)
  originals = List.filled_by(2 + rng.below(2), _ => crowded(edit rng))
  favored = List.filled_by(originals.size, _ => rng.below(2) == 0)
  for edge in 400..416 by 3 {
    expect_best_fit(originals, favored, buckets.highest_delay(edge))
  }
}

test "matches the model when the others' merges add bytes" (seed: u64) {
  var rng = random.new(seed)
  costly = histogram.from_counts(List.filled(414, u64(0)) + [40, 40, 1], 0)
  originals = [crowded(edit rng), costly, crowded(edit rng), costly]
  expect_best_fit(originals, [true, false, true, false], buckets.highest_delay(415))
}

test "a wider sample is found between any two mergings of a histogram" (seed: u64) {
  var rng = random.new(seed)
  original = crowded(edit rng)
  mergings = after_any_merges(original, u64.max_value())
  for a in mergings {
    for b in mergings {
      expect a.has_wider_sample_than(b) == widens_a_sample(original, a, b)
    }
  }
}
