// The lemmas for the claims about merging.

part of merging

proof fn merge_coarsens(entries: [Entry], newest: Entry, both: Entry, original: [Entry]) {
  require entries.size >= 1 and is_coarsening(entries + [newest], original)
  require both.bucket.contains(entries[entries.size - 1].bucket)
    and both.bucket.contains(newest.bucket)
  require both.count == entries[entries.size - 1].count + newest.count

  claim is_coarsening(entries[..entries.size - 1] + [both], original)
}

pub proof fn inside_fast_is_fast(outer: Bucket, inner: Bucket, threshold: u64) {
  claim if outer.contains(inner) and is_slow(inner, threshold) { is_slow(outer, threshold) }
}

// ## Turns

// Merging can be taken up again from where it was left.
pub proof fn turns_add_up(
  later: [Entry],
  earlier: [Entry],
  original: [Entry],
  more: Int,
  fewer: Int,
  threshold: u64,
) {
  require fewer <= more and is_after_turns(earlier, original, fewer, threshold)
  require is_after_turns(later, earlier, more, threshold)

  claim is_after_turns(later, original, more, threshold)
}

// A bucket that contains two entries contains all those between them.
proof fn neighbors_are_enough(entries: [Entry], turns: Int, threshold: u64) {
  require is_in_order(entries) and is_settled(entries, turns, threshold)

  claim has_no_due_merge(entries, turns, threshold)
  claim if turns >= fast_turns { has_no_fast_merge(entries, threshold) }

  prove every bucket: Bucket {
    every j in 0..entries.size {
      every i in 0..j {
        if bucket.contains(entries[i].bucket) and bucket.contains(entries[j].bucket) {
          turn_of(bucket, threshold) >= turns
        }
      }
    }
  } by {
    pair_is_not_due(entries, turns, threshold, bucket, i, j)
  }
}

proof fn pair_is_not_due(
  entries: [Entry],
  turns: Int,
  threshold: u64,
  bucket: Bucket,
  i: Int,
  j: Int,
) {
  require is_in_order(entries) and is_settled(entries, turns, threshold)
  require 0 <= i < j < entries.size

  claim if bucket.contains(entries[i].bucket) and bucket.contains(entries[j].bucket) {
    turn_of(bucket, threshold) >= turns
  }

  spec earlier = entries[i].bucket
  spec next = entries[i + 1].bucket
  prove every k in i + 1..entries.size { next.first <= entries[k].bucket.first }
  buckets.nested_or_apart(bucket, next)
  buckets.enclosing_is_smallest(earlier, next, bucket)
  inside_fast_is_fast(bucket, enclosing(earlier, next), threshold)
}

// ## No bucket is wider than it has to be

pub proof fn unmerged_is_snug(entries: [Entry]) { claim is_snug(entries, entries) }

pub proof fn snug_twice_is_snug(later: [Entry], earlier: [Entry], original: [Entry]) {
  require is_snug(later, earlier) and is_snug(earlier, original)

  claim is_snug(later, original)

  prove every a in earlier {
    every b in earlier { is_join(enclosing(a.bucket, b.bucket), original) }
  } by {
    joins_make_a_join(a.bucket, b.bucket, original)
  }
}

proof fn joins_make_a_join(a: Bucket, b: Bucket, original: [Entry]) {
  require is_join(a, original) and is_join(b, original)

  claim is_join(enclosing(a, b), original)

  if original.first_where(entry => a.contains(entry.bucket)) is some(in_a)
      and original.first_where(entry => b.contains(entry.bucket)) is some(in_b) {
    buckets.parts_have_the_same_enclosing(a, b, in_a.bucket, in_b.bucket)
  }
}

pub proof fn cover_is_a_join(original: [Entry], from: Int, end: Int) {
  require 0 <= from < end <= original.size

  claim is_join(histogram.cover_of(original[from..end]), original)

  unmerged_is_snug(original)
  if end - from > 1 {
    cover_is_a_join(original, from, end - 1)
    joins_make_a_join(
      histogram.cover_of(original[from..end - 1]),
      original[end - 1].bucket,
      original,
    )
  }
}

pub proof fn merging_keeps_the_cover(entries: [Entry], original: [Entry]) {
  require is_coarsening(entries, original) and is_snug(entries, original)

  spec after = histogram.cover_of(entries)
  spec before = histogram.cover_of(original)

  claim after == before

  prove entries.is_empty() == original.is_empty()
  if not entries.is_empty() {
    // Snug buckets stay inside the original's cover.
    prove every a in original {
      every b in original { before.contains(enclosing(a.bucket, b.bucket)) }
    } by {
      buckets.enclosing_is_smallest(a.bucket, b.bucket, before)
    }

    histogram.cover_is_smallest(entries, before)

    // Honest ones leave none of its samples outside theirs.
    prove maybe_up_to(entries, after.first - 1) == 0
      and surely_up_to(entries, after.last()) == total_of(entries)
    all_are_inside(after, original)
    histogram.cover_is_smallest(original, after)
  }
}

proof fn all_are_inside(bucket: Bucket, entries: [Entry]) {
  require maybe_up_to(entries, bucket.first - 1) <= 0
  require surely_up_to(entries, bucket.last()) >= total_of(entries)

  claim every entry in entries { bucket.contains(entry.bucket) }

  if entries.size >= 1 { all_are_inside(bucket, entries[..entries.size - 1]) }
}
