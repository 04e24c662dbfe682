// The lemmas for the claims about merging.

part of merging

pub proof fn inside_fast_is_fast(outer: Bucket, inner: Bucket, threshold: u64) {
  claim if outer.contains(inner) and is_slow(inner, threshold) { is_slow(outer, threshold) }
}

// ## Turns

pub proof fn idle_turn(entries: [Entry], original: [Entry], turn: Size, threshold: u64) {
  require is_merged_for(entries, original, turn, threshold)
  require histogram.is_in_order(entries)
  require every bucket: Bucket { turn_of(bucket, threshold) != turn or bucket.level == 0 }

  claim is_merged_for(entries, original, turn + 1, threshold)

  histogram.all_pairs_are_in_order(entries)
}

pub proof fn bucket_has_its_turn(
  after: [Entry],
  before: [Entry],
  original: [Entry],
  bucket: Bucket,
  threshold: u64,
) {
  spec turn = turn_of(bucket, threshold)

  require is_merged_for(before, original, turn, threshold) and is_merged_into(bucket, after, before)

  claim is_merged_for(after, original, turn + 1, threshold)

  prove every from in 0..=before.size {
    every end in from..=before.size {
      if is_span_of(bucket, before, from, end)
          and if end - from < 2 {
            after == before
          } else {
            is_joined(after, before, bucket, from, end)
          } {
        is_merged_for(after, original, turn + 1, threshold)
      }
    }
  } by {
    if end - from < 2 {
      nothing_to_merge(before, bucket, from, end, threshold)
    } else {
      joining_coarsens(after, before, bucket, from, end)
      joining_is_snug(after, before, bucket, from, end, threshold)
      snug_twice_is_snug(after, before, original)
      joining_leaves_no_due_merge(after, before, bucket, from, end, threshold)
      if turn < fast_turns {
        fast_joining_keeps_slow_entries(after, before, bucket, from, end, threshold)
      }
    }
  }
}

proof fn inner_turns_come_first(outer: Bucket, inner: Bucket, threshold: u64) {
  claim if outer.contains(inner) and outer != inner {
    turn_of(inner, threshold) < turn_of(outer, threshold)
  }
}

proof fn nothing_to_merge(entries: [Entry], bucket: Bucket, from: Int, end: Int, threshold: u64) {
  require is_span_of(bucket, entries, from, end) and end - from < 2
  require has_no_due_merge(entries, turn_of(bucket, threshold), threshold)

  claim has_no_due_merge(entries, turn_of(bucket, threshold) + 1, threshold)
}

proof fn joining_leaves_no_due_merge(
  after: [Entry],
  before: [Entry],
  bucket: Bucket,
  from: Int,
  end: Int,
  threshold: u64,
) {
  require is_span_of(bucket, before, from, end) and is_joined(after, before, bucket, from, end)
  require has_no_due_merge(before, turn_of(bucket, threshold), threshold)

  claim has_no_due_merge(after, turn_of(bucket, threshold) + 1, threshold)

  prove every other: Bucket {
    every j in 0..after.size {
      every i in 0..j {
        if other.contains(after[i].bucket) and other.contains(after[j].bucket) {
          turn_of(other, threshold) >= turn_of(bucket, threshold)
        }
      }
    }
  } by {
    spec old_i = if i <= from { i } else { i + end - from - 1 }
    spec old_j = if j <= from { j } else { j + end - from - 1 }
    prove other.contains(before[old_i].bucket) and other.contains(before[old_j].bucket)
  }
}

proof fn joining_coarsens(after: [Entry], before: [Entry], bucket: Bucket, from: Int, end: Int) {
  require is_span_of(bucket, before, from, end) and is_joined(after, before, bucket, from, end)

  claim is_coarsening(after, before)

  prove before == before[..from] + before[from..end] + before[end..]

  one_entry_coarsens(after[from], before[from..end])
}

proof fn one_entry_coarsens(joined: Entry, parts: [Entry]) {
  require joined.count == total_of(parts)
  require every each in parts { joined.bucket.contains(each.bucket) }

  claim is_coarsening([joined], parts)
}

// A narrower bucket that held the first two entries would have merged them in its own turn.
proof fn joining_is_snug(
  after: [Entry],
  before: [Entry],
  bucket: Bucket,
  from: Int,
  end: Int,
  threshold: u64,
) {
  require is_span_of(bucket, before, from, end) and is_joined(after, before, bucket, from, end)
  require end - from >= 2 and has_no_due_merge(before, turn_of(bucket, threshold), threshold)

  claim is_snug(after, before)

  spec inner = enclosing(before[from].bucket, before[from + 1].bucket)
  buckets.enclosing_is_smallest(before[from].bucket, before[from + 1].bucket, bucket)
  inner_turns_come_first(bucket, inner, threshold)
  unmerged_is_snug(before)
}

proof fn fast_joining_keeps_slow_entries(
  after: [Entry],
  before: [Entry],
  bucket: Bucket,
  from: Int,
  end: Int,
  threshold: u64,
) {
  require is_span_of(bucket, before, from, end) and is_joined(after, before, bucket, from, end)
  require not is_slow(bucket, threshold)

  claim slow_entries(after, threshold) == slow_entries(before, threshold)

  prove every i in from..end { not is_slow(before[i].bucket, threshold) }
}

pub proof fn what_turns_leave(entries: [Entry], original: [Entry], turns: Int, threshold: u64) {
  require is_merged_for(entries, original, turns, threshold)

  claim if turns >= fast_turns { has_no_fast_merge(entries, threshold) }
  claim if turns >= all_turns { entries.size <= 1 }

  prove has_no_due_merge(entries, turns, threshold)

  if entries.size >= 2 {
    prove buckets.whole.contains(entries[0].bucket) and buckets.whole.contains(entries[1].bucket)
    prove turn_of(buckets.whole, threshold) >= turns
  }
}

// ## No bucket is wider than it has to be

pub proof fn unmerged_is_snug(entries: [Entry]) { claim is_snug(entries, entries) }

pub proof fn snug_twice_is_snug(later: [Entry], earlier: [Entry], original: [Entry]) {
  require is_snug(later, earlier) and is_snug(earlier, original)

  claim is_snug(later, original)

  prove every a in earlier {
    every b in earlier { is_join(enclosing(a.bucket, b.bucket), original) }
  } by {
    joins_make_a_join(a.bucket, b.bucket, original)
  }
}

proof fn joins_make_a_join(a: Bucket, b: Bucket, original: [Entry]) {
  require is_join(a, original) and is_join(b, original)

  claim is_join(enclosing(a, b), original)

  if original.first_where(entry => a.contains(entry.bucket)) is some(in_a)
      and original.first_where(entry => b.contains(entry.bucket)) is some(in_b) {
    buckets.parts_have_the_same_enclosing(a, b, in_a.bucket, in_b.bucket)
  }
}

pub proof fn cover_is_a_join(original: [Entry], from: Int, end: Int) {
  require 0 <= from < end <= original.size

  claim is_join(histogram.cover_of(original[from..end]), original)

  unmerged_is_snug(original)
  if end - from > 1 {
    cover_is_a_join(original, from, end - 1)
    joins_make_a_join(
      histogram.cover_of(original[from..end - 1]),
      original[end - 1].bucket,
      original,
    )
  }
}

pub proof fn merging_keeps_the_cover(entries: [Entry], original: [Entry]) {
  require is_coarsening(entries, original) and is_snug(entries, original)

  spec after = histogram.cover_of(entries)
  spec before = histogram.cover_of(original)

  claim after == before

  prove entries.is_empty() == original.is_empty()
  if not entries.is_empty() {
    // Snug buckets stay inside the original's cover.
    prove every a in original {
      every b in original { before.contains(enclosing(a.bucket, b.bucket)) }
    } by {
      buckets.enclosing_is_smallest(a.bucket, b.bucket, before)
    }

    histogram.cover_is_smallest(entries, before)

    // Honest ones leave none of its samples outside theirs.
    prove maybe_up_to(entries, after.first - 1) == 0
      and surely_up_to(entries, after.last()) == total_of(entries)
    all_are_inside(after, original)
    histogram.cover_is_smallest(original, after)
  }
}

proof fn all_are_inside(bucket: Bucket, entries: [Entry]) {
  require maybe_up_to(entries, bucket.first - 1) <= 0
  require surely_up_to(entries, bucket.last()) >= total_of(entries)

  claim every entry in entries { bucket.contains(entry.bucket) }

  if entries.size >= 1 { all_are_inside(bucket, entries[..entries.size - 1]) }
}
