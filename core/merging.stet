// Makes a histogram coarser. A merge replaces the entries inside one bucket, if there are several,
// with a single entry.
//
// Each bucket has a turn to be merged into. All the fast buckets go before any slow one, and within
// each of those groups the narrow ones go first, from the fastest up. A bucket's turn comes after
// the turns of those inside it, so one number says how far merging has gone.

part merging_lemmas

import ./buckets { Bucket, enclosing, slot_count }
import ./histogram { Entry, Histogram, is_joined, is_span_of, maybe_up_to, surely_up_to, total_of }
import ./wire { histogram_bytes }

// After this many turns, every merge below the slow threshold has been made.
pub const fast_turns = (buckets.top_level + 1) * slot_count

// After this many, a histogram has one entry at most.
pub const all_turns = 2 * fast_turns

// A bucket is slow if it can hold a delay above the threshold. So a merge that would cross the
// threshold waits with the slow ones, and fast samples aren't made to look slow before then.
pub spec fn is_slow(bucket: Bucket, threshold: u64) -> Bool {
  opaque

  any delay: u64 {
    delay > threshold and bucket.first <= buckets.slot_of(delay) <= bucket.last()
  }
}

// The code asks this, and the claims ask `is_slow`, so that one slip can't change both.
pub fn is_fast(bucket: Bucket, threshold: u64) -> Bool {
  claim result == not is_slow(bucket, threshold)

  highest = buckets.highest_delay(bucket.last())
  proof buckets.a_slot_has_its_ends(bucket.last())
  prove every delay: u64 {
    if buckets.slot_of(delay) <= bucket.last() { delay <= highest }
  } by {
    buckets.slots_are_in_order(buckets.slot_of(delay), bucket.last())
  }

  highest <= threshold
}

pub fn turn_of(bucket: Bucket, threshold: u64) -> Int {
  claim 0 <= result < all_turns and (result >= fast_turns) == is_slow(bucket, threshold)

  start = if is_fast(bucket, threshold) { 0 } else { fast_turns }
  start + bucket.level * slot_count + bucket.first
}

// The claims use `turn_of` too, so this says what its order has to be.
pub proof fn turns_are_in_order(a: Bucket, b: Bucket, threshold: u64) {
  claim (turn_of(a, threshold) < turn_of(b, threshold))
    == if is_slow(a, threshold) != is_slow(b, threshold) {
      is_slow(b, threshold)
    } else {
      a.level < b.level or (a.level == b.level and a.first < b.first)
    }
}

// Returns the bucket that has this turn. Most turns have none. A single slot is left out, since it
// can't hold two entries, and trying it would double the work.
pub fn bucket_of_turn(turn: Size, threshold: u64) -> Bucket? {
  claim every bucket: Bucket {
    (result == bucket) == (turn_of(bucket, threshold) == turn and bucket.level > 0)
  }

  first = turn % slot_count
  bucket = buckets.around(first, turn % fast_turns / slot_count)
  if bucket.level == 0 { return none }
  if bucket.first == first and turn_of(bucket, threshold) == turn { bucket } else { none }
}

// Whether the entries count the original's samples, and say nothing about them that it doesn't.
pub spec fn is_coarsening(entries: [Entry], original: [Entry]) -> Bool {
  total_of(entries) == total_of(original)
    and (every slot: Int { surely_up_to(entries, slot) <= surely_up_to(original, slot) })
    and (every slot: Int { maybe_up_to(entries, slot) >= maybe_up_to(original, slot) })
}

pub spec fn slow_entries(entries: [Entry], threshold: u64) -> List<Entry> {
  entries.filter(entry => is_slow(entry.bucket, threshold))
}

// Whether no bucket below the threshold contains two of the entries.
pub spec fn has_no_fast_merge(entries: [Entry], threshold: u64) -> Bool {
  opaque

  every bucket: Bucket {
    every j in 0..entries.size {
      every i in 0..j {
        if bucket.contains(entries[i].bucket) and bucket.contains(entries[j].bucket) {
          is_slow(bucket, threshold)
        }
      }
    }
  }
}

// Whether no bucket is wider than it has to be.
pub spec fn is_snug(entries: [Entry], original: [Entry]) -> Bool {
  every entry in entries { is_join(entry.bucket, original) }
}

// Whether the bucket is one of the original's, or the smallest that contains two of them.
pub spec fn is_join(bucket: Bucket, original: [Entry]) -> Bool {
  opaque

  any a in original {
    any b in original { bucket == enclosing(a.bucket, b.bucket) }
  }
}

// Whether every merge that has had its turn was made, and no other.
pub spec fn is_after_turns(
  entries: [Entry],
  original: [Entry],
  turns: Int,
  threshold: u64,
) -> Bool {
  opaque

  has_no_due_merge(entries, turns, threshold) and every entry in entries {
    original.has(entry) or turn_of(entry.bucket, threshold) < turns
  }
}

// Whether no bucket that has had its turn contains two of the entries.
spec fn has_no_due_merge(entries: [Entry], turns: Int, threshold: u64) -> Bool {
  opaque

  every bucket: Bucket {
    every j in 0..entries.size {
      every i in 0..j {
        if bucket.contains(entries[i].bucket) and bucket.contains(entries[j].bucket) {
          turn_of(bucket, threshold) >= turns
        }
      }
    }
  }
}

// Whether these are the original's entries after this many turns, and are still true to it.
pub spec fn is_merged_for(entries: [Entry], original: [Entry], turns: Int, threshold: u64) -> Bool {
  opaque

  is_coarsening(entries, original)
    and is_snug(entries, original)
    and is_after_turns(entries, original, turns, threshold)
    and if turns <= fast_turns {
      slow_entries(entries, threshold) == slow_entries(original, threshold)
    }
}

// Whether the entries that were inside the bucket have been merged, if there were several.
pub spec fn is_merged_into(bucket: Bucket, after: [Entry], before: [Entry]) -> Bool {
  opaque

  any from in 0..=before.size {
    any end in from..=before.size {
      is_span_of(bucket, before, from, end)
        and if end - from < 2 {
          after == before
        } else {
          is_joined(after, before, bucket, from, end)
        }
    }
  }
}

// Merges whatever is inside a bucket, and returns how many bytes the histogram grew by. That's
// usually negative, but a merge can add bytes by breaking a run of neighbors.
pub fn merge_into(edit sent: Histogram, bucket: Bucket) -> Int {
  claim is_merged_into(bucket, sent.entries, old sent.entries)
  claim result == histogram_bytes(sent).size - histogram_bytes(old sent).size

  (from, end) = sent.span_of(bucket)
  if end - from < 2 { return 0 }

  // The next entry's size may change too, since its place is counted from the one before it.
  following = if end < sent.entries.size { 1 } else { 0 }
  size_before = wire.partial_size(sent, from, end + following)
  spec before = sent.entries
  sent.join(bucket, from, end)
  proof wire.same_start_same_size(sent.entries, before, from)
  proof wire.same_end_same_size(sent.entries, before, from + 1 + following, end + following)
  wire.partial_size(sent, from, from + 1 + following) - size_before
}
