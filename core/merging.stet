// Makes a histogram coarser. A merge replaces the entries inside one bucket, if there are several,
// with a single entry.
//
// Each bucket has a turn to be merged into. All the fast buckets go before any slow one, and within
// each of those groups the narrow ones go first, from the fastest up. A bucket's turn comes after
// the turns of those inside it, so one number says how far merging has gone.

part merging_lemmas

import ./buckets { Bucket, enclosing, slot_count }
import ./histogram { Entry, Histogram, is_in_order, maybe_up_to, surely_up_to, total_of }

// After this many turns, every merge below the slow threshold has been made.
pub const fast_turns = (buckets.top_level + 1) * slot_count

// After this many, a histogram has one entry at most.
pub const all_turns = 2 * fast_turns

// A bucket is slow if it can hold a delay above the threshold. So a merge that would cross the
// threshold waits with the slow ones, and fast samples aren't made to look slow before then.
pub spec fn is_slow(bucket: Bucket, threshold: u64) -> Bool {
  opaque

  any delay: u64 {
    delay > threshold and bucket.first <= buckets.slot_of(delay) <= bucket.last()
  }
}

// The code asks this, and the claims ask `is_slow`, so that one slip can't change both.
pub fn is_fast(bucket: Bucket, threshold: u64) -> Bool {
  claim result == not is_slow(bucket, threshold)

  highest = buckets.highest_delay(bucket.last())
  proof buckets.a_slot_has_its_ends(bucket.last())
  prove every delay: u64 {
    if buckets.slot_of(delay) <= bucket.last() { delay <= highest }
  } by {
    buckets.slots_are_in_order(buckets.slot_of(delay), bucket.last())
  }

  highest <= threshold
}

fn turn_of(bucket: Bucket, threshold: u64) -> Int {
  claim 0 <= result < all_turns and (result >= fast_turns) == is_slow(bucket, threshold)

  start = if is_fast(bucket, threshold) { 0 } else { fast_turns }
  start + bucket.level * slot_count + bucket.first
}

// The claims use `turn_of` too, so this says what its order has to be.
pub proof fn turns_are_in_order(a: Bucket, b: Bucket, threshold: u64) {
  claim (turn_of(a, threshold) < turn_of(b, threshold))
    == if is_slow(a, threshold) != is_slow(b, threshold) {
      is_slow(b, threshold)
    } else {
      a.level < b.level or (a.level == b.level and a.first < b.first)
    }
}

// Whether the entries count the original's samples, and say nothing about them that it doesn't.
pub spec fn is_coarsening(entries: [Entry], original: [Entry]) -> Bool {
  total_of(entries) == total_of(original)
    and (every slot: Int { surely_up_to(entries, slot) <= surely_up_to(original, slot) })
    and (every slot: Int { maybe_up_to(entries, slot) >= maybe_up_to(original, slot) })
}

pub spec fn slow_entries(entries: [Entry], threshold: u64) -> List<Entry> {
  entries.filter(entry => is_slow(entry.bucket, threshold))
}

// Whether no bucket below the threshold contains two of the entries.
pub spec fn has_no_fast_merge(entries: [Entry], threshold: u64) -> Bool {
  opaque

  every bucket: Bucket {
    every j in 0..entries.size {
      every i in 0..j {
        if bucket.contains(entries[i].bucket) and bucket.contains(entries[j].bucket) {
          is_slow(bucket, threshold)
        }
      }
    }
  }
}

// Whether no bucket is wider than it has to be.
pub spec fn is_snug(entries: [Entry], original: [Entry]) -> Bool {
  every entry in entries { is_join(entry.bucket, original) }
}

// Whether the bucket is one of the original's, or the smallest that contains two of them.
pub spec fn is_join(bucket: Bucket, original: [Entry]) -> Bool {
  opaque

  any a in original {
    any b in original { bucket == enclosing(a.bucket, b.bucket) }
  }
}

// Whether every merge that has had its turn was made, and no other.
pub spec fn is_after_turns(
  entries: [Entry],
  original: [Entry],
  turns: Int,
  threshold: u64,
) -> Bool {
  opaque

  has_no_due_merge(entries, turns, threshold) and every entry in entries {
    original.has(entry) or turn_of(entry.bucket, threshold) < turns
  }
}

// Whether no bucket that has had its turn contains two of the entries.
spec fn has_no_due_merge(entries: [Entry], turns: Int, threshold: u64) -> Bool {
  opaque

  every bucket: Bucket {
    every j in 0..entries.size {
      every i in 0..j {
        if bucket.contains(entries[i].bucket) and bucket.contains(entries[j].bucket) {
          turn_of(bucket, threshold) >= turns
        }
      }
    }
  }
}

// Returns the histogram as it is after this many turns.
pub fn merged(original: Histogram, turns: Int, threshold: u64) -> Histogram {
  claim is_coarsening(result.entries, original.entries)
  claim is_snug(result.entries, original.entries)
  claim is_after_turns(result.entries, original.entries, turns, threshold)
  claim if turns <= 0 { result == original }
  claim if turns <= fast_turns {
    slow_entries(result.entries, threshold) == slow_entries(original.entries, threshold)
  }

  claim if turns >= fast_turns { has_no_fast_merge(result.entries, threshold) }
  claim if turns >= all_turns { result.entries.size <= 1 }

  var entries = List<Entry>()
  entries.reserve(original.entries.size)
  for i, entry in original.entries {
    spec done = original.entries[..i]

    invariant is_coarsening(entries, done)
      and is_in_order(entries)
      and is_settled(entries, turns, threshold)
    invariant if entries.last() is some(last) and i < original.entries.size {
      last.bucket.is_before(original.entries[i].bucket)
    }

    invariant is_snug(entries, original.entries)
    invariant every each in entries {
      original.entries.has(each) or turn_of(each.bucket, threshold) < turns
    }

    invariant if turns <= 0 { entries == done }
    invariant if turns <= fast_turns {
      slow_entries(entries, threshold) == slow_entries(done, threshold)
    }

    spec unmerged = entries + [entry]
    proof unmerged_is_snug(original.entries)
    push_merging(edit entries, entry, turns, threshold)
    proof snug_twice_is_snug(entries, unmerged, original.entries)
  }

  proof neighbors_are_enough(entries, turns, threshold)
  histogram.from_entries(entries) else never
}

// Whether no two neighbors have had their turn to merge.
spec fn is_settled(entries: [Entry], turns: Int, threshold: u64) -> Bool {
  every i in 1..entries.size {
    turn_of(enclosing(entries[i - 1].bucket, entries[i].bucket), threshold) >= turns
  }
}

// Appends an entry, after merging it with as many of the last ones as the turns allow.
fn push_merging(edit entries: List<Entry>, added: Entry, turns: Int, threshold: u64) {
  proved require is_in_order(entries + [added]) and is_settled(entries, turns, threshold)
  proved require total_of(entries) + added.count <= Int.max_value()

  spec unmerged = old entries + [added]

  claim is_coarsening(entries, unmerged)
    and is_in_order(entries)
    and is_settled(entries, turns, threshold)
  claim entries.size >= 1 and entries[entries.size - 1].bucket.contains(added.bucket)
  claim is_snug(entries, unmerged)
  claim every each in entries {
    unmerged.has(each) or turn_of(each.bucket, threshold) < turns
  }

  claim if turns <= 0 { entries == unmerged }
  claim if turns <= fast_turns {
    slow_entries(entries, threshold) == slow_entries(unmerged, threshold)
  }

  proof unmerged_is_snug(unmerged)
  var newest = added
  while entries.last() is some(previous) {
    invariant is_coarsening(entries + [newest], unmerged) and newest.bucket.contains(added.bucket)
    invariant is_in_order(entries) and is_settled(entries, turns, threshold)
    invariant newest == added or turn_of(newest.bucket, threshold) < turns
    invariant if entries.last() is some(last) and not last.bucket.is_before(newest.bucket) {
      newest.bucket.contains(last.bucket) and turn_of(newest.bucket, threshold) < turns
    }

    bucket = enclosing(previous.bucket, newest.bucket)
    proof buckets.enclosing_is_smallest(previous.bucket, newest.bucket, newest.bucket)
    if turn_of(bucket, threshold) >= turns { break }

    proof inside_fast_is_fast(bucket, previous.bucket, threshold)
    proof if entries.size >= 2 {
      buckets.nested_or_apart(entries[entries.size - 2].bucket, bucket)
    }

    both = Entry { bucket, count: previous.count + newest.count }
    proof merge_coarsens(entries, newest, both, unmerged)
    proof joins_make_a_join(previous.bucket, newest.bucket, unmerged)
    newest = both
    _ = entries.pop()
  }

  entries.push(newest)
}
