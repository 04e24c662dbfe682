// Finds the fast merges that make a histogram's bytes fewest. That isn't always all of them, since
// a merge can add bytes by breaking a run of neighbors.
//
// Any series of merges cuts the entries into groups, each of which has become one entry. An entry's
// size depends only on the bucket before it, so the best cuts can be found from the end backward.

part shortest_lemmas

import ./buckets { Bucket, enclosing }
import ./histogram { Entry, Histogram, cover_of, is_in_order, total_of }
import ./merging { is_coarsening, is_fast, is_slow, slow_entries }
import ./wire { bucket_before, entries_bytes, histogram_bytes }

// Whether some choice of fast merges, which may be none, turns the original into these entries.
pub spec fn is_by_fast_merges(entries: [Entry], original: [Entry], threshold: u64) -> Bool {
  opaque

  any cuts: List<Int> {
    is_cut_at(cuts, entries, original, threshold) and cuts.last() == original.size
  }
}

// Whether each entry stands for the original ones between two cuts.
spec fn is_cut_at(cuts: [Int], entries: [Entry], original: [Entry], threshold: u64) -> Bool {
  cuts.size == entries.size + 1 and cuts[0] == 0 and every i in 0..entries.size {
    is_group(entries[i], original, cuts[i], cuts[i + 1], threshold)
  }
}

// A group is one entry that's left alone, or else all the entries that are inside a fast bucket.
spec fn is_group(entry: Entry, original: [Entry], from: Int, end: Int, threshold: u64) -> Bool {
  0 <= from < end <= original.size
    and entry.bucket == cover_of(original[from..end])
    and entry.count == total_of(original[from..end])
    and if end - from > 1 {
      not is_slow(entry.bucket, threshold)
        and (from == 0 or not entry.bucket.contains(original[from - 1].bucket))
        and (end == original.size or not entry.bucket.contains(original[end].bucket))
    }
}

// Whether no choice of fast merges gives the original fewer bytes than this has.
pub spec fn is_shortest(chosen: Histogram, original: Histogram, threshold: u64) -> Bool {
  opaque

  every other: Histogram {
    if is_by_fast_merges(other.entries, original.entries, threshold) {
      histogram_bytes(chosen).size <= histogram_bytes(other).size
    }
  }
}

// An entry's cost is its bytes at this rate, and 1 for itself. So of two choices with as many
// bytes, the one with fewer entries wins. That matters because the number of entries takes bytes
// too.
const byte_cost = 1 << 14

// The entries from some position up to `end`, as one entry, and the least that the rest then cost.
data Group { entry: Entry, end: Size, rest_cost: Size }

// Returns the histogram after whichever fast merges make it shortest.
pub fn by_fast_merges(original: Histogram, threshold: u64) -> Histogram {
  claim is_coarsening(result.entries, original.entries)
  claim merging.is_snug(result.entries, original.entries)
  claim slow_entries(result.entries, threshold) == slow_entries(original.entries, threshold)
  claim is_by_fast_merges(result.entries, original.entries, threshold)
  claim is_shortest(result, original, threshold)

  groups_at = all_groups(original, threshold)

  var entries = List<Entry>(), at: Size = 0, previous = buckets.whole
  spec var cuts: List<Int> = [0]
  while at < original.entries.size {
    invariant entries.size <= at <= original.entries.size
    invariant every cut in cuts { 0 <= cut <= at }
    invariant is_cut_at(cuts, entries, original.entries, threshold) and cuts.last() == at
    invariant previous == bucket_before(entries, entries.size)
    invariant cost_of(entries) + least_cost(groups_at[at], previous)
      == least_cost(groups_at[0], buckets.whole)

    best = cheapest(groups_at[at], previous)
    entries.push(best.entry)
    spec cuts = cuts + [best.end]
    (at, previous) = (best.end, best.entry.bucket)
  }

  proof cutting_is_honest(cuts, entries, original, threshold)
  prove every i in 0..entries.size { merging.is_join(entries[i].bucket, original.entries) } by {
    merging.cover_is_a_join(original.entries, cuts[i], cuts[i + 1])
  }

  chosen = histogram.from_entries(entries) else never
  proof cheapest_is_shortest(chosen, original, groups_at, threshold)
  chosen
}

// Returns the groups that can begin at each position.
fn all_groups(original: Histogram, threshold: u64) -> List<List<Group>> {
  claim is_solved(result, original.entries, 0, threshold)

  size = original.entries.size
  var groups_at = List.filled(size + 1, List<Group>())
  for from in reverse 0..size {
    // A group's cost depends only on later positions, which are finished.
    invariant is_solved(groups_at, original.entries, from, threshold)

    groups_at[from] = groups_from(original, from, groups_at, threshold)
  }

  groups_at
}

// Returns the groups that can begin at a position, given those for the later ones.
fn groups_from(
  original: Histogram,
  from: Size,
  groups_at: [List<Group>],
  threshold: u64,
) -> List<Group> {
  proved require from < original.entries.size
  proved require is_solved(groups_at, original.entries, from + 1, threshold)

  claim is_complete(result, original.entries, from, threshold)
    and is_priced(result, from, groups_at)

  proof entries_are_few(original)
  entries = original.entries[..]
  var groups = List<Group>(), entry = entries[from], end = from + 1
  loop {
    invariant from < end <= entries.size and (end == from + 1 or not groups.is_empty())
    invariant entry.bucket == cover_of(entries[from..end])
      and entry.count == total_of(entries[from..end])
    invariant if end > from + 1 {
      not is_slow(entry.bucket, threshold)
        and (from == 0 or not entry.bucket.contains(entries[from - 1].bucket))
    }

    invariant has_groups_before(end, groups, entries, from, threshold)
    invariant is_priced(groups, from, groups_at)

    if end == from + 1 or end == entries.size or not entry.bucket.contains(entries[end].bucket) {
      groups.push(Group { entry, end, rest_cost: least_cost(groups_at[end], entry.bucket) })
    }

    prove has_groups_before(end + 1, groups, entries, from, threshold)
    if end == entries.size { return groups }
    wider = enclosing(entry.bucket, entries[end].bucket)
    prove wider == cover_of(entries[from..end + 1])
    if not is_fast(wider, threshold) or (from > 0 and wider.contains(entries[from - 1].bucket)) {
      proof no_longer_group(entries, from, end + 1, threshold)
      return groups
    }

    prove entries == entries[..from] + entries[from..end + 1] + entries[end + 1..]
    prove total_of(entries[from..end + 1]) <= original.total
    entry = Entry { bucket: wider, count: entry.count + entries[end].count }
    end += 1
  }
}

// There are no groups after the last entry, and nothing more to pay.
fn least_cost(groups: [Group], previous: Bucket) -> Int {
  if groups.is_empty() { 0 } else { cheapest(groups, previous).cost(previous) }
}

fn cheapest(groups: [Group], previous: Bucket) -> Group {
  require not groups.is_empty()

  claim groups.has(result)
    and every group in groups { result.cost(previous) <= group.cost(previous) }

  groups.min_by(group => group.cost(previous)) else never
}

fn Group.cost(self, previous: Bucket) -> Int {
  wire.entry_size(@entry, previous) * byte_cost + 1 + @rest_cost
}
