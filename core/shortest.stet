// Finds the fast merges that make a histogram's bytes fewest. That isn't always all of them, since
// a merge can add bytes by breaking a run of neighbors.
//
// Any series of merges cuts the entries into groups, each of which has become one entry. An entry's
// size depends only on the bucket before it, so the best cuts can be found from the end backward.

import ./buckets { Bucket, enclosing }
import ./histogram { Entry, Histogram }
import ./merging { is_fast }
import ./wire

// An entry's cost is its bytes at this rate, and 1 for itself. So of two choices with as many
// bytes, the one with fewer entries wins. That matters because the number of entries takes bytes
// too.
const byte_cost = 1 << 14

// The entries from some position up to `end`, as one entry, and the least that the rest then cost.
data Group { entry: Entry, end: Size, rest_cost: Size }

// Returns the histogram after whichever fast merges make it shortest.
pub fn by_fast_merges(original: Histogram, threshold: u64) -> Histogram {
  size = original.entries.size
  var groups_at = List.filled(size + 1, List<Group>())
  for from in reverse 0..size {
    groups_at[from] = groups_from(original, from, groups_at, threshold)
  }

  var entries = List<Entry>(), at: Size = 0, previous = buckets.whole
  while at < size {
    best = cheapest(groups_at[at], previous)
    entries.push(best.entry)
    (at, previous) = (best.end, best.entry.bucket)
  }

  histogram.from_entries(entries) else never
}

// Returns the groups that can begin at a position, given those for the later ones.
fn groups_from(
  original: Histogram,
  from: Size,
  groups_at: [List<Group>],
  threshold: u64,
) -> List<Group> {
  entries = original.entries[..]
  var groups = List<Group>(), entry = entries[from], end = from + 1
  loop {
    if end == from + 1 or end == entries.size or not entry.bucket.contains(entries[end].bucket) {
      groups.push(Group { entry, end, rest_cost: least_cost(groups_at[end], entry.bucket) })
    }

    if end == entries.size { return groups }
    wider = enclosing(entry.bucket, entries[end].bucket)
    if not is_fast(wider, threshold) or (from > 0 and wider.contains(entries[from - 1].bucket)) {
      return groups
    }

    entry = Entry { bucket: wider, count: entry.count + entries[end].count }
    end += 1
  }
}

// There are no groups after the last entry, and nothing more to pay.
fn least_cost(groups: [Group], previous: Bucket) -> Size {
  if groups.is_empty() { 0 } else { cheapest(groups, previous).cost(previous) }
}

fn cheapest(groups: [Group], previous: Bucket) -> Group {
  require not groups.is_empty()

  groups.min_by(group => group.cost(previous)) else never
}

fn Group.cost(self, previous: Bucket) -> Int {
  wire.entry_size(@entry, previous) * byte_cost + 1 + @rest_cost
}
