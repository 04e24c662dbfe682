// Why the cheapest groups make the shortest histogram.

part of shortest

// ## The table of groups

// Whether each position from this one on has all its groups, with their true costs.
spec fn is_solved(groups_at: [List<Group>], original: [Entry], from: Int, threshold: u64) -> Bool {
  from >= 0
    and groups_at.size == original.size + 1
    and groups_at[original.size].is_empty()
    and (every at in from..original.size { is_complete(groups_at[at], original, at, threshold) })
    and every at in from..original.size { is_priced(groups_at[at], at, groups_at) }
}

spec fn is_complete(groups: [Group], original: [Entry], from: Int, threshold: u64) -> Bool {
  opaque

  not groups.is_empty() and has_groups_before(original.size + 1, groups, original, from, threshold)
}

// Whether these are groups that begin at `from`, and include all that end before the limit.
spec fn has_groups_before(
  limit: Int,
  groups: [Group],
  original: [Entry],
  from: Int,
  threshold: u64,
) -> Bool {
  (every group in groups { is_group(group.entry, original, from, group.end, threshold) })
    and every end in from..limit {
      every entry: Entry {
        if is_group(entry, original, from, end, threshold) {
          any group in groups { group.end == end }
        }
      }
    }
}

// No entry costs as much as 13 bytes, so the costs can't overflow.
spec fn is_priced(groups: [Group], from: Int, groups_at: [List<Group>]) -> Bool {
  every group in groups {
    from < group.end < groups_at.size
      and groups_at[group.end].size <= 1 << 48
      and group.rest_cost == least_cost(groups_at[group.end], group.entry.bucket)
      and group.rest_cost <= 13 * byte_cost * (groups_at.size - group.end)
  }
}

// Once a bucket is slow, or has an earlier entry inside it, so does any wider one.
proof fn no_longer_group(original: [Entry], from: Int, too_far: Int, threshold: u64) {
  require 0 <= from and from + 1 < too_far <= original.size
  require is_slow(cover_of(original[from..too_far]), threshold)
    or (from > 0 and cover_of(original[from..too_far]).contains(original[from - 1].bucket))
  decreases original.size - too_far

  claim every end in too_far..=original.size {
    every entry: Entry { not is_group(entry, original, from, end, threshold) }
  }

  if too_far < original.size { no_longer_group(original, from, too_far + 1, threshold) }
}

// ## Any cuts make an honest histogram

pub proof fn no_merges_are_a_choice(original: Histogram, threshold: u64) {
  spec entries = original.entries

  claim is_by_fast_merges(entries, entries, threshold)

  entries_are_few(original)
  spec cuts = range_list(0, entries.size + 1)
  prove is_cut_at(cuts, entries, entries, threshold) and cuts.last() == entries.size
}

proof fn cutting_is_honest(cuts: [Int], entries: [Entry], original: Histogram, threshold: u64) {
  require is_cut_at(cuts, entries, original.entries, threshold)
  require 0 <= cuts[entries.size] <= original.entries.size
  decreases entries.size

  spec done = original.entries[..cuts[entries.size]]

  claim is_coarsening(entries, done) and is_in_order(entries)
  claim slow_entries(entries, threshold) == slow_entries(done, threshold)

  if entries.size >= 1 {
    spec last = entries.size - 1

    cutting_is_honest(cuts[..last + 1], entries[..last], original, threshold)
    group_is_honest(
      entries[..last],
      entries[last],
      original.entries,
      cuts[last],
      cuts[last + 1],
      threshold,
    )
    if last >= 1 {
      groups_are_in_order(
        entries[last - 1],
        entries[last],
        original,
        cuts[last - 1],
        cuts[last],
        cuts[last + 1],
        threshold,
      )
    }
  }
}

proof fn group_is_honest(
  earlier: [Entry],
  entry: Entry,
  original: [Entry],
  from: Int,
  end: Int,
  threshold: u64,
) {
  require is_group(entry, original, from, end, threshold)
  require is_coarsening(earlier, original[..from])
  require slow_entries(earlier, threshold) == slow_entries(original[..from], threshold)

  claim is_coarsening(earlier + [entry], original[..end])
  claim slow_entries(earlier + [entry], threshold) == slow_entries(original[..end], threshold)

  spec inside = original[from..end]
  prove original[..end] == original[..from] + inside
  cover_coarsens(entry.bucket, inside)
  prove is_coarsening([entry], inside)
  if end - from > 1 {
    prove every each in inside { not is_slow(each.bucket, threshold) } by {
      merging.inside_fast_is_fast(entry.bucket, each.bucket, threshold)
    }
  } else {
    prove inside == [entry]
  }

  prove slow_entries([entry], threshold) == slow_entries(inside, threshold)
}

proof fn cover_coarsens(cover: Bucket, inside: [Entry]) {
  require every entry in inside { cover.contains(entry.bucket) }

  claim every slot: Int {
    histogram.surely_up_to(inside, slot) >= if cover.last() <= slot { total_of(inside) } else { 0 }
  }

  claim every slot: Int {
    histogram.maybe_up_to(inside, slot) <= if cover.first <= slot { total_of(inside) } else { 0 }
  }

  if inside.size >= 1 { cover_coarsens(cover, inside[..inside.size - 1]) }
}

proof fn groups_are_in_order(
  a: Entry,
  b: Entry,
  original: Histogram,
  from: Int,
  cut: Int,
  end: Int,
  threshold: u64,
) {
  require is_group(a, original.entries, from, cut, threshold)
  require is_group(b, original.entries, cut, end, threshold)

  claim a.bucket.is_before(b.bucket)

  spec before = original.entries[cut - 1].bucket
  buckets.nested_or_apart(before, b.bucket)
}

// ## No cuts are cheaper

spec fn cost_of(entries: [Entry]) -> Int {
  last = entries.last() else return 0
  cost_of(entries[..entries.size - 1])
    + wire.entry_size(last, bucket_before(entries, entries.size - 1)) * byte_cost
    + 1
}

proof fn cheapest_is_shortest(
  chosen: Histogram,
  original: Histogram,
  groups_at: [List<Group>],
  threshold: u64,
) {
  require is_solved(groups_at, original.entries, 0, threshold)
  require every groups in groups_at { groups.size <= 1 << 48 }
  require cost_of(chosen.entries) == least_cost(groups_at[0], buckets.whole)

  claim is_shortest(chosen, original, threshold)

  prove every other: Histogram {
    every cuts: List<Int> {
      if is_cut_at(cuts, other.entries, original.entries, threshold)
          and cuts.last() == original.entries.size {
        histogram_bytes(chosen).size <= histogram_bytes(other).size
      }
    }
  } by {
    no_cuts_are_cheaper(
      cuts, other.entries, other.entries.size, original.entries, groups_at, threshold,
    )
    cheaper_is_no_longer(chosen, other)
  }
}

// However the first few groups are chosen, the best way to go on from them is no better.
proof fn no_cuts_are_cheaper(
  cuts: [Int],
  entries: [Entry],
  done: Int,
  original: [Entry],
  groups_at: [List<Group>],
  threshold: u64,
) {
  require is_cut_at(cuts, entries, original, threshold)
    and is_solved(groups_at, original, 0, threshold)
  require every groups in groups_at { groups.size <= 1 << 48 }
  require 0 <= done <= entries.size

  claim 0 <= cuts[done] <= original.size
    and cost_of(entries[..done]) + least_cost(groups_at[cuts[done]], bucket_before(entries, done))
      >= least_cost(groups_at[0], buckets.whole)

  if done > 0 {
    no_cuts_are_cheaper(cuts, entries, done - 1, original, groups_at, threshold)
    no_group_is_cheaper(
      entries[done - 1],
      bucket_before(entries, done - 1),
      original,
      cuts[done - 1],
      cuts[done],
      groups_at,
      threshold,
    )
  }
}

proof fn no_group_is_cheaper(
  entry: Entry,
  previous: Bucket,
  original: [Entry],
  from: Int,
  end: Int,
  groups_at: [List<Group>],
  threshold: u64,
) {
  require is_group(entry, original, from, end, threshold)
    and is_solved(groups_at, original, 0, threshold)
  require every groups in groups_at { groups.size <= 1 << 48 }

  claim least_cost(groups_at[from], previous)
    <= wire.entry_size(entry, previous) * byte_cost + 1 + least_cost(groups_at[end], entry.bucket)

  prove any group in groups_at[from] { group.end == end and group.entry == entry }
}

// The number of entries takes one byte or two, so it can't outweigh a byte saved on them.
proof fn cheaper_is_no_longer(a: Histogram, b: Histogram) {
  require cost_of(a.entries) <= cost_of(b.entries)

  claim histogram_bytes(a).size <= histogram_bytes(b).size

  entries_are_few(a)
  entries_are_few(b)

  // So the costs compare bytes first, and then numbers of entries.
  cost_counts_bytes(a.entries)
  cost_counts_bytes(b.entries)
}

proof fn cost_counts_bytes(entries: [Entry]) {
  require is_in_order(entries)

  claim cost_of(entries) == entries_bytes(entries, 0).size * byte_cost + entries.size

  if entries.last() is some(last) {
    spec earlier = entries[..entries.size - 1]
    cost_counts_bytes(earlier)
    wire.bytes_of_one_more(earlier, last, 0)
  }
}

// At most 11 buckets begin at each slot.
proof fn entries_are_few(of: Histogram) {
  claim of.entries.size < byte_cost

  prove every i in 0..of.entries.size {
    i <= of.entries[i].bucket.first * 11 + 10 - of.entries[i].bucket.level
  }
}
