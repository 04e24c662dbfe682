// Packs latency histograms into a fixed number of bytes, and reads back bounds on their
// percentiles. Every delay is in microseconds.
//
// This file has the exports, each with its claims. The terms that those use for names are defined
// in core/report_spec.stet.

// A panic would abort the C++ program that made the call. For the same reason the exports take
// plain numbers, and fail if one is out of range.
must not panic

part core/report_by_name, core/report_lemmas, core/report_spec

import ./core/buckets { Level }
import ./core/fitting
import ./core/histogram { Entry, Histogram, has_same_counts, is_sum_of, total_of }
import ./core/names { Name, is_name }
import ./core/percentile { PerMillion }
import ./core/problem { Problem }
import ./core/wire

// The delays from `low` to `high`, including both.
pub data DelayRange { low: u64, high: u64 }

// This many samples had delays somewhere in this range.
pub data BucketCount { delays: DelayRange, count: Int }

// The histograms of one message, which are known by their positions. Either none has a name or all
// do, and then they're in the byte order of their names.
pub type Report { pub readonly names: List<Name>, pub readonly histograms: List<Histogram> }
  claim names.are_for(@names, @histograms.size)

// A report with no histograms is neither named nor unnamed, and can become either.
pub fn Report.is_named(self) -> Bool { not @names.is_empty() }
pub fn Report.is_unnamed(self) -> Bool { @names.is_empty() and not @histograms.is_empty() }

// ## Counting

// How many buckets a histogram has at level 0, which is the finest.
export const slot_count = buckets.slot_count

// Returns which bucket of level 0 counts a delay. Its bucket at level n is `slot_of(delay) >> n`.
export fn slot_of(delay: u64) -> Int { buckets.slot_of(delay) }

// Returns a report with no histograms.
export fn Report.new() -> Report { Report { names: [], histograms: [] } }

// Appends an unnamed histogram, given the counts of one level's buckets, fastest first. Level n has
// `slot_count >> n` buckets, and any that are left off the end are empty.
export fn Report.add(edit self, counts: [u64], level: Int) fails Problem {
  claim terminates
  claim succeeds
    == (not (old self).is_named()
      and 0 <= level <= 10
      and counts.size <= 1024 >> level
      and counts.sum() < 1 << 63)

  claim if fails { self == old self }

  if @is_named() { fail :other_kind }
  @histograms.push(histogram.from_counts(counts, Level.of(level) else fail :no_such_level))
}

// Adds counts, as `add` takes them, to the histogram of this name, which is made if it's new. A
// name is 1 to 32 bytes, each a printable ASCII character other than a space.
export fn Report.add_named(edit self, name: [u8], counts: [u64], level: Int) fails Problem {
  claim terminates
  claim succeeds
    == (not (old self).is_unnamed()
      and 1 <= name.size <= 32
      and (every byte in name { 0x21 <= byte <= 0x7e })
      and 0 <= level <= 10
      and counts.size <= 1024 >> level
      and total_of((old self).under(name)) + counts.sum() < 1 << 63)

  claim if fails { self == old self }
  claim if succeeds {
    @has_gained(old self, name, histogram.from_counts(counts, level).entries)
  }

  if @is_unnamed() { fail :other_kind }
  added = histogram.from_counts(counts, Level.of(level) else fail :no_such_level)
  @add_under(names.checked(name), added)
}

// ## Reading

// `position_of` has to stay above `total`. The C types of their results are named in this order, so
// the two would swap names.

// Returns how many histograms there are.
export fn Report.size(self) -> Size { @histograms.size }

// Returns the name of the histogram at a position.
export fn Report.name_at(self, position: Int) -> List<u8> fails Problem {
  claim succeeds == (0 <= position < @names.size)
  claim if succeeds { result == @names[position] }

  @names.get(position) else fail :no_such_histogram
}

// Returns the position of the histogram with this name, for the calls that take a position. It
// holds until an earlier name is added.
export fn Report.position_of(self, name: [u8]) -> Size fails Problem {
  claim terminates
  claim succeeds == any each in @names { each == name }
  claim if succeeds { result < @names.size and @names[result] == name }

  if not is_name(name) { fail :bad_name }
  names.find(@names, name) else fail :no_such_histogram
}

// Returns how many samples a histogram has.
export fn Report.total(self, position: Int) -> Int fails Problem { @histogram_at(position).total }

// Returns a range that has a percentile of a histogram's original samples. The percentile is in
// parts per million, so the median is 500,000, and 99.9% is 999,000.
export fn Report.percentile(self, position: Int, per_million: Int) -> DelayRange fails Problem {
  claim terminates
  claim succeeds
    == (0 <= position < @histograms.size
      and 0 <= per_million <= 1_000_000
      and @histograms[position].total > 0)

  chosen = @histogram_at(position)
  share = PerMillion.of(per_million) else fail :no_such_percentile
  if chosen.total == 0 { fail :no_samples }
  (first, last) = percentile.slots_of_rank(chosen, percentile.rank_of(share, chosen.total))
  delays_of(first, last)
}

// Returns a histogram's buckets that have samples, ordered by their low ends. After combining, one
// may be inside another, but each sample is counted in just one.
export fn Report.buckets(self, position: Int) -> List<BucketCount> fails Problem {
  claim terminates
  claim succeeds == (0 <= position < @histograms.size)

  @histogram_at(position).entries.map(entry => BucketCount {
    delays: delays_of(entry.bucket.first, entry.bucket.last()),
    count: entry.count,
  })
}

fn Report.histogram_at(self, position: Int) -> read Histogram fails Problem {
  @histograms.get(position) else fail :no_such_histogram
}

fn delays_of(first: buckets.Slot, last: buckets.Slot) -> DelayRange {
  DelayRange { low: buckets.lowest_delay(first), high: buckets.highest_delay(last) }
}

// ## Sending

// Returns a message of at most `allowance` bytes, merging buckets if that's needed. Those that can
// hold a delay above `slow_threshold` are merged last. Each name takes its length and one more
// byte. Besides those, 8 bytes, and 13 for each histogram, are always enough.
export fn Report.encode(self, allowance: u64, slow_threshold: u64) -> List<u8> fails Problem {
  spec names_size = @names.sum(name => 1 + name.size)

  claim terminates
  claim if succeeds { result.size <= allowance }
  claim succeeds == (allowance >= names_size + wire.size_with_one_bucket_each(@histograms))
  claim if allowance >= names_size + 8 + 13 * @histograms.size { succeeds }

  @encode_favoring(allowance, slow_threshold, [])
}

// Like `encode`, but favors the histograms whose names begin with the prefix. Their fast buckets
// are merged after the others' fast ones, and their slow buckets last of all. If that would put any
// of their samples in a wider bucket than `encode` does, the message is `encode`'s. A prefix is
// empty or a good name, and one that matches every name, or none, changes nothing.
export fn Report.encode_favoring(
  self,
  allowance: u64,
  slow_threshold: u64,
  prefix: [u8],
) -> List<u8> fails Problem {
  spec names_size = @names.sum(name => 1 + name.size)

  claim terminates
  claim if succeeds { result.size <= allowance }
  claim succeeds
    == ((prefix.is_empty() or is_name(prefix))
      and allowance >= names_size + wire.size_with_one_bucket_each(@histograms))

  if not names.is_prefix(prefix) { fail :bad_name }
  room = allowance.checked_sub(u64(wire.names_size(@names))) else fail :allowance_too_small
  favored = names.favored_by(@names, prefix)
  sent = fitting.fit_without_backfiring(@histograms, favored, room, slow_threshold)
    else fail :allowance_too_small
  wire.write(sent, @names)
}

// Reads a message, and refuses any bytes that `encode` couldn't have returned.
export fn Report.decode(message: [u8]) -> Report fails Problem {
  claim terminates

  (histograms, found_names) = wire.read(message)
  Report { names: found_names, histograms }
}

// ## Combining, naming and pooling

// Adds the samples of each of another report's histograms to the one with the same name here, and
// keeps every name that either has. Unnamed ones are matched by position. A report with no
// histograms combines with any other, so a running total can start as a new report. From C, passing
// the same report as both aborts the process.
export fn Report.combine(edit self, other: Report) fails Problem {
  spec before = old @histograms
  spec added = other.histograms
  spec are_unnamed = (old self).is_unnamed() and other.is_unnamed()

  claim terminates
  claim if fails or added.is_empty() { self == old self }
  claim if before.is_empty() { succeeds and self == other }
  claim if (old self).is_named() and other.is_unnamed() { fails }
  claim if (old self).is_unnamed() and other.is_named() { fails }
  claim if are_unnamed {
    succeeds
      == (before.size == added.size
        and every i in 0..before.size { before[i].total + added[i].total <= Int.max_value() })
  }

  claim if succeeds and are_unnamed {
    @is_unnamed() and @histograms.size == before.size and every i in 0..before.size {
      is_sum_of(@histograms[i].entries, before[i].entries, added[i].entries)
    }
  }

  claim if not (old self).is_unnamed() and not other.is_unnamed() {
    succeeds == (old self).has_room_for(other) and if succeeds { @is_union_of(old self, other) }
  }

  if other.histograms.is_empty() { return }
  if @histograms.is_empty() {
    self = other
    return
  }

  if @is_named() != other.is_named() { fail :other_kind }
  if @is_named() { return @combine_by_name(other) }
  if other.histograms.size != @histograms.size { fail :different_sizes }

  var sums = List<Histogram>()
  for i, own in @histograms { sums.push(histogram.combined(own, other.histograms[i])) }

  @histograms = sums
}

// Names an unnamed report's histograms, given one name for each position. Positions that get the
// same name have their samples added.
export fn Report.assign_names(edit self, given: [[u8]]) fails Problem {
  spec before = old @histograms

  claim terminates
  claim succeeds
    == (not (old self).is_named() and given.size == before.size and every name in given {
      is_name(name) and total_of(given_to(name, given, before)) <= Int.max_value()
    })

  claim if succeeds { @is_naming_of(before, given) } else { self == old self }

  if @is_named() { fail :other_kind }
  if given.size != @histograms.size { fail :different_sizes }

  // A bad name is refused in its turn, since an earlier position's total may be too large.
  var named = Report.new()
  named.make_room_for(given.filter_map(name => Name.of(copy name)))
  for i, name in given {
    invariant not named.is_unnamed() and every each: Name {
      named.has(each) == (any other in given { other == each })
        and has_same_counts(named.under(each), given_to(each, given[..i], before[..i]))
    }

    invariant every each in given[..i] { is_name(each) }

    proof a_part_is_given_less(name, given, before, i + 1)
    named.add_under(names.checked(name), @histograms[i])
  }

  self = named
}

// Returns a report with one unnamed histogram, which has the samples of every histogram whose name
// begins with the prefix. An empty prefix takes every name, and any other has to be a good name.
export fn Report.pool(self, prefix: [u8]) -> Report fails Problem {
  spec pooled = @pooled(prefix, @names.size)

  claim terminates
  claim succeeds
    == ((any name in @names { name.starts_with(prefix) }) and total_of(pooled) <= Int.max_value())

  claim if succeeds {
    result.is_unnamed()
      and result.histograms.size == 1
      and has_same_counts(result.histograms[0].entries, pooled)
  }

  if not names.is_prefix(prefix) { fail :bad_name }
  if not @names.any(name => name.starts_with(prefix)) { fail :no_such_histogram }

  var sum = histogram.empty()
  for i, name in @names {
    invariant has_same_counts(sum.entries, @pooled(prefix, i))

    proof a_part_pools_less(self, prefix, i + 1, @names.size)
    if name.starts_with(prefix) { sum = histogram.combined(sum, @histograms[i]) }
  }

  Report { names: [], histograms: [sum] }
}

// ## Problems

// Returns a sentence about a problem, given its code, for a log. It's a constant, so there's
// nothing to free.
export fn explain(code: u8) -> Str {
  problem = Problem.all.get(code) else return "that isn't a problem that this library knows"
  problem.message
}
