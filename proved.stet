// The library's rules, stated of its exports and of the samples that the caller measured.
//
// The library never sees the samples, so `describes` says what it means for a histogram to be true
// to them. Adding counts, sending and combining each give a histogram that is, and any histogram
// that is gives honest percentiles. So the rules hold after any sequence of those calls.

import ./latency { Report }
import ./core/buckets { Bucket, Level }
import ./core/fitting
import ./core/histogram { Entry, Histogram, count_in, maybe_up_to, surely_up_to, total_of }
import ./core/merging { has_no_fast_merge, slow_entries }
import ./core/names { Name, is_prefix }
import ./core/percentile
import ./core/wire

// The entries have as many samples as there were, and are never wrong about how many were as fast
// as a given slot.
spec fn describes(entries: [Entry], samples: [u64]) -> Bool {
  total_of(entries) == samples.size and every slot: Int {
    surely_up_to(entries, slot) <= samples_up_to(samples, slot) <= maybe_up_to(entries, slot)
  }
}

spec fn samples_up_to(samples: [u64], slot: Int) -> Int {
  samples.count(delay => buckets.slot_of(delay) <= slot)
}

// ## Adding counts

// The counts are what a caller gets from `counts[slot_of(delay) >> level] += 1`.
spec fn is_tally(counts: [u64], level: Level, samples: [u64]) -> Bool {
  (every delay in samples { index_of(delay, level) < counts.size }) and every i in 0..counts.size {
    counts[i] == samples.count(delay => index_of(delay, level) == i)
  }
}

spec fn index_of(delay: u64, level: Level) -> Int { latency.slot_of(delay) >> level }

pub fn adding_describes_the_samples(
  take report: Report,
  counts: [u64],
  level: Level,
  samples: [u64],
) -> ProofOnly<Bool> {
  proved require is_tally(counts, level, samples) and counts.size <= buckets.slot_count >> level
  proved require not report.is_named()

  claim succeeds and result

  proof a_tally_is_true_to_its_samples(counts, level, samples)
  spec before = report.histograms
  report.add(counts, level)
  proof_only(
    report.histograms.size == before.size + 1
      and report.histograms[..before.size] == before
      and describes(report.histograms[before.size].entries, samples)
  )
}

// The name that's asked about gains the samples if it's the one that was given, and otherwise has
// just what it had.
pub fn adding_counts_under_that_name_alone(
  take report: Report,
  given: [u8],
  counts: [u64],
  level: Level,
  samples: [u64],
  asked: Name,
  earlier: [u64],
) -> ProofOnly<Bool> {
  proved require is_tally(counts, level, samples) and describes(report.under(asked), earlier)

  claim if succeeds { result }

  proof a_tally_is_true_to_its_samples(counts, level, samples)
  report.add_named(given, counts, level)
  proof_only(
    describes(report.under(asked), if asked == given { earlier + samples } else { earlier })
  )
}

proof fn a_tally_is_true_to_its_samples(counts: [u64], level: Level, samples: [u64]) {
  require is_tally(counts, level, samples)

  claim counts.sum() == samples.size
  claim every slot: Int {
    histogram.counted_up_to(counts, level, slot, (1 << level) - 1) <= samples_up_to(samples, slot)
      and samples_up_to(samples, slot) <= histogram.counted_up_to(counts, level, slot, 0)
  } by {
    tally_bounds(counts, level, samples, counts.size, slot)
  }

  tally_adds_up(counts, level, samples, counts.size)
}

proof fn tally_adds_up(counts: [u64], level: Level, samples: [u64], size: Int) {
  require is_tally(counts, level, samples) and 0 <= size <= counts.size

  claim counts[..size].sum() == samples.count(delay => index_of(delay, level) < size)

  if size > 0 { tally_adds_up(counts, level, samples, size - 1) }
}

proof fn tally_bounds(counts: [u64], level: Level, samples: [u64], size: Int, slot: Int) {
  require is_tally(counts, level, samples) and 0 <= size <= counts.size

  spec seen =
    samples.count(delay => index_of(delay, level) < size and buckets.slot_of(delay) <= slot)

  claim histogram.counted_up_to(counts[..size], level, slot, (1 << level) - 1) <= seen
  claim seen <= histogram.counted_up_to(counts[..size], level, slot, 0)

  if size > 0 { tally_bounds(counts, level, samples, size - 1, slot) }
}

// ## Sending

// Each name costs its length and one more byte.
spec fn cost_of_names(report: Report) -> Int { report.names.sum(name => 1 + name.size) }

// What the names leave of an allowance.
spec fn room_after_names(report: Report, allowance: u64) -> u64 {
  require allowance >= cost_of_names(report)

  allowance - u64(cost_of_names(report))
}

// So the rules below, which are of any prefix, hold for `encode` too.
pub proof fn no_prefix_is_the_empty_one(report: Report, allowance: u64, threshold: u64) {
  claim if report.encode(allowance, threshold) returns message {
    report.encode_favoring(allowance, threshold, []) == message
  }
}

// What's encoded can be decoded, and is still true to the samples.
pub proof fn sending_keeps_the_samples(
  report: Report,
  allowance: u64,
  threshold: u64,
  prefix: [u8],
  position: Size,
  samples: [u64],
) {
  require position < report.histograms.size
    and describes(report.histograms[position].entries, samples)

  claim if report.encode_favoring(allowance, threshold, prefix) returns message {
    Report.decode(message).histograms.size == report.histograms.size
      and Report.decode(message).names == report.names
      and describes(Report.decode(message).histograms[position].entries, samples)
  }
}

pub proof fn sending_keeps_each_names_samples(
  report: Report,
  allowance: u64,
  threshold: u64,
  prefix: [u8],
  name: Name,
  samples: [u64],
) {
  require describes(report.under(name), samples)

  claim if report.encode_favoring(allowance, threshold, prefix) returns message {
    describes(Report.decode(message).under(name), samples)
  }
}

// Names cost their bytes and nothing else. A report sends what its histograms would send unnamed,
// with that much less allowance.
pub proof fn names_change_no_bucket(
  named: Report,
  unnamed: Report,
  room: u64,
  allowance: u64,
  threshold: u64,
) {
  require unnamed.histograms == named.histograms and not unnamed.is_named()
  require allowance == room + cost_of_names(named)

  claim if unnamed.encode(room, threshold) returns plain {
    named.encode(allowance, threshold).size == plain.size + cost_of_names(named)
      and Report.decode(named.encode(allowance, threshold)).histograms
        == Report.decode(plain).histograms
  }

  claim if named.encode(allowance, threshold) returns message {
    unnamed.encode(room, threshold).size == message.size - cost_of_names(named)
  }
}

// Adding, naming and combining each claim to add up the counts of each name's buckets. So their
// order can't change a count, and a message depends on nothing else.
pub proof fn the_same_counts_give_the_same_message(
  a: Report,
  b: Report,
  allowance: u64,
  threshold: u64,
  prefix: [u8],
) {
  require a.is_named() and b.is_named()
  require every name: Name {
    a.has(name) == b.has(name) and every bucket: Bucket {
      count_in(a.under(name), bucket) == count_in(b.under(name), bucket)
    }
  }

  claim a == b
  claim if a.encode_favoring(allowance, threshold, prefix) returns message {
    b.encode_favoring(allowance, threshold, prefix) == message
  }

  names.same_names_same_order(a.names, b.names)
  prove every i in 0..a.names.size { a.histograms[i] == b.histograms[i] } by {
    histogram.same_counts_same_entries(a.histograms[i].entries, b.histograms[i].entries)
  }
}

// A receiver from before there were names refuses any first byte but 1 as an unknown version.
pub proof fn only_a_named_message_has_a_new_version(
  report: Report,
  allowance: u64,
  threshold: u64,
  prefix: [u8],
) {
  claim if report.encode_favoring(allowance, threshold, prefix) returns message {
    (message[0] != 1) == report.is_named()
  }
}

// Either every slow bucket arrives as it was, or no histogram has a fast merge left.
pub proof fn slow_buckets_are_merged_last(
  report: Report,
  allowance: u64,
  threshold: u64,
  prefix: [u8],
) {
  claim if report.encode_favoring(allowance, threshold, prefix) returns message {
    fitting.keeps_slow_buckets(Report.decode(message).histograms, report.histograms, threshold)
      or every each in Report.decode(message).histograms {
        has_no_fast_merge(each.entries, threshold)
      }
  }
}

// If any choice of fast merges would fit, in any order, every slow bucket arrives as it was.
pub proof fn the_tail_is_kept_if_it_can_be(
  report: Report,
  allowance: u64,
  threshold: u64,
  prefix: [u8],
) {
  require is_prefix(prefix)
  require allowance >= cost_of_names(report)
  require fitting.fast_merges_are_enough(
    report.histograms,
    room_after_names(report, allowance),
    threshold,
  )

  claim fitting.keeps_slow_buckets(
    Report.decode(report.encode_favoring(allowance, threshold, prefix)).histograms,
    report.histograms,
    threshold,
  )
}

// Merges are made in their order, up to the first that makes the message fit. The one exception is
// a choice of fast merges that fits where making them in order never does. If favoring would
// backfire, the order is the one for no prefix.
pub proof fn merging_stops_where_it_fits(
  report: Report,
  allowance: u64,
  threshold: u64,
  prefix: [u8],
) {
  spec originals = report.histograms

  claim if report.encode_favoring(allowance, threshold, prefix) returns message {
    received = Report.decode(message).histograms
    room = room_after_names(report, allowance)
    asked = names.favored_by(report.names, prefix)
    favored = if fitting.backfires(originals, asked, room, threshold) { [] } else { asked }
    received == originals
      or fitting.is_first_fit(received, originals, favored, room, threshold)
      or fitting.passes_merges_over(received, originals, favored, room, threshold)
  }
}

pub proof fn no_bucket_is_needlessly_wide(
  report: Report,
  allowance: u64,
  threshold: u64,
  prefix: [u8],
) {
  claim if report.encode_favoring(allowance, threshold, prefix) returns message {
    fitting.is_snug(Report.decode(message).histograms, report.histograms)
  }
}

pub proof fn what_fits_loses_nothing(report: Report, allowance: u64, threshold: u64, prefix: [u8]) {
  require is_prefix(prefix)
  require wire.unnamed_bytes(report.histograms).size + cost_of_names(report) <= allowance

  claim Report.decode(report.encode_favoring(allowance, threshold, prefix)) == report
}

// No bytes are accepted but those that `encode` writes for the report that they're read as.
pub proof fn only_what_is_encoded_is_decoded(message: [u8], threshold: u64) {
  claim if Report.decode(message) returns report {
    report.encode(u64(message.size), threshold) == message
  }
}

// ## Favoring

pub proof fn favoring_changes_no_refusal(
  report: Report,
  allowance: u64,
  threshold: u64,
  prefix: [u8],
) {
  require is_prefix(prefix)

  claim if report.encode(allowance, threshold) returns _ {
    report.encode_favoring(allowance, threshold, prefix).size <= allowance
  }

  claim if report.encode_favoring(allowance, threshold, prefix) returns _ {
    report.encode(allowance, threshold).size <= allowance
  }
}

pub proof fn favoring_all_or_none_changes_no_byte(
  report: Report,
  allowance: u64,
  threshold: u64,
  prefix: [u8],
) {
  require (every name in report.names { name.starts_with(prefix) })
    or (every name in report.names { not name.starts_with(prefix) })

  claim if report.encode_favoring(allowance, threshold, prefix) returns message {
    report.encode(allowance, threshold) == message
  }
}

// A favored histogram arrives whole, or else with no sample in a wider bucket than with no prefix.
pub proof fn favoring_never_backfires(
  report: Report,
  allowance: u64,
  threshold: u64,
  prefix: [u8],
  favorite: Size,
) {
  require favorite < report.names.size and report.names[favorite].starts_with(prefix)

  claim if report.encode_favoring(allowance, threshold, prefix) returns message {
    received = Report.decode(message).histograms[favorite]
    plain = Report.decode(report.encode(allowance, threshold)).histograms[favorite]
    received == report.histograms[favorite]
      or histogram.is_no_wider(received.entries, plain.entries)
  }

  // Where the message is the one with no prefix, a histogram is compared with itself.
  prove every each: Histogram { histogram.is_no_wider(each.entries, each.entries) }
}

// Whether each name begins with the prefix.
spec fn matching(report: Report, prefix: [u8]) -> List<Bool> {
  report.names.map(name => name.starts_with(prefix))
}

// If any choice of fast merges in the others would fit, the favored histograms arrive whole.
pub proof fn the_favored_are_kept_if_they_can_be(
  report: Report,
  allowance: u64,
  threshold: u64,
  prefix: [u8],
) {
  require is_prefix(prefix) and allowance >= cost_of_names(report)
  require fitting.others_fast_merges_are_enough(
    report.histograms,
    matching(report, prefix),
    room_after_names(report, allowance),
    threshold,
  )

  claim fitting.keeps_favored(
    Report.decode(report.encode_favoring(allowance, threshold, prefix)).histograms,
    report.histograms,
    matching(report, prefix),
  )
}

// A favored histogram is merged only once another has no fast merge left, unless merges were passed
// over to save the slow buckets. Its own slow buckets wait until the other has no merge at all.
// Only where that order would backfire is the message the one with no prefix instead.
pub proof fn the_others_give_way_first(
  report: Report,
  allowance: u64,
  threshold: u64,
  prefix: [u8],
  favorite: Size,
  other: Size,
) {
  require favorite < report.names.size and report.names[favorite].starts_with(prefix)
  require other < report.names.size and not report.names[other].starts_with(prefix)

  spec originals = report.histograms
  spec favored = matching(report, prefix)

  claim if report.encode_favoring(allowance, threshold, prefix) returns message {
    received = Report.decode(message).histograms
    room = room_after_names(report, allowance)
    received[favorite] == originals[favorite]
      or has_no_fast_merge(received[other].entries, threshold)
      or fitting.passes_merges_over(received, originals, favored, room, threshold)
      or fitting.backfires(originals, favored, room, threshold)
  }

  claim if report.encode_favoring(allowance, threshold, prefix) returns message {
    received = Report.decode(message).histograms
    room = room_after_names(report, allowance)
    slow_entries(received[favorite].entries, threshold)
        == slow_entries(originals[favorite].entries, threshold)
      or received[other].entries.size <= 1
      or fitting.backfires(originals, favored, room, threshold)
  }

  claim if report.encode_favoring(allowance, threshold, prefix) returns message {
    room = room_after_names(report, allowance)
    if fitting.backfires(originals, favored, room, threshold) {
      message == report.encode(allowance, threshold)
    }
  }
}

// ## Combining

pub fn combining_keeps_the_samples(
  take report: Report,
  other: Report,
  position: Size,
  own_samples: [u64],
  other_samples: [u64],
) -> ProofOnly<Bool> {
  proved require not report.is_named() and not other.is_named()
  proved require position < report.histograms.size and position < other.histograms.size
  proved require describes(report.histograms[position].entries, own_samples)
  proved require describes(other.histograms[position].entries, other_samples)

  claim if succeeds { result }

  report.combine(other)
  proof_only(describes(report.histograms[position].entries, own_samples + other_samples))
}

pub fn combining_keeps_each_names_samples(
  take report: Report,
  other: Report,
  name: Name,
  own_samples: [u64],
  other_samples: [u64],
) -> ProofOnly<Bool> {
  proved require describes(report.under(name), own_samples)
  proved require describes(other.under(name), other_samples)

  claim if succeeds { result }

  report.combine(other)
  proof_only(describes(report.under(name), own_samples + other_samples))
}

// ## Naming and pooling

// There's a list of samples for each position.
spec fn describe_each(histograms: [Histogram], samples: [List<u64>]) -> Bool {
  samples.size == histograms.size
    and every i in 0..samples.size { describes(histograms[i].entries, samples[i]) }
}

// The samples of the positions that are given this name.
spec fn samples_named(name: [u8], given: [[u8]], samples: [List<u64>]) -> [u64] {
  if given.is_empty() or samples.size != given.size { return [] }
  last = given.size - 1
  samples_named(name, given[..last], samples[..last])
    + if given[last] == name { samples[last] } else { [] }
}

pub fn naming_keeps_each_positions_samples(
  take report: Report,
  given: [[u8]],
  samples: [List<u64>],
  name: Name,
) -> ProofOnly<Bool> {
  proved require describe_each(report.histograms, samples) and given.size == samples.size

  claim if succeeds { result }

  proof what_is_given_is_described(name, given, report.histograms, samples)
  report.assign_names(given)
  proof_only(describes(report.under(name), samples_named(name, given, samples)))
}

proof fn what_is_given_is_described(
  name: [u8],
  given: [[u8]],
  histograms: [Histogram],
  samples: [List<u64>],
) {
  require describe_each(histograms, samples) and given.size == samples.size

  claim describes(latency.given_to(name, given, histograms), samples_named(name, given, samples))

  if given.size >= 1 {
    spec last = given.size - 1
    what_is_given_is_described(name, given[..last], histograms[..last], samples[..last])
  }
}

// The samples of the positions before `end` whose names begin with the prefix.
spec fn samples_pooled(prefix: [u8], report: Report, samples: [List<u64>], end: Int) -> [u64] {
  if not 1 <= end <= min(report.names.size, samples.size) { return [] }
  samples_pooled(prefix, report, samples, end - 1)
    + if report.names[end - 1].starts_with(prefix) { samples[end - 1] } else { [] }
}

pub proof fn a_pool_has_its_names_samples(report: Report, prefix: [u8], samples: [List<u64>]) {
  require describe_each(report.histograms, samples)

  claim if report.pool(prefix) returns pool {
    describes(pool.histograms[0].entries, samples_pooled(prefix, report, samples, samples.size))
  }

  what_is_pooled_is_described(report, prefix, samples, report.names.size)
}

proof fn what_is_pooled_is_described(report: Report, prefix: [u8], samples: [List<u64>], end: Int) {
  require describe_each(report.histograms, samples) and 0 <= end <= report.names.size

  claim describes(report.pooled(prefix, end), samples_pooled(prefix, report, samples, end))

  if end >= 1 {
    what_is_pooled_is_described(report, prefix, samples, end - 1)
  }
}

// ## Reading

// So the rules below, which are of a position, hold for a name too.
pub proof fn a_name_leads_to_its_own_histogram(report: Report, name: [u8]) {
  claim if report.position_of(name) returns position {
    report.histograms[position].entries == report.under(name) and report.name_at(position) == name
  }
}

pub proof fn the_total_is_exact(report: Report, position: Size, samples: [u64]) {
  require position < report.histograms.size
    and describes(report.histograms[position].entries, samples)

  claim report.total(position) == samples.size
}

pub proof fn the_listed_buckets_are_the_entries(report: Report, position: Size) {
  require position < report.histograms.size

  spec entries = report.histograms[position].entries

  claim report.buckets(position).size == entries.size
  claim every i, listed in report.buckets(position) {
    listed.count == entries[i].count
      and listed.delays.low == buckets.lowest_delay(entries[i].bucket.first)
      and listed.delays.high == buckets.highest_delay(entries[i].bucket.last())
  }
}

// The delay is the first of the samples, in order, by which that share of them has been seen.
spec fn is_percentile(delay: u64, per_million: Int, samples: [u64]) -> Bool {
  faster = samples.count(sample => sample < delay)
  seen = samples.count(sample => sample <= delay)
  faster < seen
    and seen * 1_000_000 >= samples.size * per_million
    and (faster == 0 or faster * 1_000_000 < samples.size * per_million)
}

pub proof fn the_true_percentile_is_in_range(
  report: Report,
  position: Size,
  per_million: Int,
  samples: [u64],
  truth: u64,
) {
  require position < report.histograms.size
    and describes(report.histograms[position].entries, samples)
  require 0 <= per_million <= 1_000_000 and is_percentile(truth, per_million, samples)

  claim report.percentile(position, per_million).low
    <= truth
    <= report.percentile(position, per_million).high

  spec chosen = report.histograms[position]
  spec slots = percentile.slots_of_rank(chosen, percentile.rank_of(per_million, chosen.total))
  prove every delay in samples {
    if delay < buckets.lowest_delay(slots.0) { buckets.slot_of(delay) < slots.0 }
  } by {
    buckets.slots_are_in_order(slots.0, buckets.slot_of(delay))
  }

  prove every delay in samples {
    if buckets.slot_of(delay) <= slots.1 { delay <= buckets.highest_delay(slots.1) }
  } by {
    buckets.slots_are_in_order(buckets.slot_of(delay), slots.1)
  }

  prove if truth < buckets.lowest_delay(slots.0) {
    samples.count(sample => sample <= truth) <= samples_up_to(samples, slots.0 - 1)
  }

  prove if truth > buckets.highest_delay(slots.1) {
    samples_up_to(samples, slots.1) <= samples.count(sample => sample < truth)
  }
}

// A range of every delay would be honest too. But for all that the buckets say, the sample of that
// rank could be in the range's first slot, or in its last.
pub proof fn no_narrower_range_is_honest(
  report: Report,
  position: Size,
  share: percentile.PerMillion,
) {
  require position < report.histograms.size and report.histograms[position].total >= 1

  spec chosen = report.histograms[position]
  spec rank = percentile.rank_of(share, chosen.total)

  claim maybe_up_to(chosen.entries, buckets.slot_of(report.percentile(position, share).low)) >= rank
  claim surely_up_to(chosen.entries, buckets.slot_of(report.percentile(position, share).high) - 1)
    < rank

  spec slots = percentile.slots_of_rank(chosen, rank)
  buckets.a_slot_has_its_ends(slots.0)
  buckets.a_slot_has_its_ends(slots.1)
}
