// Encoding with a prefix whose histograms are favored.

import random
import ../latency {
  DelayRange, Labeled, NameIndex, Report, added_by_name, bad_names, counts_in_ms, counts_of,
  eu_and_us, expect_true_to, few_names, named_report, received, rows, slow, sum_of, totals,
  with_a_costly_merge, without_names,
}
import ../core/percentile { PerMillion }

fn favoring(report: Report, prefix: [u8], allowance: u64, threshold: u64 = slow) -> Report {
  Report.decode(report.encode_favoring(allowance, threshold, prefix))
}

fn three_equal_modes() -> Report {
  delays: List<u64> = [18, 19, 21, 24]
  named_report([("eu/casual", delays), ("eu/ranked", delays), ("us/casual", delays)])
}

// The samples at 18, 19, 21 and 24 ms, after all their merges.
const in_one_bucket: List<(u64, u64, Int)> = [(16_384, 24_575, 4)]

// ## The order of merges

test "the others give up their detail first, and evenly" {
  other = each(0, 2)
  expect favoring(three_equal_modes(), "eu/ranked", 62) == three_equal_modes()

  roomy = favoring(three_equal_modes(), "eu/ranked", 59)
  expect rows(roomy, 1) == rows(three_equal_modes(), 1)
  expect rows(roomy, other).first() == (16_384, 20_479, 2)

  tight = favoring(three_equal_modes(), "eu/ranked", 50)
  expect rows(tight, 1) == rows(three_equal_modes(), 1) and rows(tight, other) == in_one_bucket
  expect tight.percentile(1, 500_000) == DelayRange { low: 18_944, high: 19_455 }
  expect received(three_equal_modes(), 50, slow).percentile(1, 500_000)
    == DelayRange { low: 16_384, high: 20_479 }
}

test "a favored histogram is merged once the others have nothing left to give" {
  tight = favoring(three_equal_modes(), "eu/ranked", 49)
  expect rows(tight, each(0, 2)) == in_one_bucket
  expect rows(tight, 1) == [(16_384, 20_479, 2), (20_992, 21_503, 1), (23_552, 24_063, 1)]
  expect rows(favoring(three_equal_modes(), "eu/ranked", 44), each(0..3)) == in_one_bucket
  expect three_equal_modes().encode_favoring(43, slow, "eu/ranked") fails :allowance_too_small
}

test "another's wide merge comes before a favored narrow one" {
  expect eu_and_us().encode_favoring(26, slow, "eu").size == 25
  expect rows(favoring(eu_and_us(), "eu", 26), 0) == rows(eu_and_us(), 0)
  expect rows(favoring(eu_and_us(), "eu", 26), 1) == [(65_536, 98_303, 2)]
}

test "the others' slow buckets are merged before the favored slow ones" {
  report = named_report([("a", [200, 210, 250]), ("b", [200, 210, 250])])
  expect report.encode_favoring(20, slow, "a").size == 18
  expect report.encode_favoring(17, slow, "a").size == 17
  expect rows(favoring(report, "a", 20), 0) == rows(report, 0)
  expect rows(favoring(report, "a", 17), 0) == [(196_608, 212_991, 2), (249_856, 253_951, 1)]
  expect rows(favoring(report, "a", each(20, 17)), 1) == [(196_608, 262_143, 3)]
}

test "another's slow buckets wait for the favored fast ones" {
  report = named_report([("a", [18, 19, 21, 24]), ("b", [200, 210, 250])])
  kept = favoring(report, "a", 18)
  expect rows(kept, 0) == in_one_bucket and rows(kept, 1) == rows(report, 1)

  merged = favoring(report, "a", 17)
  expect rows(merged, 0) == in_one_bucket
  expect rows(merged, 1) == [(196_608, 212_991, 2), (249_856, 253_951, 1)]
}

test "another's costly merge is passed over if that keeps the favored histogram whole" {
  var report = Report.new()
  report.add_named("a", with_a_costly_merge(), 0)
  for name in ["b", "c"] { report.add_named(name, counts_of([0, 30]), 0) }

  tight = favoring(report, "c", 25, 120_000)
  expect rows(tight, 0).size == 4 and rows(tight, 1) == [(0, 31, 2)]
  expect rows(tight, 2) == rows(report, 2)
}

// ## What a prefix matches

test "a prefix favors every name that begins with it" {
  roomy = favoring(three_equal_modes(), "eu/", 56)
  expect rows(roomy, 0) == rows(three_equal_modes(), 0)
    and rows(roomy, 1) == rows(three_equal_modes(), 1)
  expect rows(roomy, 2) == in_one_bucket

  tight = favoring(three_equal_modes(), "eu/", 55)
  expect rows(tight, 0).first() == (16_384, 20_479, 2)
    and rows(tight, 1) == rows(three_equal_modes(), 1)
}

test "the longest name can be a prefix, which doesn't favor a name that it begins with" {
  (shorter, longer) = ("a".repeat(31), "a".repeat(32))
  report = named_report([(shorter, [18, 19, 21, 24]), (longer, [18, 19, 21, 24]), ("b", [])])
  expect report.encode(u64.max_value(), slow).size == 90
  expect report.encode_favoring(84, slow, longer).size == 84
  expect report.encode(84, slow).size == 83

  arrived = favoring(report, longer, 84)
  expect rows(arrived, 0) == in_one_bucket and rows(arrived, 1) == rows(report, 1)
  expect totals(arrived) == "{shorter}=4 {longer}=4 b=0"
}

test "a prefix that matches every name, or none, changes no byte" {
  (prefix, allowance) = (each("", "asia", "ranked"), u64(each(44..=62)))
  expect three_equal_modes().encode_favoring(allowance, slow, prefix)
    == three_equal_modes().encode(allowance, slow)
}

test "a prefix matches nothing in a report that has no names" {
  report = each(without_names(three_equal_modes()), Report.new())
  expect report.encode_favoring(20, slow, "eu") == report.encode(20, slow)
}

test "a bad prefix can't be favored, whatever the report" {
  report = each(three_equal_modes(), without_names(three_equal_modes()), Report.new())
  prefix = each(bad_names.filter(name => not name.is_empty()))
  expect report.encode_favoring(1000, slow, prefix) fails :bad_name
}

test "a collector that sends a sum on favors only by its own prefix" {
  sum = sum_of([favoring(three_equal_modes(), "eu/ranked", 50), three_equal_modes()])
  expect totals(sum) == "eu/casual=8 eu/ranked=8 us/casual=8"

  expect sum.encode(50, slow).size == 48
  expect rows(received(sum, 50, slow), 1) == [(16_384, 20_479, 4), (20_480, 24_575, 4)]

  expect sum.encode_favoring(50, slow, "eu/ranked").size == 50
  expect rows(favoring(sum, "eu/ranked", 50), 1) == rows(sum, 1)
  expect rows(favoring(sum, "eu/ranked", 50), each(0, 2)) == [(16_384, 24_575, 8)]
}

// ## What favoring leaves alone

test "a favored message is as long as its merges make it, and has every name and total" {
  (prefix, allowance, size) = each(
    ("eu/ranked", u64(62), 62),
    ("eu/ranked", 59, 58),
    ("eu/ranked", 50, 50),
    ("eu/ranked", 49, 48),
    ("eu/", 56, 56),
    ("eu/", 55, 54),
  )

  expect three_equal_modes().encode_favoring(allowance, slow, prefix).size == size
  expect totals(favoring(three_equal_modes(), prefix, allowance))
    == "eu/casual=4 eu/ranked=4 us/casual=4"
}

test "favoring changes no name, no total and no refusal" (
  parts: List<Labeled>,
  favorite: NameIndex,
  allowance: u8,
  threshold: u16,
  share: PerMillion,
) {
  report = added_by_name(parts)
  prefix = few_names[favorite]
  plain = report.encode(allowance, threshold) catch _ {
    expect report.encode_favoring(allowance, threshold, prefix) fails :allowance_too_small
    return
  }

  message = report.encode_favoring(allowance, threshold, prefix)
  arrived = Report.decode(message)
  expect message.size <= allowance and arrived.names == report.names
  for position, name in report.names {
    expect_true_to(arrived, position, parts.filter(it => few_names[it.name].bytes == name), share)
  }

  matches = report.names.count(name => name.starts_with(prefix))
  if matches == 0 or matches == report.size() or Report.decode(plain) == report {
    expect message == plain
  }
}

// ## Favoring never makes a histogram worse

// Merging a casual mode's two buckets of 40 adds a byte.
fn casual_counts() -> List<u64> {
  counts_in_ms(List.filled(40, u64(95)) + List.filled(40, u64(97)) + [99])
}

fn with_casual_modes(modes: Size) -> Report {
  var report = named_report([("eu/ranked", [33, 34, 45, 60])])
  for mode in 1..=modes { report.add_named("casual{mode}", casual_counts(), 0) }
  report
}

// `eu/ranked`, after just its narrowest merge.
const barely_merged: List<(u64, u64, Int)> = [
  (32_768, 34_815, 2),
  (44_032, 45_055, 1),
  (59_392, 60_415, 1),
]

test "a favored histogram doesn't lose its middle where no prefix would keep it" {
  report = with_casual_modes(7)
  message = report.encode_favoring(119, slow, "eu/ranked")
  expect message.size == 119 and message == report.encode(119, slow)
  expect Report.decode(message).histograms[..7] == report.histograms[..7]
  expect rows(Report.decode(message), 7) == barely_merged

  expect favoring(report, "eu/ranked", 120) == report
  prefix = each("eu/ranked", "")
  expect report.encode_favoring(118, slow, prefix).size == 113
  expect rows(favoring(report, prefix, 118), 7) == [(32_768, 65_535, 4)]
}

test "a favored histogram doesn't pay for another's merge that added a byte" {
  report = with_casual_modes(1)
  (allowance, high) = each((u64(35), u64(34_815)), (34, 49_151))
  expect report.encode_favoring(allowance, slow, "eu/ranked").size == allowance
  expect favoring(report, "eu/ranked", allowance).percentile(1, 500_000)
    == DelayRange { low: 32_768, high }
  expect rows(favoring(report, "eu/ranked", 35), 0) == rows(report, 0)
}

test "favoring makes none of several favored histograms worse" {
  var report = with_casual_modes(1)
  report.add_named("eu/solo", counts_in_ms([18, 19, 21, 24]), 0)

  arrived = favoring(report, "eu/", 53)
  expect report.encode_favoring(53, slow, "eu/").size == 53
  expect rows(arrived, 0) == rows(report, 0) and rows(arrived, 2) == rows(report, 2)
  expect rows(arrived, 1) == barely_merged
}

// Each name has a casual mode's samples, or scattered ones at several levels, or both.
fn awkward_report(edit rng: random.Rng) -> Report {
  var report = Report.new()
  for name in few_names {
    if rng.below(3) > 0 { report.add_named(name, casual_counts(), 0) }
    while rng.below(3) == 0 {
      delays = List.filled_by(rng.below(7), _ => u64(30 + rng.below(90)))
      level = max(rng.below(8) - 4, 0)
      report.add_named(name, counts_in_ms(delays, level), level)
    }
  }

  report
}

// The samples of a bucket arrive in the narrowest one that has all its delays.
fn width_on_arrival(sent: DelayRange, arrived: Report, position: Int) -> u64 {
  around = rows(arrived, position).filter(row => row.0 <= sent.low and sent.high <= row.1)
  around.map(row => row.1 - row.0).min() else panic("no bucket has the samples")
}

test "no favored sample arrives in a wider bucket than with no prefix" (
  seed: u64,
  favorite: NameIndex,
) {
  var rng = random.new(seed)
  report = awkward_report(edit rng)
  prefix = few_names[favorite]
  for allowance in 0..=u64(report.encode(u64.max_value(), slow).size) {
    plain = received(report, allowance, slow) catch :allowance_too_small { continue }
    arrived = favoring(report, prefix, allowance)
    for i, name in report.names {
      if not name.starts_with(prefix) { continue }
      for bucket in report.buckets(i) {
        width = width_on_arrival(bucket.delays, arrived, i)
        expect width <= width_on_arrival(bucket.delays, plain, i)
      }
    }
  }
}
