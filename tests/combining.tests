// Adding one report's samples to another's.

import random
import ../latency {
  DelayRange, Report, asia_us_and_empty_za, counts_of, eu_and_us, exactly, half, max_total,
  received, report_of, rows, slow, sum_of, totals, true_percentile, with_totals,
}
import ../core/buckets { Level }
import ../core/percentile { PerMillion }

// ## By position

test "a coarse histogram doesn't blur a fine one that it's combined with" {
  sum = sum_of([report_of(counts_of([3, 3, 30])), report_of([1], 3), report_of(counts_of([3]))])
  expect rows(sum) == [(0, 7, 1), (3, 3, 3), (30, 30, 1)]
  expect sum.percentile(0, 0) == DelayRange { low: 0, high: 3 }
  expect sum.percentile(0, 500_000) == exactly(3)
  expect sum.percentile(0, 800_000) == DelayRange { low: 3, high: 7 }
  expect sum.percentile(0, 1_000_000) == exactly(30)
}

test "a refusal to combine changes no histogram" {
  var report = report_of([1])
  report.add([max_total], 0)
  before = report

  expect report.combine(report_of([1])) fails :different_sizes
  expect report.combine(before) fails :total_too_large
  expect report == before
}

data Measured { delays: List<u64>, level: Level }

test "combining keeps every sample, in any order" (matches: List<Measured>, share: PerMillion) {
  delays = matches.flat_map(it => it.delays)
  if delays.is_empty() { return }
  reports = matches.map(it => report_of(counts_of(it.delays, it.level), it.level))
  sum = sum_of(reports)
  range = sum.percentile(0, share)

  expect sum.total(0) == delays.size
  expect range.low <= true_percentile(delays, share) <= range.high
  expect sum == sum_of(reports.reversed() + [Report.new()])
}

// ## By name

test "combining keeps every name, and adds the samples of equal ones" {
  sum = sum_of([
    received(eu_and_us(), 64, slow),
    Report.new(),
    received(asia_us_and_empty_za(), 64, slow),
  ])
  expect totals(sum) == "Asia=1 eu=5 us=3 za=0"
  expect sum.percentile(sum.position_of("us"), 500_000) == DelayRange { low: 83_968, high: 86_015 }
  expect sum == sum_of([asia_us_and_empty_za(), eu_and_us()])
  expect totals(sum_of([sum, sum])) == "Asia=2 eu=10 us=6 za=0"
}

test "combining the other kind is refused, either way round" {
  var named = eu_and_us(), unnamed = report_of([1])
  unnamed.add([1], 0)
  before = unnamed

  expect named.combine(unnamed) fails :other_kind
  expect unnamed.combine(named) fails :other_kind
  expect named == eu_and_us() and unnamed == before
}

test "one total that's too large stops every name from being combined" {
  var report = with_totals([("b", half), ("c", half)])
  expect report.combine(with_totals([("a", 1), ("b", 1), ("c", half)])) fails :total_too_large
  expect totals(report) == "b={half} c={half}"

  report.combine(with_totals([("a", half), ("c", half - 1)]))
  expect totals(report) == "a={half} b={half} c={max_total}"
}

test "combining hundreds of names gives what adding them one at a time does" (seed: u64) {
  var rng = random.new(seed), halves = [Report.new(), Report.new()], whole = Report.new()
  for edit part in halves {
    for _ in 0..rng.below(400) {
      (name, counts) = ("{rng.below(1000)}", List.filled_by(rng.below(3), _ => u64(rng.below(3))))
      part.add_named(name, counts, 0)
      whole.add_named(name, counts, 0)
    }
  }

  expect sum_of(halves) == whole and sum_of(halves.reversed()) == whole
}
