// Finding a histogram, reading its percentiles, and explaining a problem.

import ../latency {
  DelayRange, Report, counts_of, eu_and_us, exactly, explain, max_total, named_report, report_of,
  slot_of, totals, true_percentile,
}
import ../core/buckets { Level }
import ../core/percentile { PerMillion }
import ../core/problem { Problem }

// ## Positions and names

test "a position with no histogram is refused" {
  position = each(-1, 1)
  expect report_of([1]).total(position) fails :no_such_histogram
  expect report_of([1]).buckets(position) fails :no_such_histogram
}

test "a histogram is found by its name" {
  report = eu_and_us()
  expect totals(report) == "eu=5 us=2"
  expect report.position_of("eu") == 0 and report.position_of("us") == 1
  expect report.percentile(0, 500_000) == DelayRange { low: 20_992, high: 21_503 }
  expect report.position_of(each("EU", "e", "eu/", "zz")) fails :no_such_histogram
  expect report.name_at(each(-1, 2)) fails :no_such_histogram
}

test "names are in the order of their bytes" {
  report = named_report([("eu/", []), ("~", []), ("eu", []), ("Z", []), ("e", []), ("aaa", [])])
  expect totals(report) == "Z=0 aaa=0 e=0 eu=0 eu/=0 ~=0"
}

test "an unnamed report has no names to ask about" {
  report = each(Report.new(), report_of([1]))
  expect report.name_at(0) fails :no_such_histogram
  expect report.position_of("eu") fails :no_such_histogram
}

// ## Percentiles

test "a percentile is the sample at the nearest rank" {
  report = report_of(counts_of([10, 20, 30, 40]))
  expect report.percentile(0, 0) == exactly(10)
  expect report.percentile(0, 250_000) == exactly(10)
  expect report.percentile(0, 250_001) == exactly(20)
  expect report.percentile(0, 500_000) == exactly(20)
  expect report.percentile(0, 1_000_000) == exactly(40)
}

test "a rank is exact at the largest total" {
  report = report_of([max_total - 1, 1])
  expect report.percentile(0, 999_999) == exactly(0)
  expect report.percentile(0, 1_000_000) == exactly(1)
}

test "a percentile that doesn't exist is refused" {
  expect report_of([1]).percentile(0, each(-1, 1_000_001)) fails :no_such_percentile
  expect report_of([1]).percentile(1, 0) fails :no_such_histogram
  expect report_of([0, 0]).percentile(0, 500_000) fails :no_samples
}

test "the range is the true percentile's bucket" (
  delays: List<u64>,
  level: Level,
  share: PerMillion,
) {
  if delays.is_empty() { return }
  truth = true_percentile(delays, share)
  range = report_of(counts_of(delays, level), level).percentile(0, share)
  expect range.low <= truth <= range.high
  expect slot_of(range.high) - slot_of(range.low) + 1 == 1 << level
}

// ## Problems

test "a problem's code is its position" {
  problem = each(Problem.all)
  expect explain(u8(Int(problem))) == problem.message
}
