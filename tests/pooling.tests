// Putting together the samples of every name that begins with a prefix.

import ../latency {
  DelayRange, Labeled, Report, added_by_name, asia_us_and_empty_za, bad_names, counts_in_ms, half,
  list_of, named_report, report_of, sum_of, totals, with_totals,
}

fn with_modes() -> Report {
  var report = named_report([("eu/casual", [18, 19]), ("eu/ranked", [250])])
  report.add_named("europe", counts_in_ms([21], 3), 3)
  report.add_named("us/ranked", counts_in_ms([80, 90]), 0)
  report
}

test "a pool has the samples of every name that begins with the prefix" {
  (prefix, total, share, low, high) = each(
    ("eu/", 3, 500_000, u64(18_944), u64(19_455)),
    ("eu", 4, 750_000, 20_480, 24_575),
    ("", 6, 750_000, 88_064, 90_111),
    ("eu/ranked", 1, 0, 249_856, 253_951),
  )

  pool = with_modes().pool(prefix)
  expect pool.size() == 1 and pool.is_unnamed() and pool.total(0) == total
  expect pool.percentile(0, share) == DelayRange { low, high }
}

test "a pool has the buckets that combining by position gives" (parts: List<Labeled>) {
  if parts.is_empty() { return }
  expect added_by_name(parts).pool("") == sum_of(parts.map(it => report_of(it.counts(), it.level)))
}

test "a pool can be combined back in once it has a name" {
  var report = named_report([("eu/a", [18, 19]), ("eu/b", [250]), ("us", [80])])
  var pool = report.pool("eu/")
  expect report.combine(pool) fails :other_kind

  pool.assign_names(list_of("eu"))
  report.combine(pool)
  expect totals(report) == "eu=3 eu/a=2 eu/b=1 us=1"
  expect report.pool("eu").total(0) == 6
}

test "a pool that takes no name is refused, but one with no samples isn't" {
  expect with_modes().pool(each("ranked", "EU", "eu/ranked/")) fails :no_such_histogram
  expect each(Report.new(), report_of([1])).pool("") fails :no_such_histogram
  expect asia_us_and_empty_za().pool("z") == report_of([])
}

test "a prefix is empty, or else a good name" {
  expect with_modes().pool(each(bad_names.filter(name => not name.is_empty()))) fails :bad_name
}

test "a pool whose total would be too large is refused" {
  report = with_totals([("b", half), ("c", half)])
  expect report.pool("") fails :total_too_large
  expect report.pool("c").total(0) == half
  expect with_totals([("b", half), ("c", half - 1)]).pool("").total(0) == Int.max_value()
}
