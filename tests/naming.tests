// Naming an older server's report, whose histograms are known only by their positions.

import ../latency { Report, bad_names, counts_in_ms, eu_and_us, half, list_of, report_of, slow }

fn older_report() -> Report {
  var report = report_of(counts_in_ms([80]))
  report.add(counts_in_ms([18, 19, 21, 24, 250]), 0)
  report.add(counts_in_ms([90]), 0)
  report
}

test "positions that get the same name have their samples added" {
  var report = older_report()
  report.assign_names(list_of("us,eu,us"))
  expect report.encode(64, slow) == eu_and_us().encode(64, slow)
}

test "a list that can't name a report leaves it unnamed" {
  var report = older_report()
  expect report.assign_names(each([], list_of("us,eu"), list_of("a,b,c,d"))) fails :different_sizes
  expect report.assign_names(list_of("us,eu,u s")) fails :bad_name
  expect report.assign_names([
    "us".bytes,
    "eu".bytes,
    bad_names[each(0..bad_names.size)][..],
  ]) fails :bad_name
  expect report == older_report()
}

test "a report can't be named twice" {
  var report = eu_and_us()
  expect report.assign_names(list_of("eu,us")) fails :other_kind
  expect report == eu_and_us()
}

test "naming is refused if it would make a total too large" {
  var report = report_of([half])
  report.add([half], 0)
  before = report

  expect report.assign_names(list_of("a,a")) fails :total_too_large
  expect report == before
  expect report.assign_names(list_of("b,a")) succeeds
}

test "naming is refused for the first position that's wrong" {
  var report = report_of([half])
  for _ in 0..2 { report.add([half], 0) }

  expect report.assign_names(list_of("z,z,a a")) fails :total_too_large
  expect report.assign_names(list_of(each("z z,a,a", "a,z z,a"))) fails :bad_name
}

test "a report with no histograms takes no names, and can still become either kind" {
  var report = Report.new()
  expect report.assign_names(list_of("eu")) fails :different_sizes
  report.assign_names([])
  expect report == Report.new()
}
