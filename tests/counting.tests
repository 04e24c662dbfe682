// Adding counts to a report.

import ../latency {
  Report, bad_names, eu_and_us, max_total, named_report, report_of, rows, slot_count, totals,
}

// ## Without a name

test "a histogram keeps the buckets that have samples, at any level" {
  var report = report_of([0, 5, 0, 0, 2])
  report.add([3, 0, 4], 5)
  report.add([9], 10)
  report.add([], 0)

  expect report.size() == 4
  expect rows(report, 0) == [(1, 1, 5), (4, 4, 2)]
  expect rows(report, 1) == [(0, 31, 3), (64, 127, 4)]
  expect rows(report, 2) == [(0, u64.max_value(), 9)]
  expect rows(report, 3) == []
  expect report.total(0) == 7 and report.total(3) == 0
}

test "counts that can't be a histogram are refused" {
  var report = Report.new()
  expect report.add([1], each(-1, 11)) fails :no_such_level
  expect report.add(List.filled(slot_count + 1, u64(0)), 0) fails :too_many_buckets
  expect report.add([1, 1], 10) fails :too_many_buckets
  expect report.add([max_total, 1], 0) fails :total_too_large
  expect report.add([u64.max_value()], 0) fails :total_too_large
  expect report.size() == 0

  report.add([max_total - 1, 1], 0)
  expect report.total(0) == Int.max_value()
}

// ## Under a name

test "adding under a name that's there adds to its samples, and merges no buckets" {
  expect named_report([("eu", [250, 18]), ("us", [80, 90]), ("eu", [19, 21, 24])]) == eu_and_us()

  var report = Report.new()
  report.add_named("eu", [0, 0, 0, 2], 0)
  report.add_named("eu", [1], 3)
  expect rows(report) == [(0, 7, 1), (3, 3, 2)]
}

test "a name is 1 to 32 printable characters, with no spaces" {
  name = each("a".repeat(32), "0", "!~")
  expect totals(named_report([(name, [1])])) == "{name}=1"
}

test "any other name is refused, and changes nothing" {
  name = each(bad_names)
  var report = eu_and_us()
  expect report.add_named(name, [1], 0) fails :bad_name
  expect report.position_of(name) fails :bad_name
  expect report == eu_and_us()
}

test "counts that are refused leave no name behind" {
  var report = eu_and_us()
  expect report.add_named("za", [1], each(-1, 11)) fails :no_such_level
  expect report.add_named("za", [1, 1], 10) fails :too_many_buckets
  expect report.add_named("za", [max_total, 1], 0) fails :total_too_large
  expect report.add_named("us", [max_total - 1], 0) fails :total_too_large
  expect report == eu_and_us()

  report.add_named("us", [max_total - 2], 0)
  expect report.total(1) == Int.max_value()
}

test "adding the other kind is refused" {
  var named = eu_and_us(), unnamed = report_of([])
  expect named.add([1], 0) fails :other_kind
  expect unnamed.add_named("eu", [1], 0) fails :other_kind
  expect named == eu_and_us() and unnamed == report_of([])
}
