const max_total = u64(Int.max_value())

fn report_of(counts: [u64], level: Int = 0) -> Report {
  var report = Report.new()
  report.add(counts, level)
  report
}

// A histogram's buckets, each as its lowest delay, its highest and its count.
fn rows(report: Report, position: Int = 0) -> List<(u64, u64, Int)> {
  report.buckets(position).map(bucket => (bucket.delays.low, bucket.delays.high, bucket.count))
}

// ## Counting

test "a histogram keeps the buckets that have samples, at any level" {
  var report = report_of([0, 5, 0, 0, 2])
  report.add([3, 0, 4], 5)
  report.add([9], 10)
  report.add([], 0)

  expect report.size() == 4
  expect rows(report, 0) == [(1, 1, 5), (4, 4, 2)]
  expect rows(report, 1) == [(0, 31, 3), (64, 127, 4)]
  expect rows(report, 2) == [(0, u64.max_value(), 9)]
  expect rows(report, 3) == []
  expect report.total(0) == 7 and report.total(3) == 0
}

test "counts that can't be a histogram are refused" {
  var report = Report.new()
  expect report.add([1], each(-1, 11)) fails :no_such_level
  expect report.add(List.filled(slot_count + 1, u64(0)), 0) fails :too_many_buckets
  expect report.add([1, 1], 10) fails :too_many_buckets
  expect report.add([max_total, 1], 0) fails :total_too_large
  expect report.add([u64.max_value()], 0) fails :total_too_large
  expect report.size() == 0

  report.add([max_total - 1, 1], 0)
  expect report.total(0) == Int.max_value()
}

test "a position with no histogram is refused" {
  position = each(-1, 1)
  expect report_of([1]).total(position) fails :no_such_histogram
  expect report_of([1]).buckets(position) fails :no_such_histogram
}
