import random

pub const max_total = u64(Int.max_value())

pub fn report_of(counts: [u64], level: Int = 0) -> Report {
  var report = Report.new()
  report.add(counts, level)
  report
}

// A histogram's buckets, each as its lowest delay, its highest and its count.
pub fn rows(report: Report, position: Int = 0) -> List<(u64, u64, Int)> {
  report.buckets(position).map(bucket => (bucket.delays.low, bucket.delays.high, bucket.count))
}

// ## Counting

test "a histogram keeps the buckets that have samples, at any level" {
  var report = report_of([0, 5, 0, 0, 2])
  report.add([3, 0, 4], 5)
  report.add([9], 10)
  report.add([], 0)

  expect report.size() == 4
  expect rows(report, 0) == [(1, 1, 5), (4, 4, 2)]
  expect rows(report, 1) == [(0, 31, 3), (64, 127, 4)]
  expect rows(report, 2) == [(0, u64.max_value(), 9)]
  expect rows(report, 3) == []
  expect report.total(0) == 7 and report.total(3) == 0
}

test "counts that can't be a histogram are refused" {
  var report = Report.new()
  expect report.add([1], each(-1, 11)) fails :no_such_level
  expect report.add(List.filled(slot_count + 1, u64(0)), 0) fails :too_many_buckets
  expect report.add([1, 1], 10) fails :too_many_buckets
  expect report.add([max_total, 1], 0) fails :total_too_large
  expect report.add([u64.max_value()], 0) fails :total_too_large
  expect report.size() == 0

  report.add([max_total - 1, 1], 0)
  expect report.total(0) == Int.max_value()
}

test "a position with no histogram is refused" {
  position = each(-1, 1)
  expect report_of([1]).total(position) fails :no_such_histogram
  expect report_of([1]).buckets(position) fails :no_such_histogram
}

test "a problem's code is its position" {
  problem = each(Problem.all)
  expect explain(u8(Int(problem))) == problem.message
}

// ## Percentiles

pub fn counts_of(delays: [u64], level: Level = 0) -> List<u64> {
  var counts = List.filled(slot_count >> level, u64(0))
  for delay in delays { counts[slot_of(delay) >> level] += 1 }
  counts
}

// The first sample, in order, by which that share of them has been seen.
pub fn true_percentile(delays: [u64], per_million: Int) -> u64 {
  for i, delay in delays.sorted() {
    if (i + 1) * 1_000_000 >= delays.size * per_million { return delay }
  }

  panic("there are no samples")
}

pub fn exactly(delay: u64) -> DelayRange { DelayRange { low: delay, high: delay } }

test "a percentile is the sample at the nearest rank" {
  report = report_of(counts_of([10, 20, 30, 40]))
  expect report.percentile(0, 0) == exactly(10)
  expect report.percentile(0, 250_000) == exactly(10)
  expect report.percentile(0, 250_001) == exactly(20)
  expect report.percentile(0, 500_000) == exactly(20)
  expect report.percentile(0, 1_000_000) == exactly(40)
}

test "a rank is exact at the largest total" {
  report = report_of([max_total - 1, 1])
  expect report.percentile(0, 999_999) == exactly(0)
  expect report.percentile(0, 1_000_000) == exactly(1)
}

test "a percentile that doesn't exist is refused" {
  expect report_of([1]).percentile(0, each(-1, 1_000_001)) fails :no_such_percentile
  expect report_of([1]).percentile(1, 0) fails :no_such_histogram
  expect report_of([0, 0]).percentile(0, 500_000) fails :no_samples
}

test "the range is the true percentile's bucket" (
  delays: List<u64>,
  level: Level,
  share: PerMillion,
) {
  if delays.is_empty() { return }
  truth = true_percentile(delays, share)
  range = report_of(counts_of(delays, level), level).percentile(0, share)
  expect range.low <= truth <= range.high
  expect slot_of(range.high) - slot_of(range.low) + 1 == 1 << level
}

// ## Combining

pub fn sum_of(reports: [Report]) -> Report {
  var sum = Report.new()
  for report in reports { sum.combine(report) }
  sum
}

// ## Messages

pub fn received(report: Report, allowance: u64, slow_threshold: u64) -> Report {
  Report.decode(report.encode(allowance, slow_threshold))
}

pub fn with_a_costly_merge() -> List<u64> {
  counts_of(
    [u64(103_000), 115_000, 117_000, 120_500].flat_map(it => List.filled(40, it)) + [105_000]
  )
}

// ## Names

pub fn counts_in_ms(delays: [u64], level: Level = 0) -> List<u64> {
  counts_of(delays.map(delay => delay * 1000), level)
}

// Adds each name's delays, which are in milliseconds, in this order.
pub fn named_report(parts: [(Str, List<u64>)]) -> Report {
  var report = Report.new()
  for (name, delays) in parts { report.add_named(name, counts_in_ms(delays), 0) }
  report
}

pub fn eu_and_us() -> Report {
  named_report([("us", [80, 90]), ("eu", [18, 19, 21, 24, 250])])
}

pub fn without_names(report: Report) -> Report {
  Report { names: [], histograms: report.histograms }
}

// Each name and its total, by position.
pub fn totals(report: Report) -> Text {
  List.filled_by(report.size(), i => "{report.name_at(i).utf8_lossy()}={report.total(i)}").join(" ")
}

test "a histogram is found by its name" {
  report = eu_and_us()
  expect totals(report) == "eu=5 us=2"
  expect report.position_of("eu") == 0 and report.position_of("us") == 1
  expect report.percentile(0, 500_000) == DelayRange { low: 20_992, high: 21_503 }
  expect report.position_of(each("EU", "e", "eu/", "zz")) fails :no_such_histogram
  expect report.name_at(each(-1, 2)) fails :no_such_histogram
}

test "names are in the order of their bytes" {
  report = named_report([("eu/", []), ("~", []), ("eu", []), ("Z", []), ("e", []), ("aaa", [])])
  expect totals(report) == "Z=0 aaa=0 e=0 eu=0 eu/=0 ~=0"
}

test "an unnamed report has no names to ask about" {
  report = each(Report.new(), report_of([1]))
  expect report.name_at(0) fails :no_such_histogram
  expect report.position_of("eu") fails :no_such_histogram
}

test "adding under a name that's there adds to its samples, and merges no buckets" {
  expect named_report([("eu", [250, 18]), ("us", [80, 90]), ("eu", [19, 21, 24])]) == eu_and_us()

  var report = Report.new()
  report.add_named("eu", [0, 0, 0, 2], 0)
  report.add_named("eu", [1], 3)
  expect rows(report) == [(0, 7, 1), (3, 3, 2)]
}

test "a name is 1 to 32 printable characters, with no spaces" {
  name = each("a".repeat(32), "0", "!~")
  expect totals(named_report([(name, [1])])) == "{name}=1"
}

pub const bad_names: List<List<u8>> = [
  [],
  List.filled(33, 'a'),
  concat(["eu west"]),
  concat(["eu "]),
  concat(["são"]),
  ['e', 'u', 0, 'x'],
  [0x7f],
  [0xff],
]

test "any other name is refused, and changes nothing" {
  name = each(bad_names)
  var report = eu_and_us()
  expect report.add_named(name, [1], 0) fails :bad_name
  expect report.position_of(name) fails :bad_name
  expect report == eu_and_us()
}

test "counts that are refused leave no name behind" {
  var report = eu_and_us()
  expect report.add_named("za", [1], each(-1, 11)) fails :no_such_level
  expect report.add_named("za", [1, 1], 10) fails :too_many_buckets
  expect report.add_named("za", [max_total, 1], 0) fails :total_too_large
  expect report.add_named("us", [max_total - 1], 0) fails :total_too_large
  expect report == eu_and_us()

  report.add_named("us", [max_total - 2], 0)
  expect report.total(1) == Int.max_value()
}

test "adding the other kind is refused" {
  var named = eu_and_us(), unnamed = report_of([])
  expect named.add([1], 0) fails :other_kind
  expect unnamed.add_named("eu", [1], 0) fails :other_kind
  expect named == eu_and_us() and unnamed == report_of([])
}

// ## Combining by name

pub fn asia_us_and_empty_za() -> Report {
  named_report([("za", []), ("us", [85]), ("Asia", [180])])
}

// Each name has that many samples, all in the first bucket.
pub fn with_totals(parts: [(Str, u64)]) -> Report {
  var report = Report.new()
  for (name, total) in parts { report.add_named(name, [total], 0) }
  report
}

pub const half: u64 = 1 << 62

// ## Messages with names

pub const slow: u64 = 100_000

// ## Naming an older server's report

pub fn list_of(words: Str) -> List<[u8]> { words.bytes.split(',').list() }

// ## Pooling

// ## Names, against a plain list of what was measured

// There are few, so that they often meet, and some begin with others.
pub const few_names: List<Text> = ["eu/a", "us", "e", "Z", "eu"]

pub type NameIndex = Int where 0 <= it < 5
pub data Labeled { name: NameIndex, delays: List<u16>, level: Level }

pub fn Labeled.samples(self) -> List<u64> { @delays.map(delay => u64(delay)) }
pub fn Labeled.counts(self) -> List<u64> { counts_of(@samples(), @level) }

pub fn added_by_name(parts: [Labeled]) -> Report {
  var report = Report.new()
  for part in parts {
    report.add_named(few_names[part.name], part.counts(), part.level)
  }

  report
}

pub fn named_afterward(parts: [Labeled]) -> Report {
  var report = Report.new()
  for part in parts { report.add(part.counts(), part.level) }
  report.assign_names(parts.map(part => few_names[part.name].bytes))
  report
}

pub fn expect_true_to(report: Report, position: Int, parts: [Labeled], share: PerMillion) {
  delays = parts.flat_map(part => part.samples())
  expect report.total(position) == delays.size
  if delays.is_empty() { return }
  range = report.percentile(position, share)
  expect range.low <= true_percentile(delays, share) <= range.high
}

data Server { parts: List<Labeled>, is_older: Bool, allowance: u8, threshold: u16 }

test "a sample is counted under its own name and in its pools, and nowhere else" (
  servers: List<Server>,
  share: PerMillion,
) {
  var collector = Report.new(), arrived = List<Labeled>()
  for server in servers {
    report = if server.is_older {
      named_afterward(server.parts)
    } else {
      added_by_name(server.parts)
    }

    message = report.encode(server.allowance, server.threshold) catch _ { continue }
    collector.combine(Report.decode(message))
    arrived.extend(server.parts)
  }

  expected = few_names.sorted().filter(name => arrived.any(part => few_names[part.name] == name))
  expect collector.size() == expected.size
  for position, name in expected {
    expect collector.name_at(position) == name.bytes and collector.position_of(name) == position
    expect_true_to(collector, position, arrived.filter(it => few_names[it.name] == name), share)
  }

  for prefix in ["", "e", "eu", "eu/", "u", "z"] {
    pooled = arrived.filter(part => few_names[part.name].starts_with(prefix))
    if pooled.is_empty() {
      expect collector.pool(prefix) fails :no_such_histogram
    } else {
      expect_true_to(collector.pool(prefix), 0, pooled, share)
    }
  }
}
