import random

pub const max_total = u64(Int.max_value())

pub fn report_of(counts: [u64], level: Int = 0) -> Report {
  var report = Report.new()
  report.add(counts, level)
  report
}

// A histogram's buckets, each as its lowest delay, its highest and its count.
pub fn rows(report: Report, position: Int = 0) -> List<(u64, u64, Int)> {
  report.buckets(position).map(bucket => (bucket.delays.low, bucket.delays.high, bucket.count))
}

// ## Counting

test "a histogram keeps the buckets that have samples, at any level" {
  var report = report_of([0, 5, 0, 0, 2])
  report.add([3, 0, 4], 5)
  report.add([9], 10)
  report.add([], 0)

  expect report.size() == 4
  expect rows(report, 0) == [(1, 1, 5), (4, 4, 2)]
  expect rows(report, 1) == [(0, 31, 3), (64, 127, 4)]
  expect rows(report, 2) == [(0, u64.max_value(), 9)]
  expect rows(report, 3) == []
  expect report.total(0) == 7 and report.total(3) == 0
}

test "counts that can't be a histogram are refused" {
  var report = Report.new()
  expect report.add([1], each(-1, 11)) fails :no_such_level
  expect report.add(List.filled(slot_count + 1, u64(0)), 0) fails :too_many_buckets
  expect report.add([1, 1], 10) fails :too_many_buckets
  expect report.add([max_total, 1], 0) fails :total_too_large
  expect report.add([u64.max_value()], 0) fails :total_too_large
  expect report.size() == 0

  report.add([max_total - 1, 1], 0)
  expect report.total(0) == Int.max_value()
}

test "a position with no histogram is refused" {
  position = each(-1, 1)
  expect report_of([1]).total(position) fails :no_such_histogram
  expect report_of([1]).buckets(position) fails :no_such_histogram
}

test "a problem's code is its position" {
  problem = each(Problem.all)
  expect explain(u8(Int(problem))) == problem.message
}

// ## Percentiles

pub fn counts_of(delays: [u64], level: Level = 0) -> List<u64> {
  var counts = List.filled(slot_count >> level, u64(0))
  for delay in delays { counts[slot_of(delay) >> level] += 1 }
  counts
}

// The first sample, in order, by which that share of them has been seen.
fn true_percentile(delays: [u64], per_million: Int) -> u64 {
  for i, delay in delays.sorted() {
    if (i + 1) * 1_000_000 >= delays.size * per_million { return delay }
  }

  panic("there are no samples")
}

fn exactly(delay: u64) -> DelayRange { DelayRange { low: delay, high: delay } }

test "a percentile is the sample at the nearest rank" {
  report = report_of(counts_of([10, 20, 30, 40]))
  expect report.percentile(0, 0) == exactly(10)
  expect report.percentile(0, 250_000) == exactly(10)
  expect report.percentile(0, 250_001) == exactly(20)
  expect report.percentile(0, 500_000) == exactly(20)
  expect report.percentile(0, 1_000_000) == exactly(40)
}

test "a rank is exact at the largest total" {
  report = report_of([max_total - 1, 1])
  expect report.percentile(0, 999_999) == exactly(0)
  expect report.percentile(0, 1_000_000) == exactly(1)
}

test "a percentile that doesn't exist is refused" {
  expect report_of([1]).percentile(0, each(-1, 1_000_001)) fails :no_such_percentile
  expect report_of([1]).percentile(1, 0) fails :no_such_histogram
  expect report_of([0, 0]).percentile(0, 500_000) fails :no_samples
}

test "the range is the true percentile's bucket" (
  delays: List<u64>,
  level: Level,
  share: PerMillion,
) {
  if delays.is_empty() { return }
  truth = true_percentile(delays, share)
  range = report_of(counts_of(delays, level), level).percentile(0, share)
  expect range.low <= truth <= range.high
  expect slot_of(range.high) - slot_of(range.low) + 1 == 1 << level
}

// ## Combining

pub fn sum_of(reports: [Report]) -> Report {
  var sum = Report.new()
  for report in reports { sum.combine(report) }
  sum
}

test "a coarse histogram doesn't blur a fine one that it's combined with" {
  sum = sum_of([report_of(counts_of([3, 3, 30])), report_of([1], 3), report_of(counts_of([3]))])
  expect rows(sum) == [(0, 7, 1), (3, 3, 3), (30, 30, 1)]
  expect sum.percentile(0, 0) == DelayRange { low: 0, high: 3 }
  expect sum.percentile(0, 500_000) == exactly(3)
  expect sum.percentile(0, 800_000) == DelayRange { low: 3, high: 7 }
  expect sum.percentile(0, 1_000_000) == exactly(30)
}

test "a refusal to combine changes no histogram" {
  var report = report_of([1])
  report.add([max_total], 0)
  before = report

  expect report.combine(report_of([1])) fails :different_sizes
  expect report.combine(before) fails :total_too_large
  expect report == before
}

data Measured { delays: List<u64>, level: Level }

test "combining keeps every sample, in any order" (matches: List<Measured>, share: PerMillion) {
  delays = matches.flat_map(it => it.delays)
  if delays.is_empty() { return }
  reports = matches.map(it => report_of(counts_of(it.delays, it.level), it.level))
  sum = sum_of(reports)
  range = sum.percentile(0, share)

  expect sum.total(0) == delays.size
  expect range.low <= true_percentile(delays, share) <= range.high
  expect sum == sum_of(reports.reversed() + [Report.new()])
}

// ## Messages

pub fn received(report: Report, allowance: u64, slow_threshold: u64) -> Report {
  Report.decode(report.encode(allowance, slow_threshold))
}

pub fn with_a_costly_merge() -> List<u64> {
  counts_of(
    [u64(103_000), 115_000, 117_000, 120_500].flat_map(it => List.filled(40, it)) + [105_000]
  )
}

// ## Names

pub fn counts_in_ms(delays: [u64], level: Level = 0) -> List<u64> {
  counts_of(delays.map(delay => delay * 1000), level)
}

// Adds each name's delays, which are in milliseconds, in this order.
pub fn named_report(parts: [(Str, List<u64>)]) -> Report {
  var report = Report.new()
  for (name, delays) in parts { report.add_named(name, counts_in_ms(delays), 0) }
  report
}

pub fn eu_and_us() -> Report {
  named_report([("us", [80, 90]), ("eu", [18, 19, 21, 24, 250])])
}

pub fn without_names(report: Report) -> Report {
  Report { names: [], histograms: report.histograms }
}

// Each name and its total, by position.
pub fn totals(report: Report) -> Text {
  List.filled_by(report.size(), i => "{report.name_at(i).utf8_lossy()}={report.total(i)}").join(" ")
}

test "a histogram is found by its name" {
  report = eu_and_us()
  expect totals(report) == "eu=5 us=2"
  expect report.position_of("eu") == 0 and report.position_of("us") == 1
  expect report.percentile(0, 500_000) == DelayRange { low: 20_992, high: 21_503 }
  expect report.position_of(each("EU", "e", "eu/", "zz")) fails :no_such_histogram
  expect report.name_at(each(-1, 2)) fails :no_such_histogram
}

test "names are in the order of their bytes" {
  report = named_report([("eu/", []), ("~", []), ("eu", []), ("Z", []), ("e", []), ("aaa", [])])
  expect totals(report) == "Z=0 aaa=0 e=0 eu=0 eu/=0 ~=0"
}

test "an unnamed report has no names to ask about" {
  report = each(Report.new(), report_of([1]))
  expect report.name_at(0) fails :no_such_histogram
  expect report.position_of("eu") fails :no_such_histogram
}

test "adding under a name that's there adds to its samples, and merges no buckets" {
  expect named_report([("eu", [250, 18]), ("us", [80, 90]), ("eu", [19, 21, 24])]) == eu_and_us()

  var report = Report.new()
  report.add_named("eu", [0, 0, 0, 2], 0)
  report.add_named("eu", [1], 3)
  expect rows(report) == [(0, 7, 1), (3, 3, 2)]
}

test "a name is 1 to 32 printable characters, with no spaces" {
  name = each("a".repeat(32), "0", "!~")
  expect totals(named_report([(name, [1])])) == "{name}=1"
}

pub const bad_names: List<List<u8>> = [
  [],
  List.filled(33, 'a'),
  concat(["eu west"]),
  concat(["eu "]),
  concat(["são"]),
  ['e', 'u', 0, 'x'],
  [0x7f],
  [0xff],
]

test "any other name is refused, and changes nothing" {
  name = each(bad_names)
  var report = eu_and_us()
  expect report.add_named(name, [1], 0) fails :bad_name
  expect report.position_of(name) fails :bad_name
  expect report == eu_and_us()
}

test "counts that are refused leave no name behind" {
  var report = eu_and_us()
  expect report.add_named("za", [1], each(-1, 11)) fails :no_such_level
  expect report.add_named("za", [1, 1], 10) fails :too_many_buckets
  expect report.add_named("za", [max_total, 1], 0) fails :total_too_large
  expect report.add_named("us", [max_total - 1], 0) fails :total_too_large
  expect report == eu_and_us()

  report.add_named("us", [max_total - 2], 0)
  expect report.total(1) == Int.max_value()
}

test "adding the other kind is refused" {
  var named = eu_and_us(), unnamed = report_of([])
  expect named.add([1], 0) fails :other_kind
  expect unnamed.add_named("eu", [1], 0) fails :other_kind
  expect named == eu_and_us() and unnamed == report_of([])
}

// ## Combining by name

fn asia_us_and_empty_za() -> Report { named_report([("za", []), ("us", [85]), ("Asia", [180])]) }

test "combining keeps every name, and adds the samples of equal ones" {
  sum = sum_of([
    received(eu_and_us(), 64, slow),
    Report.new(),
    received(asia_us_and_empty_za(), 64, slow),
  ])
  expect totals(sum) == "Asia=1 eu=5 us=3 za=0"
  expect sum.percentile(sum.position_of("us"), 500_000) == DelayRange { low: 83_968, high: 86_015 }
  expect sum == sum_of([asia_us_and_empty_za(), eu_and_us()])
  expect totals(sum_of([sum, sum])) == "Asia=2 eu=10 us=6 za=0"
}

test "combining the other kind is refused, either way round" {
  var named = eu_and_us(), unnamed = report_of([1])
  unnamed.add([1], 0)
  before = unnamed

  expect named.combine(unnamed) fails :other_kind
  expect unnamed.combine(named) fails :other_kind
  expect named == eu_and_us() and unnamed == before
}

// Each name has that many samples, all in the first bucket.
fn with_totals(parts: [(Str, u64)]) -> Report {
  var report = Report.new()
  for (name, total) in parts { report.add_named(name, [total], 0) }
  report
}

const half: u64 = 1 << 62

test "one total that's too large stops every name from being combined" {
  var report = with_totals([("b", half), ("c", half)])
  expect report.combine(with_totals([("a", 1), ("b", 1), ("c", half)])) fails :total_too_large
  expect totals(report) == "b={half} c={half}"

  report.combine(with_totals([("a", half), ("c", half - 1)]))
  expect totals(report) == "a={half} b={half} c={max_total}"
}

// ## Messages with names

pub const slow: u64 = 100_000

// ## Naming an older server's report

fn older_report() -> Report {
  var report = report_of(counts_in_ms([80]))
  report.add(counts_in_ms([18, 19, 21, 24, 250]), 0)
  report.add(counts_in_ms([90]), 0)
  report
}

fn list_of(words: Str) -> List<[u8]> { words.bytes.split(',').list() }

test "positions that get the same name have their samples added" {
  var report = older_report()
  report.assign_names(list_of("us,eu,us"))
  expect report.encode(64, slow) == eu_and_us().encode(64, slow)
}

test "a list that can't name a report leaves it unnamed" {
  var report = older_report()
  expect report.assign_names(each([], list_of("us,eu"), list_of("a,b,c,d"))) fails :different_sizes
  expect report.assign_names(list_of("us,eu,u s")) fails :bad_name
  expect report.assign_names([
    "us".bytes,
    "eu".bytes,
    bad_names[each(0..bad_names.size)][..],
  ]) fails :bad_name
  expect report == older_report()
}

test "a report can't be named twice" {
  var report = eu_and_us()
  expect report.assign_names(list_of("eu,us")) fails :other_kind
  expect report == eu_and_us()
}

test "naming is refused if it would make a total too large" {
  var report = report_of([half])
  report.add([half], 0)
  before = report

  expect report.assign_names(list_of("a,a")) fails :total_too_large
  expect report == before
  expect report.assign_names(list_of("b,a")) succeeds
}

test "naming is refused for the first position that's wrong" {
  var report = report_of([half])
  for _ in 0..2 { report.add([half], 0) }

  expect report.assign_names(list_of("z,z,a a")) fails :total_too_large
  expect report.assign_names(list_of(each("z z,a,a", "a,z z,a"))) fails :bad_name
}

test "a report with no histograms takes no names, and can still become either kind" {
  var report = Report.new()
  expect report.assign_names(list_of("eu")) fails :different_sizes
  report.assign_names([])
  expect report == Report.new()
}

// ## Pooling

fn with_modes() -> Report {
  var report = named_report([("eu/casual", [18, 19]), ("eu/ranked", [250])])
  report.add_named("europe", counts_in_ms([21], 3), 3)
  report.add_named("us/ranked", counts_in_ms([80, 90]), 0)
  report
}

test "a pool has the samples of every name that begins with the prefix" {
  (prefix, total, share, low, high) = each(
    ("eu/", 3, 500_000, u64(18_944), u64(19_455)),
    ("eu", 4, 750_000, 20_480, 24_575),
    ("", 6, 750_000, 88_064, 90_111),
    ("eu/ranked", 1, 0, 249_856, 253_951),
  )

  pool = with_modes().pool(prefix)
  expect pool.size() == 1 and pool.is_unnamed() and pool.total(0) == total
  expect pool.percentile(0, share) == DelayRange { low, high }
}

test "a pool that takes no name is refused, but one with no samples isn't" {
  expect with_modes().pool(each("ranked", "EU", "eu/ranked/")) fails :no_such_histogram
  expect each(Report.new(), report_of([1])).pool("") fails :no_such_histogram
  expect asia_us_and_empty_za().pool("z") == report_of([])
}

test "a prefix is empty, or else a good name" {
  expect with_modes().pool(each(bad_names.filter(name => not name.is_empty()))) fails :bad_name
}

test "a pool can be combined back in once it has a name" {
  var report = named_report([("eu/a", [18, 19]), ("eu/b", [250]), ("us", [80])])
  var pool = report.pool("eu/")
  expect report.combine(pool) fails :other_kind

  pool.assign_names(list_of("eu"))
  report.combine(pool)
  expect totals(report) == "eu=3 eu/a=2 eu/b=1 us=1"
  expect report.pool("eu").total(0) == 6
}

test "a pool whose total would be too large is refused" {
  report = with_totals([("b", half), ("c", half)])
  expect report.pool("") fails :total_too_large
  expect report.pool("c").total(0) == half
  expect with_totals([("b", half), ("c", half - 1)]).pool("").total(0) == Int.max_value()
}

// ## Names, against a plain list of what was measured

// There are few, so that they often meet, and some begin with others.
pub const few_names: List<Text> = ["eu/a", "us", "e", "Z", "eu"]

pub type NameIndex = Int where 0 <= it < 5
pub data Labeled { name: NameIndex, delays: List<u16>, level: Level }

pub fn Labeled.samples(self) -> List<u64> { @delays.map(delay => u64(delay)) }
pub fn Labeled.counts(self) -> List<u64> { counts_of(@samples(), @level) }

pub fn added_by_name(parts: [Labeled]) -> Report {
  var report = Report.new()
  for part in parts {
    report.add_named(few_names[part.name], part.counts(), part.level)
  }

  report
}

pub fn named_afterward(parts: [Labeled]) -> Report {
  var report = Report.new()
  for part in parts { report.add(part.counts(), part.level) }
  report.assign_names(parts.map(part => few_names[part.name].bytes))
  report
}

pub fn expect_true_to(report: Report, position: Int, parts: [Labeled], share: PerMillion) {
  delays = parts.flat_map(part => part.samples())
  expect report.total(position) == delays.size
  if delays.is_empty() { return }
  range = report.percentile(position, share)
  expect range.low <= true_percentile(delays, share) <= range.high
}

data Server { parts: List<Labeled>, is_older: Bool, allowance: u8, threshold: u16 }

test "a sample is counted under its own name and in its pools, and nowhere else" (
  servers: List<Server>,
  share: PerMillion,
) {
  var collector = Report.new(), arrived = List<Labeled>()
  for server in servers {
    report = if server.is_older {
      named_afterward(server.parts)
    } else {
      added_by_name(server.parts)
    }

    message = report.encode(server.allowance, server.threshold) catch _ { continue }
    collector.combine(Report.decode(message))
    arrived.extend(server.parts)
  }

  expected = few_names.sorted().filter(name => arrived.any(part => few_names[part.name] == name))
  expect collector.size() == expected.size
  for position, name in expected {
    expect collector.name_at(position) == name.bytes and collector.position_of(name) == position
    expect_true_to(collector, position, arrived.filter(it => few_names[it.name] == name), share)
  }

  for prefix in ["", "e", "eu", "eu/", "u", "z"] {
    pooled = arrived.filter(part => few_names[part.name].starts_with(prefix))
    if pooled.is_empty() {
      expect collector.pool(prefix) fails :no_such_histogram
    } else {
      expect_true_to(collector.pool(prefix), 0, pooled, share)
    }
  }
}

test "combining hundreds of names gives what adding them one at a time does" (seed: u64) {
  var rng = random.new(seed), halves = [Report.new(), Report.new()], whole = Report.new()
  for edit part in halves {
    for _ in 0..rng.below(400) {
      (name, counts) = ("{rng.below(1000)}", List.filled_by(rng.below(3), _ => u64(rng.below(3))))
      part.add_named(name, counts, 0)
      whole.add_named(name, counts, 0)
    }
  }

  expect sum_of(halves) == whole and sum_of(halves.reversed()) == whole
}

test "a pool has the buckets that combining by position gives" (parts: List<Labeled>) {
  if parts.is_empty() { return }
  expect added_by_name(parts).pool("") == sum_of(parts.map(it => report_of(it.counts(), it.level)))
}
