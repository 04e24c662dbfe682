// What the tests in tests/ share. A helper that only one of those files uses is in that file.

// ## Making reports

pub fn counts_of(delays: [u64], level: Level = 0) -> List<u64> {
  var counts = List.filled(slot_count >> level, u64(0))
  for delay in delays { counts[slot_of(delay) >> level] += 1 }
  counts
}

pub fn counts_in_ms(delays: [u64], level: Level = 0) -> List<u64> {
  counts_of(delays.map(delay => delay * 1000), level)
}

pub fn report_of(counts: [u64], level: Int = 0) -> Report {
  var report = Report.new()
  report.add(counts, level)
  report
}

// Adds each name's delays, which are in milliseconds, in this order.
pub fn named_report(parts: [(Str, List<u64>)]) -> Report {
  var report = Report.new()
  for (name, delays) in parts { report.add_named(name, counts_in_ms(delays), 0) }
  report
}

// Each name has that many samples, all in the first bucket.
pub fn with_totals(parts: [(Str, u64)]) -> Report {
  var report = Report.new()
  for (name, total) in parts { report.add_named(name, [total], 0) }
  report
}

pub fn without_names(report: Report) -> Report {
  Report { names: [], histograms: report.histograms }
}

pub fn list_of(words: Str) -> List<[u8]> { words.bytes.split(',').list() }

pub fn sum_of(reports: [Report]) -> Report {
  var sum = Report.new()
  for report in reports { sum.combine(report) }
  sum
}

pub fn received(report: Report, allowance: u64, slow_threshold: u64) -> Report {
  Report.decode(report.encode(allowance, slow_threshold))
}

// ## Reading them

// A histogram's buckets, each as its lowest delay, its highest and its count.
pub fn rows(report: Report, position: Int = 0) -> List<(u64, u64, Int)> {
  report.buckets(position).map(bucket => (bucket.delays.low, bucket.delays.high, bucket.count))
}

// Each name and its total, by position.
pub fn totals(report: Report) -> Text {
  List.filled_by(report.size(), i => "{report.name_at(i).utf8_lossy()}={report.total(i)}").join(" ")
}

pub fn exactly(delay: u64) -> DelayRange { DelayRange { low: delay, high: delay } }

// The first sample, in order, by which that share of them has been seen.
pub fn true_percentile(delays: [u64], per_million: Int) -> u64 {
  for i, delay in delays.sorted() {
    if (i + 1) * 1_000_000 >= delays.size * per_million { return delay }
  }

  panic("there are no samples")
}

// ## Values and reports that many tests use

pub const slow: u64 = 100_000  // The usual slow threshold.
pub const max_total = u64(Int.max_value())
pub const half: u64 = 1 << 62  // Two of these make a total that's too large.

pub const bad_names: List<List<u8>> = [
  [],
  List.filled(33, 'a'),
  concat(["eu west"]),
  concat(["eu "]),
  concat(["são"]),
  ['e', 'u', 0, 'x'],
  [0x7f],
  [0xff],
]

pub fn eu_and_us() -> Report {
  named_report([("us", [80, 90]), ("eu", [18, 19, 21, 24, 250])])
}

pub fn asia_us_and_empty_za() -> Report {
  named_report([("za", []), ("us", [85]), ("Asia", [180])])
}

pub fn with_a_costly_merge() -> List<u64> {
  counts_of(
    [u64(103_000), 115_000, 117_000, 120_500].flat_map(it => List.filled(40, it)) + [105_000]
  )
}

// ## Generated reports, and a plain list of what was measured

// There are few, so that they often meet, and some begin with others.
pub const few_names: List<Text> = ["eu/a", "us", "e", "Z", "eu"]

pub type NameIndex = Int where 0 <= it < 5
pub data Labeled { name: NameIndex, delays: List<u16>, level: Level }

pub fn Labeled.samples(self) -> List<u64> { @delays.map(delay => u64(delay)) }
pub fn Labeled.counts(self) -> List<u64> { counts_of(@samples(), @level) }

pub fn added_by_name(parts: [Labeled]) -> Report {
  var report = Report.new()
  for part in parts {
    report.add_named(few_names[part.name], part.counts(), part.level)
  }

  report
}

pub fn named_afterward(parts: [Labeled]) -> Report {
  var report = Report.new()
  for part in parts { report.add(part.counts(), part.level) }
  report.assign_names(parts.map(part => few_names[part.name].bytes))
  report
}

pub fn expect_true_to(report: Report, position: Int, parts: [Labeled], share: PerMillion) {
  delays = parts.flat_map(part => part.samples())
  expect report.total(position) == delays.size
  if delays.is_empty() { return }
  range = report.percentile(position, share)
  expect range.low <= true_percentile(delays, share) <= range.high
}
