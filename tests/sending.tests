// Encoding with no prefix, and decoding.

import ../latency {
  Labeled, Report, added_by_name, counts_of, eu_and_us, max_total, named_afterward, named_report,
  received, report_of, rows, slow, sum_of, totals, with_a_costly_merge, without_names,
}

// ## Fitting an allowance

test "a message loses nothing until it has to" {
  report = report_of(counts_of([0, 2, 4, 6, 40, 42]))
  expect report.encode(u64.max_value(), 31).size == 16
  expect received(report, 16, 31) == report
  expect rows(received(report, 15, 31))
    == [(0, 3, 2), (4, 4, 1), (6, 6, 1), (40, 40, 1), (42, 42, 1)]
  expect rows(received(report, 10, 31)) == [(0, 7, 4), (40, 40, 1), (42, 42, 1)]
  expect rows(received(report, 9, 31)) == [(0, 7, 4), (40, 43, 2)]
  expect rows(received(report, 5, 31)) == [(0, 63, 6)]
  expect report.encode(4, 31) fails :allowance_too_small
}

test "a report with no histograms, or no samples, can be sent" {
  expect received(Report.new(), 2, 0) == Report.new()
  expect Report.new().encode(each(0, 1), 0) fails :allowance_too_small
  expect received(report_of([]), 3, 0) == report_of([])
}

test "the largest total survives the tightest message" {
  report = report_of([max_total / 2, 0, 0, max_total / 2 + 1])
  expect rows(received(report, 14, 0)) == [(0, 3, Int.max_value())]
}

test "a merge is made in only as many histograms as it takes" {
  var report = Report.new()
  for _ in 0..3 { report.add(counts_of([0, 2]), 0) }

  tight = received(report, 15, 31)
  expect [rows(tight, 0).size, rows(tight, 1).size, rows(tight, 2).size] == [1, 2, 2]
}

// Two buckets of 40, whose merge adds a byte. Merging the narrow pair above them saves two.
fn with_a_narrow_pair() -> Report {
  report_of(
    counts_of([u64(228_000), 230_000, 390_000].flat_map(it => List.filled(40, it)) + [380_000])
  )
}

test "merging stops as soon as the message fits, though the next merge would add a byte" {
  threshold = each(u64(100_000), 2_000_000)  // They're all slow, or all fast.
  expect rows(received(with_a_narrow_pair(), 9, threshold))
    == [(225_280, 229_375, 40), (229_376, 233_471, 40), (376_832, 393_215, 41)]
}

// ## Keeping the slow tail

test "the threshold decides which buckets give up a byte" {
  report = named_report([("eu", [18, 19, 21, 24, 200, 201, 250])])
  (threshold, size, merged) =
    each((slow, 20, (u64(16_384), u64(20_479), 2)), (500_000, 21, (196_608, 204_799, 2)))

  expect report.encode(u64.max_value(), threshold).size == 22
  expect report.encode(21, threshold).size == size
  expect rows(received(report, 21, threshold)).filter(row => not rows(report).has(row)) == [merged]
}

test "one histogram's slow buckets wait for another's fast ones" {
  var report = report_of(counts_of([40, 41]))
  report.add(counts_of([0, 30]), 0)

  tight = received(report, u64(report.encode(u64.max_value(), 31).size - 1), 31)
  expect rows(tight, 0) == [(40, 40, 1), (41, 41, 1)]
  expect rows(tight, 1) == [(0, 31, 2)]
}

test "the slow tail is kept when some fast merges are enough, though all of them aren't" {
  expect rows(received(report_of(with_a_costly_merge()), 10, 120_000)) == [
    (102_400, 106_495, 41),
    (114_688, 116_735, 40),
    (116_736, 118_783, 40),
    (118_784, 120_831, 40),
  ]
}

test "a fast merge that would cost bytes is passed over for a wider one that saves them" {
  var report = report_of(with_a_costly_merge())
  report.add(counts_of([0, 30]), 0)

  tight = received(report, 13, 120_000)
  expect rows(tight, 0).last() == (118_784, 120_831, 40)
  expect rows(tight, 1) == [(0, 31, 2)]
}

// ## What names cost

test "a message has its names whole, however little room is left" {
  (allowance, size) = each((u64(64), 27), (26, 25), (19, 19), (15, 15))
  expect eu_and_us().encode(allowance, slow).size == size
  expect totals(received(eu_and_us(), allowance, slow)) == "eu=5 us=2"
}

test "buckets are merged to make room for the names" {
  expect received(eu_and_us(), 27, slow) == eu_and_us()
  expect rows(received(eu_and_us(), 26, slow), 0).first() == (16_384, 20_479, 2)
  expect rows(received(eu_and_us(), 19, slow), 0) == [(16_384, 24_575, 4), (249_856, 253_951, 1)]
  expect rows(received(eu_and_us(), 19, slow), 1) == [(65_536, 98_303, 2)]
  expect rows(received(eu_and_us(), 15, slow), 0) == [(4_096, 1_048_575, 5)]
  expect eu_and_us().encode(u64(each(0..15)), slow) fails :allowance_too_small
}

test "names cost their lengths and a byte each, and change nothing else" (
  parts: List<Labeled>,
  room: u8,
  threshold: u16,
) {
  named = added_by_name(parts)
  unnamed = without_names(named)
  cost = named.names.sum(name => name.size + 1)
  allowance = u64(room) + u64(cost)

  plain = unnamed.encode(room, threshold) catch _ {
    expect named.encode(allowance, threshold) fails :allowance_too_small
    return
  }

  message = named.encode(allowance, threshold)
  expect message.size == plain.size + cost
  expect Report.decode(message).names == named.names
  expect Report.decode(message).histograms == Report.decode(plain).histograms
}

// ## The same counts give the same message

test "a message is the same in whatever order it was added" {
  first = named_report([("eu", [18, 19, 21, 24, 250]), ("us", [80, 90])])
  in_two_calls = named_report([("eu", [21, 250]), ("us", [80, 90]), ("eu", [18, 19, 24])])
  expect each(first, in_two_calls).encode(64, slow) == eu_and_us().encode(64, slow)
}

test "the same counts give the same message, however they were put together" (
  parts: List<Labeled>,
  cut: u8,
) {
  at = Int(cut) % (parts.size + 1)
  halves = [named_afterward(parts[at..]), added_by_name(parts[..at].reversed())]
  message = added_by_name(parts).encode(u64.max_value(), 0)
  expect sum_of(halves).encode(u64.max_value(), 0) == message
  expect sum_of(halves.reversed()).encode(u64.max_value(), 0) == message
}

// ## Damaged messages

test "a message with a name that's repeated or out of order is refused" {
  message = eu_and_us().encode(64, slow)
  expect Report.decode(message.replace("us", each("eu", "ab"))) fails :malformed
  expect totals(Report.decode(message.replace("us", "ev"))) == "eu=5 ev=2"
}

test "a message with names that's cut short anywhere is refused" {
  expect Report.decode(eu_and_us().encode(64, slow)[..each(0..27)]) fails :truncated
}

test "a message with any byte changed is refused, or is what another report encodes to" {
  var report = report_of(counts_of([3, 4, 4, 90, 20_000]))
  report.add([200, 1], 9)
  message = each(report, eu_and_us()).encode(100, 0)

  for at in 0..message.size {
    for byte in 0..256 {
      var damaged = copy message
      damaged[at] = u8(byte)
      read = Report.decode(damaged) catch _ { continue }
      expect received(read, u64(damaged.size), 0) == read
      expect read.encode(u64(damaged.size), 0) == damaged
    }
  }
}
