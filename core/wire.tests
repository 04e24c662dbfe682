fn entry(first: buckets.Slot, level: buckets.Level, count: Count) -> Entry {
  Entry { bucket: Bucket { first, level }, count }
}

fn histogram_of(entries: List<Entry>) -> Histogram {
  histogram.from_entries(entries) else panic("the entries are out of order")
}

// It has neighbors, an empty run, a bucket inside another, and an empty histogram.
fn sample() -> List<Histogram> {
  [
    histogram_of([entry(3, 0, 5), entry(4, 0, 100), entry(304, 4, 1), entry(306, 0, 2)]),
    histogram_of([]),
  ]
}

test "the format, worked by hand" {
  message = concat([
    [1, 2],        // The version, and two histograms.
    [4],           // The first has four entries.
    [11, 33],      // 5 samples, 3 steps on at level 0.
    [0xc8, 1],     // 100 samples, in the next bucket.
    [3, 0xd5, 1],  // 1 sample, 19 steps on at level 4.
    [5, 22],       // 2 samples, 2 steps on at level 0.
    [0],           // The second is empty.
  ])

  expect write(sample()) == message
  expect read(message) == (sample(), [])
}

test "a message that's cut short anywhere is refused" {
  message = write(sample())
  expect read(message[..each(0..message.size)]) fails :truncated
}

test "a message that can't be right is refused" {
  expect read([each(u8(0), 3), 0]) fails :unknown_version
  expect read([1, 0, 0]) fails :malformed                       // There's a byte left over.
  expect read([1, 1, 1, 1, 0]) fails :malformed                 // A count is 0.
  expect read([1, 1, 1, 3, 21]) fails :malformed                // A bucket is past the last slot.
  expect read([1, 1, 2, 3, 0, 3, 0]) fails :malformed           // A bucket is there twice.
  expect read([1, 1, 2, 3, 11, 3, 1]) fails :malformed          // The buckets are out of order.
  expect read(concat([[1], [0xff; 10], [1]])) fails :malformed  // A number has over 64 bits.

  // The largest count, and then one more sample.
  expect read(concat([[1, 1, 2], [0xff; 9], [1, 0, 2]])) fails :malformed
}

test "a longer spelling of a good message is refused" {
  expect read([1, 0]) == ([], [])
  expect read([1, 0x80, 0]) fails :malformed  // The number of histograms is padded.

  expect read([1, 1, 2, 3, 0, 2]) == ([histogram_of([entry(0, 0, 1), entry(1, 0, 1)])], [])
  expect read([1, 1, 0x82, 0, 3, 0, 2]) fails :malformed  // The number of entries is padded.
  expect read([1, 1, 2, 0x83, 0, 0, 2]) fails :malformed  // A count is padded.
  expect read([1, 1, 2, 3, 0x80, 0, 2]) fails :malformed  // A place is padded.
  expect read([1, 1, 2, 3, 0, 3, 11]) fails :malformed    // A place should have been left out.
}

test "a huge number of histograms or entries isn't believed" {
  expect read(concat([[1], [0xff; 6], [1]])) fails :truncated
  expect read(concat([[1, 1], [0xff; 6], [1]])) fails :truncated
}

test "the largest count reads back, in the last slot" {
  sent = [histogram_of([entry(1023, 0, Int.max_value())])]
  expect read(write(sent)) == (sent, [])
}

test "a message fits its own size, and no less" {
  count = (1 << each(1..63)) - each(0, 1)
  sent = sample() + [histogram_of([entry(each(11, 12), 0, count)])]
  size = u64(write(sent).size)
  expect fits(sent, size) and not fits(sent, size - 1)
}

test "the format with names, worked by hand" {
  sent = [histogram_of([entry(3, 0, 5)]), histogram_of([])]
  sent_names = [names.checked("eu"), names.checked("x")]
  message = concat([
    [2, 2],         // The version, and two histograms.
    [1, 11, 33],    // The first has 5 samples, 3 steps on at level 0.
    [0],            // The second is empty.
    [2, 'e', 'u'],  // The first's name.
    [1, 'x'],       // The second's.
  ])

  expect write(sent, sent_names) == message
  expect read(message) == (sent, sent_names)
}

test "names that can't be right are refused" {
  expect read([2, 0]) fails :malformed                              // There are none.
  expect read([2, 1, 0, 0]) fails :malformed                        // One is empty.
  expect read(concat([[2, 1, 0, 33], ['a'; 33]])) fails :malformed  // One is too long.
  expect read([2, 1, 0, 1, ' ']) fails :malformed                   // One has a space.
  expect read([2, 1, 0, 1, 'a', 1, 'b']) fails :malformed           // There's one too many.
  expect read([1, 1, 0, 1, 'a']) fails :malformed                   // Version 1 has one.
  expect read([2, 2, 0, 0, 1, 'a']) fails :truncated                // There's one too few.
}
