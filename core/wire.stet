// A message's bytes. Every number but the version is a LEB128 varint, with no padding.
//
//     message   = version 1, number of histograms, histogram...
//               | version 2, number of histograms, histogram..., name...
//     name      = its size in one byte, its bytes
//     histogram = number of entries, entry...
//     entry     = count * 2                          if its step is 1, at the previous entry's level
//               | count * 2 + 1, step * 11 + level   otherwise
//
// Version 2 has at least one histogram, and a name for each. Both are in the names' byte order.
//
// An entry's step is its bucket's index in its level, less the index in that level of the previous
// entry's first slot. The first entry is taken to follow the bucket of level 10. So a run of busy
// buckets costs only its counts, and a run of empty ones a byte or two.
//
// Each part has a spec function that gives its bytes. Its writer claims to append those, and its
// reader claims that if they come next, it returns the same value and moves past them. A reader
// also claims to accept nothing else, so a report has just one spelling.

part wire_lemmas

import cursor
import leb128
import ./buckets { Bucket }
import ./histogram { Count, Entry, Histogram, cover_of, total_of }
import ./names { Name, are_in_order }
import ./problem { Problem }

const unnamed_version: u8 = 1
const named_version: u8 = 2

// ## A message

// A message without names. Merging only has to reckon with this, since it doesn't change what the
// names add.
pub spec fn unnamed_bytes(histograms: [Histogram]) -> List<u8> {
  [unnamed_version] + leb128.encoding(histograms.size) + histograms.flat_map(histogram_bytes)
}

// A message of either version.
pub spec fn bytes_with_names(histograms: [Histogram], sent_names: [Name]) -> List<u8> {
  claim result.size == unnamed_bytes(histograms).size + sent_names.sum(name => 1 + name.size) by {
    size_of_names(sent_names)
  }

  [if sent_names.is_empty() { unnamed_version } else { named_version }]
    + leb128.encoding(histograms.size)
    + histograms.flat_map(histogram_bytes)
    + sent_names.flat_map(name_bytes)
}

// The size without names when each histogram is in the smallest bucket that holds all of it.
pub spec fn size_with_one_bucket_each(histograms: [Histogram]) -> Int {
  1
    + leb128.encoding(histograms.size).size
    + histograms.sum(each => 1 + size_as_one_entry(each.entries))
}

spec fn size_as_one_entry(entries: [Entry]) -> Int {
  opaque

  if entries.is_empty() { return 0 }
  place = place_of(cover_of(entries), buckets.whole)
  leb128.encoding(total_of(entries) * 2 + 1).size + leb128.encoding(place).size
}

pub fn write(histograms: [Histogram], sent_names: [Name] = []) -> List<u8> {
  claim result == bytes_with_names(histograms, sent_names)

  version = if sent_names.is_empty() { unnamed_version } else { named_version }
  var out: List<u8> = [version]
  leb128.put(edit out, u64(histograms.size))
  for i, each in histograms {
    invariant out
      == [version] + leb128.encoding(histograms.size) + histograms[..i].flat_map(histogram_bytes)

    put_histogram(edit out, each)
  }

  put_names(edit out, sent_names)
  out
}

// The size of the message without names, which is quicker than writing it.
pub fn unnamed_size(histograms: [Histogram]) -> i128 {
  claim result == unnamed_bytes(histograms).size

  header = 1 + number_size(u64(histograms.size))
  var size = i128(header)
  for i, each in histograms {
    invariant size == header + histograms[..i].flat_map(histogram_bytes).size

    size += partial_size(each, 0, each.entries.size)
  }

  size
}

// The allowance is what's left after any names.
pub fn fits(histograms: [Histogram], allowance: u64) -> Bool {
  unnamed_size(histograms) <= allowance
}

pub fn read(message: [u8]) -> (List<Histogram>, List<Name>) fails Problem {
  claim every sent: List<Histogram> {
    every sent_names: List<Name> {
      if names.are_for(sent_names, sent.size) and message == bytes_with_names(sent, sent_names) {
        succeeds and result.0 == sent and result.1 == sent_names
      }
    }
  }

  claim if succeeds {
    names.are_for(result.1, result.0.size) and message == bytes_with_names(result.0, result.1)
  }

  version = message.first() else fail :truncated
  if version != unnamed_version and version != named_version { fail :unknown_version }
  var input = cursor.new(message[1..])
  histograms = read_histograms(edit input)
  if version == named_version and histograms.is_empty() { fail :malformed }
  found_names = read_names(edit input, if version == named_version { histograms.size } else { 0 })
  if not input.is_at_end() { fail :malformed }
  (histograms, found_names)
}

fn read_histograms(edit input: cursor.Cursor) -> List<Histogram> fails Problem {
  claim every sent: List<Histogram> {
    if (old input.rest).starts_with(leb128.encoding(sent.size) + sent.flat_map(histogram_bytes)) {
      succeeds and result == sent
    }
  }

  claim if succeeds {
    old input.rest == leb128.encoding(result.size) + result.flat_map(histogram_bytes) + input.rest
  }

  size = read_size(edit input)
  var found = List<Histogram>()
  for i in 0..size {
    invariant found.size == i
    invariant old input.rest == leb128.encoding(size) + found.flat_map(histogram_bytes) + input.rest
    invariant every sent: List<Histogram> {
      if (old input.rest).starts_with(leb128.encoding(sent.size) + sent.flat_map(histogram_bytes)) {
        size == sent.size
          and found == sent[..i]
          and input.rest.starts_with(sent[i..].flat_map(histogram_bytes))
      }
    }

    found.push(read_histogram(edit input))
  }

  found
}

// ## The names

spec fn name_bytes(name: Name) -> List<u8> { [u8(name.size)] + name }

// How many bytes these names add to a message.
pub fn names_size(sent: [Name]) -> Size { sent.sum(name => 1 + name.size) }

fn put_names(edit out: List<u8>, sent: [Name]) {
  claim out == old out + sent.flat_map(name_bytes)

  for name in sent {
    out.push(u8(name.size))
    out.extend(name)
  }
}

fn read_names(edit input: cursor.Cursor, count: Size) -> List<Name> fails Problem {
  claim every sent: List<Name> {
    if sent.size == count and are_in_order(sent) and old input.rest == sent.flat_map(name_bytes) {
      succeeds and result == sent and input.rest.is_empty()
    }
  }

  claim if succeeds {
    result.size == count
      and are_in_order(result)
      and old input.rest == result.flat_map(name_bytes) + input.rest
  }

  var found = List<Name>()
  for i in 0..count {
    invariant found.size == i and are_in_order(found)
    invariant every sent: List<Name> {
      if sent.size == count and are_in_order(sent) and old input.rest == sent.flat_map(name_bytes) {
        found == sent[..i] and input.rest == sent[i..].flat_map(name_bytes)
      }
    }

    name = read_name(edit input)
    if i > 0 and name <= found[i - 1] { fail :malformed }
    found.push(name)
  }

  found
}

fn read_name(edit input: cursor.Cursor) -> Name fails Problem {
  claim every sent: Name {
    if (old input.rest).starts_with(name_bytes(sent)) {
      succeeds and result == sent and old input.rest == name_bytes(sent) + input.rest
    }
  }

  claim if succeeds { old input.rest == name_bytes(result) + input.rest }

  size = input.u8() catch _ { fail :truncated }
  bytes = input.bytes(size) catch _ { fail :truncated }
  names.checked(bytes) catch _ { fail :malformed }
}

// ## A histogram

pub spec fn histogram_bytes(sent: Histogram) -> List<u8> {
  leb128.encoding(sent.entries.size) + entries_bytes(sent.entries, 0)
}

// The bytes of the entries from this position on.
pub spec fn entries_bytes(entries: [Entry], from: Int) -> List<u8> {
  require histogram.is_in_order(entries)
  decreases entries.size - from

  if not 0 <= from < entries.size { return [] }
  entry_bytes(entries[from], bucket_before(entries, from)) + entries_bytes(entries, from + 1)
}

pub spec fn bucket_before(entries: [Entry], at: Int) -> Bucket {
  if 1 <= at <= entries.size { entries[at - 1].bucket } else { buckets.whole }
}

// The size of a histogram's number of entries, and of the entries between these positions.
pub fn partial_size(sent: Histogram, from: Size, end: Size) -> Size {
  require from <= end <= sent.entries.size

  claim result
    == leb128.encoding(sent.entries.size).size
      + entries_bytes(sent.entries, from).size
      - entries_bytes(sent.entries, end).size

  spec header = leb128.encoding(sent.entries.size).size
  var size = number_size(u64(sent.entries.size))
  var previous = if from == 0 { buckets.whole } else { sent.entries[from - 1].bucket }
  for i in from..end {
    invariant previous == bucket_before(sent.entries, i) and 0 <= size <= 10 + 12 * i
    invariant size + entries_bytes(sent.entries, i).size
      == header + entries_bytes(sent.entries, from).size

    size += entry_size(sent.entries[i], previous)
    previous = sent.entries[i].bucket
  }

  size
}

fn put_histogram(edit out: List<u8>, sent: Histogram) {
  claim out == old out + histogram_bytes(sent)

  leb128.put(edit out, u64(sent.entries.size))
  var previous = buckets.whole
  for i, entry in sent.entries {
    invariant previous == bucket_before(sent.entries, i)

    put_entry(edit out, entry, previous)
    previous = entry.bucket
  }
}

fn read_histogram(edit input: cursor.Cursor) -> Histogram fails Problem {
  claim every sent: Histogram {
    if (old input.rest).starts_with(histogram_bytes(sent)) {
      succeeds and result == sent and old input.rest == histogram_bytes(sent) + input.rest
    }
  }

  claim if succeeds { old input.rest == histogram_bytes(result) + input.rest }

  size = read_size(edit input)
  var entries = List<Entry>(), previous = buckets.whole
  for i in 0..size {
    invariant entries.size == i
    invariant if histogram.is_in_order(entries) {
      old input.rest == leb128.encoding(size) + entries_bytes(entries, 0) + input.rest
    }

    invariant previous == bucket_before(entries, i)
    invariant every sent: Histogram {
      if (old input.rest).starts_with(histogram_bytes(sent)) {
        size == sent.entries.size
          and entries == sent.entries[..i]
          and input.rest
            == entries_bytes(sent.entries, i) + (old input.rest)[histogram_bytes(sent).size..]
      }
    }

    entry = read_entry(edit input, previous)
    proof if histogram.is_in_order(entries + [entry]) { bytes_of_one_more(entries, entry, 0) }
    entries.push(entry)
    previous = entry.bucket
  }

  histogram.from_entries(entries) else fail :malformed
}

// ## An entry

spec fn entry_bytes(entry: Entry, previous: Bucket) -> List<u8> {
  require previous.first <= entry.bucket.first

  place = place_of(entry.bucket, previous)
  if place == next_place(previous) { return leb128.encoding(entry.count * 2) }
  leb128.encoding(entry.count * 2 + 1) + leb128.encoding(place)
}

pub fn entry_size(entry: Entry, previous: Bucket) -> Size {
  claim 1 <= result <= 12
  claim if previous.first <= entry.bucket.first { result == entry_bytes(entry, previous).size }

  place = place_of(entry.bucket, previous)
  place_size = if place == next_place(previous) { 0 } else if place < 128 { 1 } else { 2 }
  number_size(u64(entry.count) * 2) + place_size
}

fn put_entry(edit out: List<u8>, entry: Entry, previous: Bucket) {
  require previous.first <= entry.bucket.first

  claim out == old out + entry_bytes(entry, previous)

  place = place_of(entry.bucket, previous)
  if place == next_place(previous) {
    leb128.put(edit out, u64(entry.count) * 2)
  } else {
    leb128.put(edit out, u64(entry.count) * 2 + 1)
    leb128.put(edit out, u64(place))
  }
}

fn read_entry(edit input: cursor.Cursor, previous: Bucket) -> Entry fails Problem {
  claim every sent: Entry {
    if previous.first <= sent.bucket.first
        and (old input.rest).starts_with(entry_bytes(sent, previous)) {
      succeeds and result == sent and old input.rest == entry_bytes(sent, previous) + input.rest
    }
  }

  claim if succeeds {
    previous.first <= result.bucket.first
      and old input.rest == entry_bytes(result, previous) + input.rest
  }

  head = read_number(edit input)
  count = Count.of(Int(head / 2)) else fail :malformed
  place = if head % 2 == 0 { next_place(previous) } else { read_size(edit input) }
  if head % 2 == 1 and place == next_place(previous) { fail :malformed }
  Entry { bucket: bucket_at(place, previous) else fail :malformed, count }
}

// ## A bucket's place, which is its step and its level in one number

const level_count = buckets.top_level + 1

fn place_of(bucket: Bucket, previous: Bucket) -> Int {
  step = (bucket.first >> bucket.level) - (previous.first >> bucket.level)
  step * level_count + bucket.level
}

// The place that's left out of a message: one step on, at the same level.
fn next_place(previous: Bucket) -> Size { level_count + previous.level }

fn bucket_at(place: Size, previous: Bucket) -> Bucket? {
  claim every bucket: Bucket {
    if place == place_of(bucket, previous) and previous.first <= bucket.first { result == bucket }
  }

  claim if result is some(bucket) {
    place == place_of(bucket, previous) and previous.first <= bucket.first
  }

  level = place % level_count
  index = (previous.first >> level) + place / level_count
  if index >= buckets.count_at(level) { return none }
  found = buckets.nth(index, level)
  if previous.first <= found.first { found } else { none }
}

// ## A number

fn number_size(number: u64) -> Size {
  claim 1 <= result <= 10 and result == leb128.encoding(Int(number)).size

  if number < 128 { 1 } else { (number.bit_width() + 6) / 7 }
}

fn read_number(edit input: cursor.Cursor) -> u64 fails Problem {
  claim every sent: u64 {
    if (old input.rest).starts_with(leb128.encoding(Int(sent))) {
      succeeds and result == sent and old input.rest == leb128.encoding(Int(sent)) + input.rest
    }
  }

  claim if succeeds { old input.rest == leb128.encoding(Int(result)) + input.rest }

  bytes = input.rest
  number = input.varint() catch e {
    fail if e.kind == :truncated { Problem.truncated } else { Problem.malformed }
  }

  size = bytes.size - input.rest.size
  is_padded = size > 1 and bytes[size - 1] == 0
  if is_padded { fail :malformed }
  proof unpadded_is_as_written(bytes, size)
  number
}

fn read_size(edit input: cursor.Cursor) -> Size fails Problem {
  claim every sent: Size {
    if (old input.rest).starts_with(leb128.encoding(sent)) {
      succeeds and result == sent and old input.rest == leb128.encoding(sent) + input.rest
    }
  }

  claim if succeeds { old input.rest == leb128.encoding(result) + input.rest }

  Size.of(read_number(edit input)) else fail :malformed
}
