// The lemmas about a message's bytes and its size.

part of wire

// ## Reading

pub proof fn bytes_of_one_more(entries: [Entry], added: Entry, from: Int) {
  require histogram.is_in_order(entries) and histogram.is_in_order(entries + [added])
  require 0 <= from <= entries.size
  decreases entries.size - from

  claim entries_bytes(entries + [added], from)
    == entries_bytes(entries, from) + entry_bytes(added, bucket_before(entries, entries.size))

  if from < entries.size { bytes_of_one_more(entries, added, from + 1) }
}

proof fn unpadded_is_as_written(bytes: [u8], size: Int) {
  require 1 <= size <= min(bytes.size, 10) and every i in 0..size - 1 { bytes[i] >= 128 }
  require bytes[size - 1] < 128 and (size == 1 or bytes[size - 1] != 0)
  require size < 10 or bytes[9] <= 1

  claim bytes[..size] == leb128.encoding(Int(leb128.value(bytes, size)))

  if size > 1 {
    unpadded_is_as_written(bytes[1..], size - 1)
    lowest_bits_come_first(bytes, size)
  }
}

proof fn lowest_bits_come_first(bytes: [u8], size: Int) {
  require 1 <= size <= min(bytes.size, 10) and (size < 10 or bytes[9] <= 1)

  claim leb128.value(bytes, size) % 128 == bytes[0] % 128
  claim leb128.value(bytes, size) / 128 == leb128.value(bytes[1..], size - 1)

  if size > 1 { lowest_bits_come_first(bytes, size - 1) }
}

// ## A message's size is the sum of its parts'

proof fn size_of_names(sent: [Name]) {
  claim sent.flat_map(name_bytes).size == sent.sum(name => 1 + name.size)

  if sent.size >= 1 { size_of_names(sent[..sent.size - 1]) }
}

pub proof fn shorter_parts_are_shorter(a: [Histogram], b: [Histogram]) {
  require a.size == b.size
  require every i in 0..a.size { histogram_bytes(a[i]).size <= histogram_bytes(b[i]).size }

  claim a.flat_map(histogram_bytes).size <= b.flat_map(histogram_bytes).size

  if a.size >= 1 { shorter_parts_are_shorter(a[..a.size - 1], b[..b.size - 1]) }
}

// ## A change to one part leaves the size of the rest alone

pub proof fn same_start_same_size(a: [Entry], b: [Entry], end: Int) {
  require histogram.is_in_order(a) and histogram.is_in_order(b)
  require 0 <= end <= min(a.size, b.size) and a[..end] == b[..end]

  claim entries_bytes(a, 0).size - entries_bytes(a, end).size
    == entries_bytes(b, 0).size - entries_bytes(b, end).size

  if end > 0 { same_start_same_size(a, b, end - 1) }
}

pub proof fn same_end_same_size(a: [Entry], b: [Entry], in_a: Int, in_b: Int) {
  require histogram.is_in_order(a) and histogram.is_in_order(b)
  require 0 <= in_a <= a.size and 0 <= in_b <= b.size and a[in_a..] == b[in_b..]
  require in_a == a.size or bucket_before(a, in_a) == bucket_before(b, in_b)
  decreases a.size - in_a

  claim entries_bytes(a, in_a).size == entries_bytes(b, in_b).size

  if in_a < a.size { same_end_same_size(a, b, in_a + 1, in_b + 1) }
}

pub proof fn one_histogram_changes(after: [Histogram], before: [Histogram], at: Int) {
  require 0 <= at < before.size and after.size == before.size
  require every i in 0..before.size { i == at or after[i] == before[i] }

  claim unnamed_bytes(after).size - unnamed_bytes(before).size
    == histogram_bytes(after[at]).size - histogram_bytes(before[at]).size

  prove before == before[..at] + [before[at]] + before[at + 1..]
  prove after == before[..at] + [after[at]] + before[at + 1..]
}

// ## A single bucket for each histogram takes few bytes

// A histogram with one entry needs a byte to say so, 10 at most for its count, and 2 for its place.
pub proof fn merged_message_is_small(histograms: [Histogram]) {
  require histograms.size <= 1 << 48 and every each in histograms { each.entries.size <= 1 }

  claim unnamed_bytes(histograms).size <= 8 + 13 * histograms.size

  prove leb128.encoding(histograms.size).size <= 7

  merged_histograms_are_small(histograms)
}

proof fn merged_histograms_are_small(histograms: [Histogram]) {
  require every each in histograms { each.entries.size <= 1 }

  claim histograms.flat_map(histogram_bytes).size <= 13 * histograms.size

  if histograms.last() is some(last) {
    merged_histogram_is_small(last)
    merged_histograms_are_small(histograms[..histograms.size - 1])
  }
}

proof fn merged_histogram_is_small(sent: Histogram) {
  require sent.entries.size <= 1

  claim histogram_bytes(sent).size <= 13
}

// ## No message is smaller than the one with a single bucket for each histogram

pub proof fn one_bucket_each_is_smallest(sent: [Histogram], originals: [Histogram]) {
  require sent.size == originals.size and every i in 0..sent.size {
    sent[i].total == originals[i].total
      and cover_of(sent[i].entries) == cover_of(originals[i].entries)
  }

  spec least = originals.sum(each => 1 + size_as_one_entry(each.entries))

  claim sent.flat_map(histogram_bytes).size >= least
  claim if every each in sent { each.entries.size <= 1 } {
    sent.flat_map(histogram_bytes).size == least
  }

  if sent.size >= 1 {
    spec last = sent.size - 1
    prove size_as_one_entry(sent[last].entries) == size_as_one_entry(originals[last].entries)
    one_bucket_is_smallest(sent[last])
    one_bucket_each_is_smallest(sent[..last], originals[..last])
  }
}

proof fn one_bucket_is_smallest(sent: Histogram) {
  claim histogram_bytes(sent).size >= 1 + size_as_one_entry(sent.entries)
  claim if sent.entries.size <= 1 {
    histogram_bytes(sent).size == 1 + size_as_one_entry(sent.entries)
  }

  one_entry_is_smallest(sent.entries)
}

proof fn one_entry_is_smallest(entries: [Entry]) {
  require histogram.is_in_order(entries) and total_of(entries) <= Int.max_value()

  claim entries_bytes(entries, 0).size >= size_as_one_entry(entries)
  claim if entries.size <= 1 { entries_bytes(entries, 0).size == size_as_one_entry(entries) }

  if entries.last() is some(last) {
    spec earlier = entries[..entries.size - 1]
    bytes_of_one_more(earlier, last, 0)
    if not earlier.is_empty() {
      one_entry_is_smallest(earlier)
      a_sum_is_no_longer(total_of(earlier) * 2 + 1, last.count * 2)
      a_wider_place_is_no_longer(cover_of(entries), cover_of(earlier))
      prove entry_bytes(last, bucket_before(earlier, earlier.size)).size
        >= leb128.encoding(last.count * 2).size
    }
  }
}

proof fn a_sum_is_no_longer(a: Int, b: Int) {
  require 0 <= a and 0 <= b and a + b < 1 << 64

  claim leb128.encoding(a + b).size <= leb128.encoding(a).size + leb128.encoding(b).size

  prove number_size(u64(a + b)) <= number_size(u64(a)) + number_size(u64(b))
}

proof fn a_wider_place_is_no_longer(outer: Bucket, inner: Bucket) {
  require outer.contains(inner)

  claim leb128.encoding(place_of(outer, buckets.whole)).size
    <= leb128.encoding(place_of(inner, buckets.whole)).size
}
