// The lemmas about a message's size.

part of wire

// ## A change to one part leaves the size of the rest alone

pub proof fn same_start_same_size(a: [Entry], b: [Entry], end: Int) {
  require histogram.is_in_order(a) and histogram.is_in_order(b)
  require 0 <= end <= min(a.size, b.size) and a[..end] == b[..end]

  claim entries_bytes(a, 0).size - entries_bytes(a, end).size
    == entries_bytes(b, 0).size - entries_bytes(b, end).size

  if end > 0 { same_start_same_size(a, b, end - 1) }
}

pub proof fn same_end_same_size(a: [Entry], b: [Entry], in_a: Int, in_b: Int) {
  require histogram.is_in_order(a) and histogram.is_in_order(b)
  require 0 <= in_a <= a.size and 0 <= in_b <= b.size and a[in_a..] == b[in_b..]
  require in_a == a.size or bucket_before(a, in_a) == bucket_before(b, in_b)
  decreases a.size - in_a

  claim entries_bytes(a, in_a).size == entries_bytes(b, in_b).size

  if in_a < a.size { same_end_same_size(a, b, in_a + 1, in_b + 1) }
}

pub proof fn one_histogram_changes(after: [Histogram], before: [Histogram], at: Int) {
  require 0 <= at < before.size and after.size == before.size
  require every i in 0..before.size { i == at or after[i] == before[i] }

  claim message_bytes(after).size - message_bytes(before).size
    == histogram_bytes(after[at]).size - histogram_bytes(before[at]).size

  prove before == before[..at] + [before[at]] + before[at + 1..]
  prove after == before[..at] + [after[at]] + before[at + 1..]
}

// ## No message is smaller than the one with a single bucket for each histogram

pub proof fn one_bucket_each_is_smallest(sent: [Histogram], originals: [Histogram]) {
  require sent.size == originals.size and every i in 0..sent.size {
    sent[i].total == originals[i].total
      and cover_of(sent[i].entries) == cover_of(originals[i].entries)
  }

  spec least = originals.sum(each => 1 + size_as_one_entry(each.entries))

  claim sent.flat_map(histogram_bytes).size >= least
  claim if every each in sent { each.entries.size <= 1 } {
    sent.flat_map(histogram_bytes).size == least
  }

  if sent.size >= 1 {
    spec last = sent.size - 1
    prove size_as_one_entry(sent[last].entries) == size_as_one_entry(originals[last].entries)
    one_bucket_is_smallest(sent[last])
    one_bucket_each_is_smallest(sent[..last], originals[..last])
  }
}

proof fn one_bucket_is_smallest(sent: Histogram) {
  claim histogram_bytes(sent).size >= 1 + size_as_one_entry(sent.entries)
  claim if sent.entries.size <= 1 {
    histogram_bytes(sent).size == 1 + size_as_one_entry(sent.entries)
  }

  one_entry_is_smallest(sent.entries)
}

proof fn one_entry_is_smallest(entries: [Entry]) {
  require histogram.is_in_order(entries) and total_of(entries) <= Int.max_value()

  claim entries_bytes(entries, 0).size >= size_as_one_entry(entries)
  claim if entries.size <= 1 { entries_bytes(entries, 0).size == size_as_one_entry(entries) }

  if entries.last() is some(last) {
    spec earlier = entries[..entries.size - 1]
    bytes_of_one_more(earlier, last, 0)
    if not earlier.is_empty() {
      one_entry_is_smallest(earlier)
      a_sum_is_no_longer(total_of(earlier) * 2 + 1, last.count * 2)
      a_wider_place_is_no_longer(cover_of(entries), cover_of(earlier))
      prove entry_bytes(last, bucket_before(earlier, earlier.size)).size
        >= leb128.encoding(last.count * 2).size
    }
  }
}

proof fn a_sum_is_no_longer(a: Int, b: Int) {
  require 0 <= a and 0 <= b and a + b < 1 << 64

  claim leb128.encoding(a + b).size <= leb128.encoding(a).size + leb128.encoding(b).size

  prove number_size(u64(a + b)) <= number_size(u64(a)) + number_size(u64(b))
}

proof fn a_wider_place_is_no_longer(outer: Bucket, inner: Bucket) {
  require outer.contains(inner)

  claim leb128.encoding(place_of(outer, buckets.whole)).size
    <= leb128.encoding(place_of(inner, buckets.whole)).size
}
