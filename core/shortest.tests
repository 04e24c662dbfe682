test "a merge that saves only a byte of the number of entries is made" {
  // Merging the first two saves a byte of counts, and adds one for the third's place.
  original = histogram.from_counts(List.filled(128, u64(1)), 0)
  shortest = by_fast_merges(original, 1)
  expect shortest.entries.size == 127
  expect wire.write([shortest]).size == wire.write([original]).size - 1
}
