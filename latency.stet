// Packs latency histograms into a fixed number of bytes, and reads back bounds on their
// percentiles.

// A panic would abort the C++ program that made the call.
must not panic

import ./core/buckets

// How many buckets a histogram has at its finest.
export const slot_count = buckets.slot_count

// Returns which of the finest buckets counts a delay of this many microseconds.
export fn slot_of(delay: u64) -> Int { buckets.slot_of(delay) }
