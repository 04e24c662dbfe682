// Why naming and pooling can refuse as soon as a running total is too large: the whole is no less.

part of latency

proof fn a_part_is_given_less(name: [u8], given: [[u8]], histograms: [Histogram], size: Int) {
  require 0 <= size <= given.size and histograms.size == given.size

  claim total_of(given_to(name, given[..size], histograms[..size]))
    <= total_of(given_to(name, given, histograms))

  if size < given.size {
    a_part_is_given_less(name, given[..given.size - 1], histograms[..given.size - 1], size)
  }
}

proof fn a_part_pools_less(report: Report, prefix: [u8], size: Int, end: Int) {
  require 0 <= size <= end <= report.names.size

  claim total_of(report.pooled(prefix, size)) <= total_of(report.pooled(prefix, end))

  if size < end { a_part_pools_less(report, prefix, size, end - 1) }
}
