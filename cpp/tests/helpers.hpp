// The ways of making, copying, comparing and timing reports that the C++ tests share. rules.cpp
// uses none of them, so that its checks stay independent.
#pragma once

#include <chrono>

#include "expect.hpp"
#include "latency.hpp"

inline latency::Counts counts_of(std::initializer_list<uint64_t> delays) {
  latency::Counts counts{};
  for (uint64_t delay : delays) ++counts[latency::slot_of(delay)];
  return counts;
}

// A report with one unnamed histogram.
inline latency::Report report_of(std::initializer_list<uint64_t> delays) {
  latency::Report report;
  report.add(counts_of(delays));
  return report;
}

inline latency::Report eu_and_us() {
  latency::Report report;
  report.add("us", counts_of({80'000, 90'000}));
  report.add("eu", counts_of({18'000, 19'000, 21'000, 24'000, 250'000}));
  return report;
}

inline latency::Report copy_of(const latency::Report &report) {
  latency::Report copy;
  copy.combine(report);
  return copy;
}

// Nothing is merged, so two reports are equal just when their messages are.
inline std::vector<uint8_t> message_of(const latency::Report &report) {
  return report.encode(SIZE_MAX, 100'000);
}

bool is_bad_name(auto call) { return is_refused(latency_Problem_bad_name, call); }

void expect_under_seconds(int limit, auto call) {
  auto start = std::chrono::steady_clock::now();
  call();
  std::chrono::duration<double> taken = std::chrono::steady_clock::now() - start;
  std::printf("A call took %.2f s of its %d.\n", taken.count(), limit);
  EXPECT(taken.count() < limit);
}
