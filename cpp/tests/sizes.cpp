// Checks that the wrapper refuses a negative size, such as the -1 that a failed read returns.
#include <cstdio>

#include "expect.hpp"
#include "latency.hpp"

namespace {

using latency::Counts;
using latency::Report;

const uint8_t buffer[256] = {};
const Counts counts = {1, 2};

Report unnamed_report() {
  Report report;
  report.add(counts);
  return report;
}

Report named_report() {
  Report report;
  report.add("eu", counts);
  return report;
}

std::vector<uint8_t> message_of(const Report &report) { return report.encode(SIZE_MAX, 100'000); }

void a_failed_read_is_refused() {
  for (int64_t size : {int64_t{-1}, INT64_MIN}) {
    EXPECT(is_refused(latency_Problem_malformed, [&] { Report::decode(std::span(buffer, size)); }));
  }
  EXPECT(is_refused(latency_Problem_truncated, [] { Report::decode(std::span(buffer, 0)); }));
}

void counts_and_names_of_size_minus_one_are_refused() {
  const int64_t size = -1;
  Report named = named_report(), unnamed = unnamed_report();

  std::span bad_counts(counts.data(), size);
  EXPECT(is_refused(latency_Problem_too_many_buckets, [&] { unnamed.add(bad_counts); }));
  EXPECT(is_refused(latency_Problem_too_many_buckets, [&] { named.add("eu", bad_counts); }));

  std::string_view name("eu", size);
  EXPECT(is_refused(latency_Problem_bad_name, [&] { named.add(name, counts); }));
  EXPECT(is_refused(latency_Problem_bad_name, [&] { named.total(name); }));
  EXPECT(is_refused(latency_Problem_bad_name, [&] { unnamed.assign_names({name}); }));
  EXPECT(is_refused(latency_Problem_bad_name, [&] { named.pool(name); }));
  EXPECT(is_refused(latency_Problem_bad_name, [&] { named.encode(64, 100'000, name); }));

  EXPECT(message_of(named) == message_of(named_report()));
  EXPECT(message_of(unnamed) == message_of(unnamed_report()));
}

}  // namespace

int main() {
  a_failed_read_is_refused();
  counts_and_names_of_size_minus_one_are_refused();
  std::puts("Every negative size was refused.");
}
