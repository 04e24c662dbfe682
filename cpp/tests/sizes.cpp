// Checks that the wrapper refuses a negative size, such as the -1 that a failed read returns.
#include <cstdio>
#include <ranges>

#include "expect.hpp"
#include "helpers.hpp"
#include "latency.hpp"
#include "name_calls.hpp"

namespace {

using latency::Counts;
using latency::Report;

const uint8_t buffer[256] = {};
const Counts counts = {1, 2};

// ---- Examples ----

void a_failed_read_is_refused() {
  for (int64_t size : {int64_t{-1}, INT64_MIN}) {
    EXPECT(is_refused(latency_Problem_malformed, [&] { Report::decode(std::span(buffer, size)); }));
  }
  EXPECT(is_refused(latency_Problem_truncated, [] { Report::decode(std::span(buffer, 0)); }));
}

void counts_and_names_of_size_minus_one_are_refused() {
  const int64_t size = -1;
  Report named = eu_and_us(), unnamed = one_unnamed();

  std::span bad_counts(counts.data(), size);
  EXPECT(is_refused(latency_Problem_too_many_buckets, [&] { unnamed.add(bad_counts); }));
  EXPECT(is_refused(latency_Problem_too_many_buckets, [&] { named.add("eu", bad_counts); }));

  std::string_view name("eu", size);
  for (const NameCall &call : calls_with(name)) expect_bad_name(call, call.make_report());

  EXPECT(message_of(named) == message_of(eu_and_us()));
  EXPECT(message_of(unnamed) == message_of(one_unnamed()));
}

// ---- Every parameter that has a size, with every kind of negative one ----

bool is_too_many(auto call) { return is_refused(latency_Problem_too_many_buckets, call); }
bool is_other_size(auto call) { return is_refused(latency_Problem_different_sizes, call); }

// Every message or list that the wrapper takes is listed here, and every string in `calls_with`.
void expect_refused_everywhere(size_t size) {
  Report named = eu_and_us(), unnamed = one_unnamed(), empty;

  EXPECT(is_refused(latency_Problem_malformed, [&] { Report::decode({buffer, size}); }));

  for (Report *report : {&named, &unnamed, &empty}) {
    EXPECT(is_too_many([&] { report->add({counts.data(), size}); }));
    EXPECT(is_too_many([&] { report->add("us", {counts.data(), size}, 3); }));

    std::string_view name("eu", size);
    for (const NameCall &call : calls_with(name)) expect_bad_name(call, copy_of(*report));
    EXPECT(is_bad_name([&] { report->assign_names(std::array{name}); }));

    const std::string_view one_name[] = {"eu"};
    std::span names(one_name, size);
    auto viewed = names | std::views::transform([](std::string_view each) { return each; });
    EXPECT(is_other_size([&] { report->assign_names(names); }));
    EXPECT(is_other_size([&] { report->assign_names(viewed); }));
  }

  EXPECT(message_of(named) == message_of(eu_and_us()));
  EXPECT(message_of(unnamed) == message_of(one_unnamed()));
  EXPECT(empty.size() == 0);
}

// Some of these look small once they're cut to 32 bits, or multiplied by an item's size.
void no_parameter_takes_a_negative_size() {
  for (int bit = 0; bit <= 63; ++bit) {
    for (size_t offset : {0, 1, 2}) {
      size_t size = offset - (size_t{1} << bit);
      if (size > INT64_MAX) expect_refused_everywhere(size);
    }
  }
}

}  // namespace

int main() {
  no_parameter_takes_a_negative_size();
  a_failed_read_is_refused();
  counts_and_names_of_size_minus_one_are_refused();
  std::puts("Every negative size was refused.");
}
