// Checks that reports with hundreds of thousands of names are combined and named quickly.
#include <random>

#include "expect.hpp"
#include "helpers.hpp"
#include "latency.hpp"

namespace {

using latency::Report;
using Names = std::vector<std::string>;

const int name_count = 200'000;

// Returns `name_count` names in order, each a prefix and a number of six digits.
Names numbered(const std::string &prefix, int first = 0, int step = 1) {
  Names names;
  for (int i = 0; i < name_count; ++i) {
    names.push_back(prefix + std::to_string(1'000'000 + first + i * step).substr(1));
  }
  return names;
}

// Unlike `counts_of`, this stops at the last bucket that has samples, so it's quicker to add.
std::vector<uint64_t> samples_at(int delay_in_ms, uint64_t count = 1) {
  std::vector<uint64_t> counts(latency::slot_of(delay_in_ms * 1000) + 1);
  counts.back() = count;
  return counts;
}

// The names have to be in order, or adding them one at a time is slow.
Report one_sample_each(const Names &names, int delay_in_ms) {
  const std::vector<uint64_t> counts = samples_at(delay_in_ms);
  Report report;
  for (const std::string &name : names) report.add(name, counts);
  return report;
}

void expect_quick(auto call) { expect_under_seconds(5, call); }

// Returns the sum, which has to be the same, and quick, either way round.
Report sum_of(const Report &a, const Report &b) {
  Report into_a = copy_of(a), into_b = copy_of(b);
  expect_quick([&] { into_a.combine(b); });
  expect_quick([&] { into_b.combine(a); });
  EXPECT(message_of(into_a) == message_of(into_b));
  return into_a;
}

// ---- Examples ----

void two_collectors_combine_either_way_round(const Names &first, const Names &second) {
  Report sum = sum_of(one_sample_each(first, 18), one_sample_each(second, 80));
  EXPECT(sum.size() == 2 * name_count);
  for (int i = 0; i < name_count; ++i) {
    EXPECT(sum.total(first[i]) == 1 && sum.percentile(first[i], 0).low == 17'920);
    EXPECT(sum.total(second[i]) == 1 && sum.percentile(second[i], 0).low == 79'872);
  }
}

void one_total_that_is_too_large_changes_neither_collector() {
  Report eu = one_sample_each(numbered("eu/"), 18), us = one_sample_each(numbered("us/"), 80);
  for (Report *report : {&eu, &us}) report->add("zz", samples_at(18, uint64_t{1} << 62));
  const std::vector<uint8_t> eu_before = message_of(eu), us_before = message_of(us);

  EXPECT(is_refused(latency_Problem_total_too_large, [&] { eu.combine(us); }));
  EXPECT(is_refused(latency_Problem_total_too_large, [&] { us.combine(eu); }));
  EXPECT(eu.size() == name_count + 1 && message_of(eu) == eu_before);
  EXPECT(us.size() == name_count + 1 && message_of(us) == us_before);
}

// The histogram at position i has i + 1 samples.
Report unnamed_report() {
  Report report;
  for (int i = 0; i < name_count; ++i) report.add(samples_at(18, i + 1));
  return report;
}

void names_are_given_in_reverse() {
  Report report = unnamed_report();
  Names names = numbered("eu/");
  std::ranges::reverse(names);

  expect_quick([&] { report.assign_names(names); });
  EXPECT(report.name_at(0) == "eu/000000" && report.total(0) == name_count);
  EXPECT(report.total("eu/199999") == 1);
}

// ---- Any order ----

std::mt19937 random_bits(1);

// Cuts the names into runs of this length, and shuffles the runs.
Names shuffled_in_runs(const Names &names, int run) {
  std::vector<int> starts;
  for (int start = 0; start < name_count; start += run) starts.push_back(start);
  std::ranges::shuffle(starts, random_bits);

  Names shuffled;
  for (int start : starts) shuffled.insert(shuffled.end(), &names[start], &names[start] + run);
  return shuffled;
}

// The names are split between two reports, which have a tenth of them in common.
void any_split_is_combined_quickly(const Names &names, int first_size) {
  Names first(names.begin(), names.begin() + first_size);
  Names second(names.begin() + first_size - name_count / 10, names.end());
  std::ranges::sort(first);
  std::ranges::sort(second);

  Report sum = sum_of(one_sample_each(first, 18), one_sample_each(second, 80));
  EXPECT(sum.size() == name_count);
  for (int i = 0; i < name_count; ++i) {
    EXPECT(sum.total(names[i]) == (i < first_size) + (i >= first_size - name_count / 10));
  }
}

void any_order_is_named_quickly(const Names &names) {
  Report report = unnamed_report();
  expect_quick([&] { report.assign_names(names); });
  for (int i = 0; i < name_count; ++i) EXPECT(report.total(names[i]) == i + 1);
}

// Being quick for large reports mustn't make a small one cost as much as the collector is large.
void a_large_collector_takes_small_messages_quickly() {
  const Names names = numbered("eu/"), later_names = numbered("us/");
  Report collector = one_sample_each(names, 18);
  expect_quick([&] {
    for (int i = 0; i < name_count; i += 4) {
      collector.combine(one_sample_each({names[i], later_names[i]}, 18));
    }
  });
  EXPECT(collector.pool("").total(0) == name_count + name_count / 2);
}

}  // namespace

int main() {
  for (int run : {1, 100, 20'000}) {
    Names names = shuffled_in_runs(numbered("eu/"), run);
    any_order_is_named_quickly(names);
    for (int tenths : {1, 5, 9}) any_split_is_combined_quickly(names, name_count / 10 * tenths);
  }
  a_large_collector_takes_small_messages_quickly();

  two_collectors_combine_either_way_round(numbered("eu/"), numbered("us/"));
  two_collectors_combine_either_way_round(numbered("eu/", 0, 2), numbered("eu/", 1, 2));
  one_total_that_is_too_large_changes_neither_collector();
  names_are_given_in_reverse();
}
