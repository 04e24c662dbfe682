// Tests the built library as a C++ program sees it.
#include <cstdio>
#include <random>

#include "expect.hpp"
#include "helpers.hpp"
#include "latency.hpp"

namespace {

using latency::Counts;
using latency::Report;

void counts_go_in_and_come_out() {
  Report report = report_of({20'000, 20'100, UINT64_MAX});
  EXPECT(report.size() == 1 && report.total(0) == 3);

  auto buckets = report.buckets(0);
  EXPECT(buckets.size() == 2 && buckets[0].count == 2);
  EXPECT(buckets[0].delays.low == 19'968 && buckets[0].delays.high == 20'479);
  EXPECT(buckets[1].delays.high == UINT64_MAX);

  latency::DelayRange median = report.percentile(0, 500'000);
  EXPECT(median.low == 19'968 && median.high == 20'479);
}

void a_report_can_be_moved() {
  Report first = report_of({1, 2});
  Report second = std::move(first);
  EXPECT(second.total(0) == 2);
  second = report_of({3});
  EXPECT(second.total(0) == 1);
}

void a_named_report_that_was_moved_from_can_become_unnamed() {
  Report first;
  first.add("eu", counts_of({18'000}));
  Report constructed = std::move(first), assigned;
  EXPECT(constructed.size() == 1 && constructed.total("eu") == 1);
  assigned = std::move(constructed);
  EXPECT(assigned.size() == 1 && assigned.total("eu") == 1);

  for (Report *emptied : {&first, &constructed}) {
    emptied->add(counts_of({1, 2}));
    EXPECT(emptied->size() == 1 && emptied->total(0) == 2);
    EXPECT(is_refused(latency_Problem_no_such_histogram, [&] { emptied->name_at(0); }));
  }
}

// A collector hands over its running total each minute, and starts the next in the same variable.
void a_report_that_was_handed_over_counts_afresh() {
  Report this_minute, last_minute;
  for (int minute = 0; minute < 3; ++minute) {
    this_minute.combine(report_of({1, 2, 3}));
    last_minute = std::move(this_minute);
    EXPECT(last_minute.total(0) == 3);
  }
}

// Passes samples among a few reports in every way that C++ allows, and keeps count beside them.
void samples_are_only_where_they_were_put() {
  std::mt19937 random_bits(1);
  std::array<Report, 3> reports;
  std::array<int64_t, 3> totals{};
  for (int step = 0; step < 2000; ++step) {
    size_t to = random_bits() % 3, from = random_bits() % 3;
    switch (random_bits() % 5) {
      case 0:
        reports[to].combine(report_of({1}));
        ++totals[to];
        break;
      case 1:
        reports[to].combine(reports[from]);
        totals[to] += totals[from];
        break;
      case 2:
        reports[to] = std::move(reports[from]);
        totals[to] = std::exchange(totals[from], 0);
        break;
      case 3:
        reports[to] = Report(std::move(reports[from]));
        totals[to] = std::exchange(totals[from], 0);
        break;
      default:
        std::swap(reports[to], reports[from]);
        std::swap(totals[to], totals[from]);
    }
    for (size_t i = 0; i < reports.size(); ++i) {
      EXPECT(totals[i] == (reports[i].size() == 0 ? 0 : reports[i].total(0)));
    }
  }
}

void reports_combine_even_with_themselves() {
  Report sum;
  sum.combine(report_of({1, 2}));
  sum.combine(report_of({3}));
  sum.combine(sum);
  EXPECT(sum.total(0) == 6 && sum.percentile(0, 500'000).high == 2);

  Report report = report_of({18'000, 19'000, 21'000, 24'000, 250'000});
  report.combine(report);
  EXPECT(report.total(0) == 10);
}

void a_report_that_cannot_be_doubled_is_left_as_it_was() {
  const int64_t half = int64_t{1} << 62;
  Counts many{};
  many[latency::slot_of(18'000)] = half;

  Report report;
  report.add("a", counts_of({18'000}));
  report.add("b", many);
  EXPECT(is_refused(latency_Problem_total_too_large, [&] { report.combine(report); }));
  EXPECT(report.total("a") == 1 && report.total("b") == half);
}

void a_tight_message_keeps_its_slow_tail() {
  Report report = report_of({10'000, 11'000, 12'000, 13'000, 14'000, 15'000, 250'000});
  std::vector<uint8_t> message = report.encode(8, 100'000);
  Report received = Report::decode(message);
  EXPECT(message.size() == 8 && received.total(0) == 7 && received.buckets(0).size() == 2);

  latency::DelayRange slowest = received.percentile(0, 1'000'000);
  EXPECT(slowest.low == 249'856 && slowest.high == 253'951);

  EXPECT(is_refused(latency_Problem_allowance_too_small, [&] { report.encode(4, 100'000); }));
  EXPECT(is_refused(latency_Problem_truncated, [&] { Report::decode({}); }));
}

void bytes_that_encode_never_writes_throw() {
  auto decoding = [](std::vector<uint8_t> message) { return [=] { Report::decode(message); }; };
  EXPECT(is_refused(latency_Problem_unknown_version, decoding({3, 0})));
  EXPECT(is_refused(latency_Problem_malformed, decoding({1, 0x80, 0})));
  EXPECT(is_refused(latency_Problem_malformed, decoding({1, 1, 2, 3, 0, 3, 11})));
}

void bad_arguments_throw_and_change_nothing() {
  Report report = report_of({1});
  EXPECT(is_refused(latency_Problem_no_such_level, [&] { report.add(Counts{}, -1); }));
  EXPECT(is_refused(latency_Problem_too_many_buckets, [&] { report.add(Counts{}, 1); }));
  EXPECT(is_refused(latency_Problem_no_such_histogram, [&] { report.total(1); }));
  EXPECT(is_refused(latency_Problem_no_such_percentile, [&] { report.percentile(0, -1); }));
  EXPECT(is_refused(latency_Problem_no_samples, [&] { report_of({}).percentile(0, 0); }));
  EXPECT(is_refused(latency_Problem_no_such_histogram, [&] { report.buckets(INT64_MIN); }));

  Report pair = report_of({1});
  pair.add({});
  EXPECT(is_refused(latency_Problem_different_sizes, [&] { report.combine(pair); }));
  EXPECT(report.size() == 1 && report.total(0) == 1);

  latency::Error error(latency_Problem_no_such_level);
  EXPECT(std::string(error.what()) == "a level has to be from 0 to 10");
}

// Callers may have logged these, or sent them to each other.
void problems_keep_their_codes() {
  int code = 0;
  for (int problem : {latency_Problem_no_such_level, latency_Problem_too_many_buckets,
                      latency_Problem_total_too_large, latency_Problem_no_such_histogram,
                      latency_Problem_no_such_percentile, latency_Problem_no_samples,
                      latency_Problem_different_sizes, latency_Problem_allowance_too_small,
                      latency_Problem_unknown_version, latency_Problem_truncated,
                      latency_Problem_malformed, latency_Problem_negative_delay,
                      latency_Problem_bad_name, latency_Problem_other_kind}) {
    EXPECT(problem == code++);
  }
}

// A C caller writes these types out, and the generator names them in the order of the exports.
static_assert(std::is_same_v<decltype(latency_Report_position_of({}, {})), latency_IntOrProblem>);
static_assert(std::is_same_v<decltype(latency_Report_total({}, {})), latency_IntOrProblem_>);

// The code may have come from a log, or from a newer version of the library.
void an_unknown_problem_is_explained() {
  latency::Error error(latency_Problem_other_kind + 1);
  EXPECT(std::string(error.what()) == "that isn't a problem that this library knows");
}

}  // namespace

int main() {
  counts_go_in_and_come_out();
  a_report_can_be_moved();
  a_named_report_that_was_moved_from_can_become_unnamed();
  samples_are_only_where_they_were_put();
  a_report_that_was_handed_over_counts_afresh();
  reports_combine_even_with_themselves();
  a_report_that_cannot_be_doubled_is_left_as_it_was();
  a_tight_message_keeps_its_slow_tail();
  bytes_that_encode_never_writes_throw();
  bad_arguments_throw_and_change_nothing();
  problems_keep_their_codes();
  an_unknown_problem_is_explained();
  std::puts("The C++ tests passed.");
}
