// The one list of the wrapper's calls that take a name or a prefix.
#pragma once

#include <functional>

#include "helpers.hpp"
#include "latency.hpp"

struct NameCall {
  // Returns a report of the kind that the call is for.
  latency::Report (*make_report)();

  // Makes the call, and returns whether it did to that report what it does for the name `eu`.
  std::function<bool(latency::Report &)> reads_as_eu;
};

inline latency::Report one_unnamed() { return report_of({18'000}); }

// Each call is passed the name with its own type, const or not. The name has to outlive the list.
std::vector<NameCall> calls_with(auto &name) {
  using latency::Report;
  return {
      {eu_and_us,
       [&](Report &report) {
         report.add(name, latency::Counts{1});
         return report.size() == 2 && report.total("eu") == 6;
       }},
      {eu_and_us, [&](Report &report) { return report.position_of(name) == 0; }},
      {eu_and_us, [&](Report &report) { return report.total(name) == 5; }},
      {eu_and_us, [&](Report &report) { return report.percentile(name, 500'000).low == 20'992; }},
      {eu_and_us, [&](Report &report) { return report.buckets(name).size() == 5; }},
      {eu_and_us, [&](Report &report) { return report.pool(name).total(0) == 5; }},
      {eu_and_us,
       [&](Report &report) {
         return report.encode(26, 100'000, name) == report.encode(26, 100'000, std::string("eu"));
       }},
      {one_unnamed,
       [&](Report &report) {
         report.assign_names({name});
         return report.name_at(0) == "eu";
       }},
  };
}

// The call has to refuse its name, and change nothing.
inline void expect_bad_name(const NameCall &call, latency::Report report) {
  const std::vector<uint8_t> before = message_of(report);
  EXPECT(is_bad_name([&] { call.reads_as_eu(report); }));
  EXPECT(message_of(report) == before);
}
