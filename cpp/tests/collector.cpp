// Checks that a collector with thousands of names takes small messages quickly.
#include "expect.hpp"
#include "helpers.hpp"
#include "latency.hpp"

using latency::Report;

int main() {
  const int name_count = 5'000, message_count = 100'000;
  const std::vector<uint64_t> busy(200, 1), one_sample = {0, 1};

  Report collector;
  std::vector<std::vector<uint8_t>> messages;
  for (int i = 0; i < name_count; ++i) {
    std::string name = "region/" + std::to_string(i);
    collector.add(name, busy);
    Report match;
    match.add(name, one_sample);
    messages.push_back(match.encode(64, 100'000));
  }

  expect_under_seconds(10, [&] {
    for (int i = 0; i < message_count; ++i) {
      collector.combine(Report::decode(messages[i % name_count]));
    }
  });

  // All of it can be pooled, and sent on as tightly as it's promised to fit.
  size_t allowance = 8;
  for (int i = 0; i < name_count; ++i) allowance += 13 + 1 + collector.name_at(i).size();
  Report relayed = Report::decode(collector.encode(allowance, 100'000));
  EXPECT(collector.size() == name_count && collector.pool("").total(0) == 220 * name_count);
  for (int i = 0; i < name_count; ++i) {
    EXPECT(collector.total(i) == 220 && relayed.total(collector.name_at(i)) == 220);
  }
}
