// Checks the wrapper's promise that several threads may call one report's const methods at once.
#include <cstdio>
#include <latch>
#include <thread>

#include "expect.hpp"
#include "latency.hpp"

namespace {

using latency::Report;

constexpr int thread_count = 4, rounds = 10;

Report busy_report() {
  Report report;
  for (size_t i = 0; i < 3; ++i) {
    latency::Counts counts{};
    for (size_t slot = 300; slot < 450; slot += 1 + i) counts[slot] = 1 + slot * slot % 200;
    report.add(counts);
  }
  return report;
}

Report named_report() {
  Report report = busy_report();
  report.assign_names({"us", "eu/ranked", "eu/casual"});
  return report;
}

// Makes every call that only reads the report, and returns the answers as one list of numbers.
std::vector<uint64_t> read_everything(const Report &report) {
  std::vector<uint64_t> answers;
  for (int64_t i = 0; i < report.size(); ++i) {
    latency::DelayRange p99 = report.percentile(i, 990'000);
    answers.insert(answers.end(), {uint64_t(report.total(i)), p99.low, p99.high});
    for (auto [delays, count] : report.buckets(i)) {
      answers.insert(answers.end(), {delays.low, delays.high, uint64_t(count)});
    }
  }

  // These take no merges, fast ones, and slow ones.
  Report sum;
  for (size_t allowance : {1000, 200, 50}) {
    std::vector<uint8_t> message = report.encode(allowance, 120'000);
    answers.insert(answers.end(), message.begin(), message.end());
    sum.combine(report);
    sum.combine(Report::decode(message));
  }
  EXPECT(sum.total(0) == 6 * report.total(0));
  EXPECT(is_refused(latency_Problem_allowance_too_small, [&] { report.encode(1, 120'000); }));
  return answers;
}

// The same, with the calls that only a named report answers.
std::vector<uint64_t> read_by_name(const Report &report) {
  std::vector<uint64_t> answers = read_everything(report);
  for (int64_t i = 0; i < report.size(); ++i) EXPECT(report.position_of(report.name_at(i)) == i);
  answers.push_back(report.pool("eu/").percentile(0, 990'000).low);
  std::vector<uint8_t> message = report.encode(100, 120'000, "eu/ranked");
  answers.insert(answers.end(), message.begin(), message.end());
  return answers;
}

}  // namespace

int main() {
  // The threads are the first to read these reports, so they'd meet in any lazily filled cache.
  const Report shared = busy_report();
  const Report shared_named = named_report();
  const std::vector<uint64_t> alone = read_everything(busy_report());
  const std::vector<uint64_t> named_alone = read_by_name(named_report());

  std::latch start(thread_count);
  std::vector<std::thread> threads;
  for (int i = 0; i < thread_count; ++i) {
    threads.emplace_back([&] {
      start.arrive_and_wait();
      for (int round = 0; round < rounds; ++round) {
        EXPECT(read_everything(shared) == alone);
        EXPECT(read_by_name(shared_named) == named_alone);
      }
    });
  }
  for (std::thread &thread : threads) thread.join();
  std::puts("The threads agreed.");
}
