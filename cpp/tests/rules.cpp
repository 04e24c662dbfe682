// Checks the spec's rules from outside, against the raw samples of made-up matches, and then sends
// the largest histograms that there can be. It shares no code with the library or its claims.
#include <algorithm>
#include <cstdio>
#include <optional>
#include <random>

#include "expect.hpp"
#include "latency.hpp"

namespace {

using latency::BucketCount;
using latency::Report;
using latency::slot_of;

std::mt19937_64 random_bits(1);

uint64_t below(uint64_t limit) { return random_bits() % limit; }

// A report, and the sorted samples of each of its histograms.
struct Measured {
  Report report;
  std::vector<std::vector<uint64_t>> samples;
};

// Each histogram has a crowded middle and a long tail, and some are coarse or empty.
Measured play_match(int histograms) {
  Measured match;
  for (int i = 0; i < histograms; ++i) {
    uint64_t typical = 1 + below(uint64_t{1} << below(18));
    std::vector<uint64_t> delays(below(5) == 0 ? below(3) : below(2000));
    for (uint64_t &delay : delays) {
      delay = typical + below(typical) + below(typical);
      if (below(30) == 0) delay += below(typical << below(8));
    }
    std::ranges::sort(delays);

    int level = below(4) == 0 ? static_cast<int>(below(11)) : 0;
    std::vector<uint64_t> counts(latency_slot_count >> level);
    for (uint64_t delay : delays) ++counts[slot_of(delay) >> level];
    match.report.add(counts, level);
    match.samples.push_back(delays);
  }
  return match;
}

std::optional<Report> send(const Report &report, size_t allowance, uint64_t threshold) {
  std::vector<uint8_t> message;
  auto encode = [&] { message = report.encode(allowance, threshold); };
  if (is_refused(latency_Problem_allowance_too_small, encode)) return std::nullopt;
  EXPECT(message.size() <= allowance);
  return Report::decode(message);
}

void expect_honest(const Report &report, const std::vector<std::vector<uint64_t>> &samples) {
  EXPECT(report.size() == std::ssize(samples));
  for (int64_t i = 0; i < report.size(); ++i) {
    EXPECT(report.total(i) == std::ssize(samples[i]));
    if (samples[i].empty()) continue;
    for (int64_t share : {0, 1, 100'000, 500'000, 900'000, 990'000, 999'000, 1'000'000}) {
      int64_t rank = std::max<int64_t>(1, (std::ssize(samples[i]) * share + 999'999) / 1'000'000);
      latency::DelayRange range = report.percentile(i, share);
      EXPECT(range.low <= samples[i][rank - 1] && samples[i][rank - 1] <= range.high);
    }
  }
}

// Every histogram's slow buckets, as one list of numbers.
std::vector<uint64_t> slow_buckets(const Report &report, uint64_t threshold) {
  std::vector<uint64_t> found;
  for (int64_t i = 0; i < report.size(); ++i) {
    for (auto [delays, count] : report.buckets(i)) {
      if (delays.high <= threshold) continue;
      found.insert(found.end(), {uint64_t(i), delays.low, delays.high, uint64_t(count)});
    }
  }
  return found;
}

// Whether two buckets of one histogram are inside a bucket that's wholly below the threshold.
bool has_fast_merge(const Report &report, uint64_t threshold) {
  for (int64_t i = 0; i < report.size(); ++i) {
    std::vector<BucketCount> buckets = report.buckets(i);
    for (size_t a = 0; a < buckets.size(); ++a) {
      for (size_t b = 0; b < a; ++b) {
        size_t first = slot_of(std::min(buckets[a].delays.low, buckets[b].delays.low));
        size_t last = slot_of(std::max(buckets[a].delays.high, buckets[b].delays.high));
        int level = 0;
        while (first >> level != last >> level) ++level;
        size_t end = ((first >> level) + 1) << level;
        if (end <= slot_of(threshold + 1)) return true;
      }
    }
  }
  return false;
}

// Tries every allowance, from none up to enough for everything.
void expect_rules_at_every_allowance(const Measured &match, uint64_t threshold) {
  std::vector<uint8_t> exact = match.report.encode(SIZE_MAX, threshold);
  bool has_fitted = false, has_kept_tail = false;
  for (size_t allowance = 0; allowance <= exact.size(); ++allowance) {
    std::optional<Report> received = send(match.report, allowance, threshold);

    // More room never costs the message, or its tail.
    EXPECT(received || !has_fitted);
    if (!received) continue;
    bool keeps_tail = slow_buckets(*received, threshold) == slow_buckets(match.report, threshold);
    EXPECT(keeps_tail || !has_kept_tail);
    has_fitted = true;
    has_kept_tail = keeps_tail;

    EXPECT(keeps_tail || !has_fast_merge(*received, threshold));
    expect_honest(*received, match.samples);
  }
  EXPECT(has_kept_tail && match.report.encode(exact.size(), threshold) == exact);
}

// Sends matches at different coarseness, combines them, and sends the sum on again.
void the_rules_hold_through_a_relay() {
  int histograms = 1 + static_cast<int>(below(3));
  uint64_t threshold = below(uint64_t{1} << below(20));

  Measured sum{Report(), std::vector<std::vector<uint64_t>>(histograms)};
  for (int round = 0; round < 3; ++round) {
    Measured match = play_match(histograms);
    expect_rules_at_every_allowance(match, threshold);

    sum.report.combine(send(match.report, 8 + 13 * histograms + below(100), threshold).value());
    for (int i = 0; i < histograms; ++i) {
      sum.samples[i].insert(sum.samples[i].end(), match.samples[i].begin(), match.samples[i].end());
      std::ranges::sort(sum.samples[i]);
    }
  }
  expect_rules_at_every_allowance(sum, threshold);
}

// Every bucket of every level has samples, and the totals are close to their limit.
void the_fullest_histograms_fit() {
  const int histograms = 200;
  const int64_t buckets = 2 * latency_slot_count - 1, count = INT64_MAX / buckets;

  Report sum;
  for (int level = 0; level <= 10; ++level) {
    Report layer;
    std::vector<uint64_t> counts(latency_slot_count >> level, count);
    for (int i = 0; i < histograms; ++i) layer.add(counts, level);
    sum.combine(layer);
  }
  EXPECT(std::ssize(sum.buckets(0)) == buckets);

  for (size_t allowance : {size_t{8 + 13 * histograms}, size_t{65'536}, SIZE_MAX}) {
    for (uint64_t threshold : {uint64_t{0}, uint64_t{100'000}, UINT64_MAX - 1, UINT64_MAX}) {
      Report received = send(sum, allowance, threshold).value();
      for (int i = 0; i < histograms; ++i) EXPECT(received.total(i) == buckets * count);
    }
  }
  EXPECT(is_refused(latency_Problem_total_too_large, [&] { sum.combine(sum); }));
}

}  // namespace

int main() {
  for (int run = 0; run < 30; ++run) the_rules_hold_through_a_relay();
  the_fullest_histograms_fit();
  std::puts("The rules held.");
}
