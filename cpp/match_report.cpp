// Three game servers each report a made-up match, with different allowances. A collector combines
// their messages, and prints each percentile's range beside its true value.
#include <algorithm>
#include <cstdio>
#include <random>

#include "latency.hpp"

namespace {

struct Region {
  const char *name;
  uint64_t best_delay;
};

// Each has a histogram, which is known by the region's name.
constexpr std::array<Region, 2> regions = {{{"nearby", 12'000}, {"overseas", 55'000}}};

constexpr uint64_t slow_threshold = 120'000;
constexpr int packets_per_region = 200'000;

std::mt19937_64 random_bits(1);

// Only a demo would keep these. They're here to check the ranges against.
std::array<std::vector<uint64_t>, regions.size()> every_delay;

// Most packets meet a little jitter, and about one in eighty gets stuck.
uint64_t measure_packet(const Region &region) {
  uint64_t delay = region.best_delay + random_bits() % 15'000 + random_bits() % 15'000;
  return random_bits() % 80 == 0 ? delay + random_bits() % 200'000 : delay;
}

// The game server's side.
std::vector<uint8_t> play_match(size_t allowance) {
  latency::Report report;
  for (size_t i = 0; i < regions.size(); ++i) {
    latency::Counts counts{};
    for (int packet = 0; packet < packets_per_region; ++packet) {
      uint64_t delay = measure_packet(regions[i]);
      ++counts[latency::slot_of(delay)];
      every_delay[i].push_back(delay);
    }
    report.add(regions[i].name, counts);
  }
  return report.encode(allowance, slow_threshold);
}

// Prints one histogram's percentiles, and returns whether each range has the true value.
bool print_region(const latency::Report &report, size_t i) {
  std::vector<uint64_t> &delays = every_delay[i];
  std::ranges::sort(delays);
  const char *name = regions[i].name;
  std::printf("\n%s, %lld packets\n", name, static_cast<long long>(report.total(name)));

  bool is_honest = true;
  for (uint64_t per_million : {500'000, 900'000, 995'000, 999'000}) {
    latency::DelayRange range = report.percentile(name, per_million);
    uint64_t truth = delays[(delays.size() * per_million + 999'999) / 1'000'000 - 1];
    std::printf("  p%-4g %5.1f to %5.1f ms  (truly %5.1f)\n", per_million / 1e4, range.low / 1e3,
                range.high / 1e3, truth / 1e3);
    is_honest &= range.low <= truth && truth <= range.high;
  }
  return is_honest;
}

}  // namespace

int main() {
  latency::Report all_matches;
  for (size_t allowance : {512, 256, 192}) {
    std::vector<uint8_t> message = play_match(allowance);
    std::printf("sent %zu bytes of %zu\n", message.size(), allowance);
    all_matches.combine(latency::Report::decode(message));
  }

  bool is_honest = true;
  for (size_t i = 0; i < regions.size(); ++i) is_honest &= print_region(all_matches, i);
  return is_honest ? 0 : 1;
}
