// Checks that a number that's passed to the wrapper means just what was written, or else that the
// call is refused or doesn't compile.
#include <atomic>
#include <chrono>
#include <cstdio>
#include <functional>
#include <variant>

#include "expect.hpp"
#include "helpers.hpp"
#include "latency.hpp"

namespace {

using latency::Counts;
using latency::Report;
using latency::slot_of;

Report five_samples() { return report_of({18'000, 19'000, 21'000, 24'000, 250'000}); }

// Returns a copy of a report that has one histogram, with that one named `eu`.
Report named(const Report &report) {
  Report copy = copy_of(report);
  copy.assign_names({"eu"});
  return copy;
}

// ---- Examples ----

// It takes a template to ask whether a call compiles.
template <class R = Report, class Float = float>
void fractions_dont_compile() {
  EXPECT(!requires(R report) { report.percentile(0, 99.9); });
  EXPECT(!requires(R report) { report.percentile(0, 990e3); });
  EXPECT(!requires(R report) { report.percentile(0.0, 500'000); });
  EXPECT(!requires { slot_of(Float{0.025f}); });
  EXPECT(!requires(R report) { report.encode(64.0, 100'000); });
  EXPECT(!requires(R report) { report.encode(64, 0.1); });
  EXPECT(!requires(R report, Counts counts) { report.add(counts, 1.5); });
  EXPECT(!requires(R report) { report.total(0.5); });
  EXPECT(!requires(R report) { report.buckets(0.5); });
}

void whole_numbers_give_percentiles() {
  enum Region { nearby, overseas };
  Report report = five_samples();
  for (auto [low, high] : {report.percentile(0, 999'000), report.percentile(size_t{0}, 999'000),
                           report.percentile(nearby, 999'000)}) {
    EXPECT(low == 249'856 && high == 253'951);
  }
  EXPECT(report.percentile(0, 99).low == 17'920 && report.percentile(0, 99).high == 18'431);
}

// These are whole numbers that a template can easily turn away.
void whole_numbers_come_in_any_form() {
  struct Packet {
    uint32_t delay : 24;
  } packet{20'000};
  struct Timer {
    operator long() { return 20'000; }
  } timer;
  EXPECT(slot_of(packet.delay) == 327 && slot_of(timer) == 327);
  EXPECT(slot_of({20'000}) == 327 && slot_of({}) == 0);
  EXPECT(std::invoke(slot_of, 20'000) == 327);
}

void a_negative_allowance_is_too_small() {
  Report report = five_samples();
  const latency_Problem too_small = latency_Problem_allowance_too_small;
  EXPECT(is_refused(too_small, [&] { report.encode(40 - 44, 100'000); }));
  EXPECT(is_refused(too_small, [&] { report.encode(INT64_MIN, 100'000); }));

  std::vector<uint8_t> message = {0x01, 0x01, 0x05, 0x03, 0xe1, 0x1b, 0x03, 0x16,
                                  0x03, 0x2c, 0x03, 0x37, 0x03, 0xc5, 0x09};
  EXPECT(report.encode(64, 100'000) == message);
  EXPECT(report.encode(SIZE_MAX, UINT64_MAX) == message);
}

void a_negative_delay_is_refused() {
  const latency_Problem negative = latency_Problem_negative_delay;
  EXPECT(is_refused(negative, [] { slot_of(-3); }));
  EXPECT(is_refused(negative, [] { slot_of(INT64_MIN); }));
  EXPECT(is_refused(negative, [] { five_samples().encode(64, -1); }));
  EXPECT(std::string(latency::Error(negative).what()) == "a delay can't be negative");

  EXPECT(slot_of(0) == 0 && slot_of(int64_t{20'000}) == 327);
  EXPECT(slot_of(INT64_MAX) == 1023 && slot_of(UINT64_MAX) == 1023);
}

void negative_numbers_are_refused_in_order_and_before_a_small_allowance() {
  Report report = named(report_of({18'000}));
  EXPECT(is_refused(latency_Problem_allowance_too_small, [&] { report.encode(-1, -1); }));
  EXPECT(is_refused(latency_Problem_allowance_too_small, [&] { report.encode(-1, -1, "eu"); }));
  EXPECT(is_refused(latency_Problem_negative_delay, [&] { report.encode(0, -1); }));
  EXPECT(is_refused(latency_Problem_negative_delay, [&] { report.encode(0, -1, "eu"); }));
}

void a_large_number_keeps_its_high_bits() {
  const __int128_t huge = __int128_t{1} << 64;
  EXPECT(slot_of(huge + 3) == 1023);
  EXPECT(is_refused(latency_Problem_no_such_histogram, [&] { five_samples().total(huge); }));
  EXPECT(std::string(latency::Error(256).what()) == "that isn't a problem that this library knows");
}

// ---- Every parameter, with every type ----

// What a call returned, as a list of numbers, or else why it was refused.
using Numbers = std::vector<uint64_t>;
using Answer = std::variant<Numbers, latency_Problem>;

// A function that passes `n` in one call, and can be given just the types that the call compiles
// with. `numbers` lists the call's `result`.
#define PASSING(call, numbers)                                                \
  []([[maybe_unused]] Report &report, auto &n) -> decltype(call, Numbers()) { \
    auto result = call;                                                       \
    return numbers;                                                           \
  }

const Numbers one_count = {1};

auto buckets_of_new_name(const Report &report, auto &level)
    -> decltype(Report().add("us", one_count, level), report.buckets(0)) {
  Report copy = named(report);
  copy.add("us", one_count, level);
  return copy.buckets("us");
}

auto as_delay = PASSING(slot_of(n), Numbers{result});
auto as_level =
    PASSING((report.add(one_count, n), report.buckets(1)), Numbers{result[0].delays.high});
auto as_allowance = PASSING(report.encode(n, 100'000), Numbers(result.begin(), result.end()));
auto as_threshold = PASSING(report.encode(12, n), Numbers(result.begin(), result.end()));
auto as_total_position = PASSING(report.total(n), Numbers{uint64_t(result)});
auto as_buckets_position = PASSING(report.buckets(n), Numbers{result.size()});
auto as_percentile_position = PASSING(report.percentile(n, 999'000), Numbers{result.low});
auto as_per_million = PASSING(report.percentile(0, n), Numbers{result.low});
auto as_named_level = PASSING(buckets_of_new_name(report, n), Numbers{result[0].delays.high});
auto as_name_position = PASSING(named(report).name_at(n), Numbers{result.size()});
auto as_named_per_million = PASSING(named(report).percentile("eu", n), Numbers{result.low});
auto as_favoring_allowance =
    PASSING(report.encode(n, 100'000, "eu"), Numbers(result.begin(), result.end()));
auto as_favoring_threshold =
    PASSING(report.encode(12, n, "eu"), Numbers(result.begin(), result.end()));
auto as_code = PASSING(latency::Error(n), Numbers{result.problem});

// Every number that the wrapper takes is listed here.
void for_each_parameter(auto check) {
  [&](auto... parameters) { (check(parameters), ...); }(
      as_delay, as_level, as_allowance, as_threshold, as_total_position, as_buckets_position,
      as_percentile_position, as_per_million, as_named_level, as_name_position,
      as_named_per_million, as_favoring_allowance, as_favoring_threshold, as_code);
}

Answer answer(auto parameter, auto &&n) {
  Report report = five_samples();
  try {
    return parameter(report, n);
  } catch (const latency::Error &error) {
    EXPECT(message_of(report) == message_of(five_samples()));
    return error.problem;
  }
}

template <class... Types>
void no_parameter_takes() {
  for_each_parameter([](auto parameter) {
    EXPECT((!std::is_invocable_v<decltype(parameter), Report &, Types &> && ...));
  });
}

void only_whole_numbers_compile() {
  enum class Scoped { zero };
  no_parameter_takes<float, double, long double, const double, volatile float>();
  no_parameter_takes<std::atomic<double>, std::reference_wrapper<float>>();
  no_parameter_takes<Scoped, std::chrono::milliseconds, int *, std::atomic<int *>>();
#ifdef __SIZEOF_FLOAT128__
  no_parameter_takes<__float128>();
#endif
}

enum SignedEnum : int64_t {};
enum UnsignedEnum : uint64_t {};

void a_whole_number_means_the_same_in_any_type() {
  for_each_parameter([](auto parameter) {
    for (uint64_t n : {0, 1, 10, 11, 12, 15, 127}) {
      auto same_as = [&](auto &&...others) {
        return ((answer(parameter, others) == answer(parameter, n)) && ...);
      };
      volatile int changing = int(n);
      EXPECT(same_as(int8_t(n), uint8_t(n), char(n), short(n), int(n), unsigned(n), int64_t(n)));
      EXPECT(same_as(__int128_t(n), __uint128_t(n), SignedEnum(n), UnsignedEnum(n), changing));
      EXPECT(same_as(std::atomic<int>(int(n)), std::cref(n)));
      EXPECT(n > 1 || same_as(bool(n)));
    }
  });
}

// Calls `check` with each number that's close to 0, or to a power of two or its negative, in each
// type that can hold it.
template <class... Types>
void for_each_edge_in(auto check) {
  auto try_each_type = [&](__int128_t n) { ((Types(n) == n ? check(Types(n)) : void()), ...); };
  for (int n = -20; n <= 20; ++n) try_each_type(n);
  for (int bit = 5; bit <= 126; ++bit) {
    for (int offset : {-1, 0, 1}) {
      try_each_type((__int128_t{1} << bit) + offset);
      try_each_type(-(__int128_t{1} << bit) + offset);
    }
  }
}

void for_each_edge(auto check) {
  for_each_edge_in<int8_t, short, int, unsigned, int64_t, uint64_t, __int128_t, SignedEnum>(check);
}

// The five samples take 15 bytes as they are, and 5 in one bucket.
void a_message_is_never_over_its_allowance() {
  for_each_edge([](auto allowance) {
    Answer found = answer(as_allowance, allowance);
    EXPECT(answer(as_favoring_allowance, allowance) == found);
    __int128_t room = allowance;
    if (room < 5) return EXPECT(found == Answer(latency_Problem_allowance_too_small));
    int64_t size = std::ssize(std::get<Numbers>(found));
    EXPECT(room < 15 ? size <= room : size == 15);
  });
}

// Whether the call was refused, or for an Error's code, taken as one that the library doesn't know.
bool is_turned_away(auto parameter, auto &&n) {
  if constexpr (std::is_same_v<decltype(parameter), decltype(as_code)>) {
    return answer(parameter, n) == Answer(Numbers{UINT8_MAX});
  } else {
    return std::holds_alternative<latency_Problem>(answer(parameter, n));
  }
}

void no_parameter_takes_a_negative_number() {
  for_each_parameter([](auto parameter) {
    for_each_edge([&](auto n) { EXPECT(__int128_t{n} >= 0 || is_turned_away(parameter, n)); });
    EXPECT(is_turned_away(parameter, std::atomic<int>(-1)));
  });
}

// From 2^40 up, every delay is in the last bucket, every allowance is enough, and nothing else is
// in range. So a different answer would mean that the number had been cut down.
void every_huge_number_gets_the_same_answer() {
  for_each_parameter([](auto parameter) {
    Answer largest = answer(parameter, UINT64_MAX);
    for_each_edge([&](auto n) {
      EXPECT(__int128_t{n} < int64_t{1} << 40 || answer(parameter, n) == largest);
    });
    EXPECT(answer(parameter, __uint128_t{1} << 127) == largest);
  });
}

}  // namespace

int main() {
  whole_numbers_give_percentiles();
  whole_numbers_come_in_any_form();
  a_whole_number_means_the_same_in_any_type();
  only_whole_numbers_compile();
  fractions_dont_compile();
  a_message_is_never_over_its_allowance();
  a_negative_allowance_is_too_small();
  no_parameter_takes_a_negative_number();
  a_negative_delay_is_refused();
  negative_numbers_are_refused_in_order_and_before_a_small_allowance();
  every_huge_number_gets_the_same_answer();
  a_large_number_keeps_its_high_bits();
  std::puts("Every number meant what was written.");
}
