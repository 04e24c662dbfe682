// Calls every export that takes a number with the edges of its C type. Each call has to return,
// whether or not it's refused. The proofs don't cover this, since a number that's outside its Stet
// type aborts the program before the proved code is reached.
#include <cstdio>

#include "expect.hpp"
#include "latency.hpp"

namespace {

using latency::Report;

// As unsigned numbers, the negative ones are the largest that there are.
constexpr int64_t edges[] = {INT64_MIN, -1, 0, 1, 10, 11, 1024, 1'000'000, 1'000'001, INT64_MAX};

template <class Call>
void expect_return(Call call) {
  try {
    call();
  } catch (const latency::Error &) {
  }
}

void try_each_call(int64_t a, int64_t b) {
  Report report;
  report.add(std::vector<uint64_t>{1, 0, 1});

  EXPECT(latency::slot_of(uint64_t(a)) < latency_slot_count);
  expect_return([&] { report.add(std::vector<uint64_t>{1, uint64_t(a)}, b); });
  expect_return([&] { report.encode(uint64_t(a), uint64_t(b)); });
  expect_return([&] { report.total(a); });
  expect_return([&] { report.percentile(a, b); });
  expect_return([&] { report.buckets(a); });

  Report named;
  named.add("eu", std::vector<uint64_t>{1, 0, 1});
  expect_return([&] { named.add("eu", std::vector<uint64_t>{1, uint64_t(a)}, b); });
  expect_return([&] { named.encode(uint64_t(a), uint64_t(b)); });
  expect_return([&] { named.name_at(a); });
  named.add("us", std::vector<uint64_t>{1, 0, 1});
  expect_return([&] { named.encode(uint64_t(a), uint64_t(b), "eu"); });
}

}  // namespace

int main() {
  for (int64_t a : edges) {
    for (int64_t b : edges) try_each_call(a, b);
  }
  for (int code = 0; code <= UINT8_MAX; ++code) EXPECT(latency_explain(code).size > 0);
  std::puts("Every call returned.");
}
