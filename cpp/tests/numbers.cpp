// Checks that a number that's passed to the wrapper means just what was written, or else that the
// call is refused or doesn't compile.
#include <cstdio>

#include "expect.hpp"
#include "latency.hpp"

namespace {

using latency::Counts;
using latency::Report;
using latency::slot_of;

// It takes a template to ask whether a call compiles.
template <class R = Report, class Float = float>
void fractions_dont_compile() {
  EXPECT(!requires(R report) { report.percentile(0, 99.9); });
  EXPECT(!requires(R report) { report.percentile(0, 990e3); });
  EXPECT(!requires(R report) { report.percentile(0.0, 500'000); });
  EXPECT(!requires { slot_of(Float{0.025f}); });
  EXPECT(!requires(R report) { report.encode(64.0, 100'000); });
  EXPECT(!requires(R report) { report.encode(64, 0.1); });
  EXPECT(!requires(R report, Counts counts) { report.add(counts, 1.5); });
  EXPECT(!requires(R report) { report.total(0.5); });
  EXPECT(!requires(R report) { report.buckets(0.5); });
}

}  // namespace

int main() {
  fractions_dont_compile();
  std::puts("Every number meant what was written.");
}
