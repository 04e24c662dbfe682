// How the C++ tests state what they expect.
#pragma once

#include <cstdio>
#include <cstdlib>

#include "latency.hpp"

#define EXPECT(condition) expect((condition), #condition, __FILE__, __LINE__)

inline void expect(bool is_true, const char *condition, const char *file, int line) {
  if (is_true) return;
  std::fprintf(stderr, "%s:%d: failed: %s\n", file, line, condition);
  std::exit(1);
}

// Whether a call throws this problem. Any other is passed on.
template <class Call>
bool is_refused(latency_Problem problem, Call call) {
  try {
    call();
  } catch (const latency::Error &error) {
    if (error.problem != problem) throw;
    return true;
  }
  return false;
}
