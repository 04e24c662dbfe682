#!/bin/sh
# Builds the library, and runs its C++ callers. The sanitizers catch a leak or a second free.
set -eu

stet build --lib c latency.stet -o dist/c

run() {
  program="dist/$(basename "$1" .cpp)"
  c++ -std=c++20 -O1 -g -Wall -Wextra -Werror -fsanitize=address,undefined -fno-sanitize-recover=all \
    -Icpp -Idist/c "$1" dist/c/liblatency.a -pthread -o "$program"
  "$program"
}

run cpp/tests/edges.cpp
run cpp/tests/calls.cpp
run cpp/tests/numbers.cpp
run cpp/tests/rules.cpp
run cpp/tests/threads.cpp
run cpp/match_report.cpp
