#!/bin/sh
# Looks for a data race between threads that read one report. Helgrind watches the library's machine
# code too, where the thread sanitizer would see only the C++.
set -eu

if ! command -v valgrind > /dev/null; then
  echo "valgrind isn't installed" > "$SKIP_FILE"
  exit 0
fi

stet build --lib c latency.stet -o dist/races
c++ -std=c++20 -O1 -g -Icpp -Idist/races cpp/tests/threads.cpp dist/races/liblatency.a -pthread \
  -o dist/watched_threads
valgrind --tool=helgrind --quiet --error-exitcode=1 dist/watched_threads
