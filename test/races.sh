#!/bin/sh
# Looks for a data race between threads that read one report. Helgrind watches the library's machine
# code too, where the thread sanitizer would see only the C++.
set -eu

if ! command -v valgrind > /dev/null; then
  echo "valgrind isn't installed" > "$SKIP_FILE"
  exit 0
fi

. cpp/tests/build.sh

compile cpp/tests/threads.cpp
valgrind --tool=helgrind --quiet --error-exitcode=1 "$program"
