#!/bin/sh
# Builds the library, and times its calls on large reports. The sanitizers are left out, since they
# would make building the reports slow.
set -eu

stet build --lib c latency.stet -o dist/large
c++ -std=c++20 -O1 -Wall -Wextra -Werror -Icpp -Idist/large cpp/tests/large.cpp \
  dist/large/liblatency.a -pthread -o dist/large_reports
dist/large_reports
