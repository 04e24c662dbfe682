#!/bin/sh
# Builds the library, and runs the C++ tests of names and sizes. They're apart from hosts.sh so that
# the two run side by side.
set -eu

stet build --lib c latency.stet -o dist/named

run() {
  program="dist/$(basename "$1" .cpp)"
  c++ -std=c++20 -O1 -g -Wall -Wextra -Werror -fsanitize=address,undefined -fno-sanitize-recover=all \
    -Icpp -Idist/named "$1" dist/named/liblatency.a -pthread -o "$program"
  "$program"
}

run cpp/tests/names.cpp
run cpp/tests/sizes.cpp
run cpp/tests/collector.cpp
