#!/bin/sh
# Builds the library, and runs its C++ callers. The sanitizers catch a leak or a second free.
set -eu

stet build --lib c latency.stet -o dist/c

compile() {
  c++ -std=c++20 -O1 -g -Wall -Wextra -Werror -fsanitize=address,undefined -fno-sanitize-recover=all \
    -Idist/c "cpp/$1.cpp" dist/c/liblatency.a -pthread -o "dist/$1"
}

compile tests
dist/tests
