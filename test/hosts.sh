#!/bin/sh
# Runs the C++ tests of the calls, the spec's rules and threads, and then both examples.
. cpp/tests/build.sh

run_sanitized cpp/tests/calls.cpp
run_sanitized cpp/tests/rules.cpp
run_sanitized cpp/tests/threads.cpp
run_sanitized cpp/match_report.cpp

# README.md's example has to print what README.md says that it does.
sed -n '/^```cpp$/,/^```$/p' README.md | grep -v '^```' > "$built/example.cpp"
printed=$(run_sanitized "$built/example.cpp")
grep -F "It prints \`$printed\`" README.md
