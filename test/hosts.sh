#!/bin/sh
# Runs the C++ tests of the calls, the spec's rules and threads, and then the fuller example.
. cpp/tests/build.sh

run_sanitized cpp/tests/calls.cpp
run_sanitized cpp/tests/rules.cpp
run_sanitized cpp/tests/threads.cpp
run_sanitized cpp/match_report.cpp
