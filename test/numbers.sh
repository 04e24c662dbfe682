#!/bin/sh
# Runs the C++ tests of the numbers that a call is passed. They're slow to compile, so they have a
# script of their own.
. cpp/tests/build.sh

run_sanitized cpp/tests/edges.cpp
run_sanitized cpp/tests/numbers.cpp
