#!/bin/sh
# Runs the C++ tests of the names, the prefixes and the sizes that a call is passed.
. cpp/tests/build.sh

run_sanitized cpp/tests/names.cpp
run_sanitized cpp/tests/sizes.cpp
