#!/bin/sh
# Times a collector that takes many messages, and the calls on large reports.
. cpp/tests/build.sh

run_sanitized cpp/tests/collector.cpp

# The sanitizers would make building these reports slow.
compile cpp/tests/large.cpp
"$program"
