#!/bin/sh
# A .stet script runs unoptimized, so this builds the timings as a user's program would be built.
set -e
stet build test/timing/main.stet -o tmp/timing
tmp/timing
