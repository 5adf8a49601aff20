#!/bin/sh
# A .stet script runs unoptimized, so this builds the timings as a user's program would be built.
set -e
stet build test/duty_cycles/main.stet -o tmp/duty_cycles
tmp/duty_cycles
