#!/bin/sh
# Runs the built benchmark, which checks its own answers, on far more items than any table has columns.
set -e
mkdir -p tmp
stet build bench/main.stet -o tmp/bench
tmp/bench 10000
