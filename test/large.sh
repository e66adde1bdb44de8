#!/bin/sh
# Runs the built benchmarks, which check their own answers, on far more items than any table has columns.
set -e
mkdir -p tmp
stet build bench/main.stet -o tmp/bench
tmp/bench 10000
stet build bench/editing.stet -o tmp/editing
tmp/editing
