#!/bin/sh
# The benchmark's limits are for optimized code, which a .stet script in this folder wouldn't be.
set -e
mkdir -p tmp
stet build benchmark/main.stet -o tmp/benchmark
tmp/benchmark
