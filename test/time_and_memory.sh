#!/bin/sh
# A .stet script isn't optimized, and the limits in timed/main.stet are for code that is.
set -e
mkdir -p tmp
stet build timed/main.stet -o tmp/timed
tmp/timed
