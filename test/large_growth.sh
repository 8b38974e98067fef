#!/bin/sh
# Runs the growth benchmark, which fails if it's too slow. Its time limit is for optimized code, and
# a .stet script in this folder would be built without optimizing.
set -e

. test/support/scratch.sh

stet build bench/large_growth.stet -o "$work/large_growth"
"$work/large_growth"
