#!/bin/sh
# Runs bench/speed.stet, which fails if it's too slow. Its time limit is for optimized code, and
# a .stet script in this folder would be built without optimizing.
set -e

. test/support/scratch.sh

stet build bench/speed.stet -o "$work/speed"
"$work/speed"
