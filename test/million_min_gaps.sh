#!/bin/sh
# Plans a round for a million sources with minimum gaps, and measures every gap in it.
set -e
stet build bench/min_gaps.stet -o tmp/min_gaps
tmp/min_gaps > tmp/min_gaps.txt
cat tmp/min_gaps.txt
grep -q '^6400000 checks, 0 too soon' tmp/min_gaps.txt
