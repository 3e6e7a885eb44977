#!/bin/sh
# Plans a round for a million sources, with equal and varied weights, and counts each hour's checks.
set -e
stet build bench/rounds.stet -o tmp/rounds
tmp/rounds > tmp/rounds.txt
cat tmp/rounds.txt
test "$(grep -c '12800000 checks, 100000 to 100000 an hour' tmp/rounds.txt)" = 2
