#!/bin/sh
# Books a possession through the built program, $PROGRAM. It runs in an empty folder.
set -eu

mkdir week
printf 'line Up 220y\nmarker Ashby 10m\nmarker Cotes 12m\n' > week/network.txt

"$PROGRAM" week > out <<'END'
possession Night Up Ashby Cotes 2027-01-11 23:00 05:30
worksite Relay Ashby+220y 11m
END
grep -q '^Relay  *10m10ch to 11m00ch  *220y  *1760y' out
