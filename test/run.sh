#!/bin/sh
# Books a possession through the built program, $PROGRAM. It runs in an empty folder.
set -eu

mkdir week
printf 'line Up 220y\nmarker Ashby 10m\nmarker Cotes 12m\n' > week/network.txt

"$PROGRAM" week > out <<'END'
possession Night Up Ashby Cotes 2027-01-11 23:00 05:30
worksite Relay Ashby+220y 11m
END
grep -q '^Relay  *10m10ch to 11m00ch  *220y  *1760y' out
test ! -e week/plan.json

# The next session has the same booking, and exits with 1 because it rejects a worksite.
code=0
"$PROGRAM" week > out <<'END' || code=$?
worksite Drains 11m Cotes-219y
train Crane Relay
confirm
yes
END
test "$code" = 1
grep -q '^Rejected: .* is 219y from the limit at 12m00ch' out

echo 'plan Night' | "$PROGRAM" week > out
grep -qx '  1. Crane at Relay' out
