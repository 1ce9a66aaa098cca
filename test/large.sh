#!/bin/sh
# Runs the built program on far more than a real week has: 20,000 markers, one possession with 500
# worksites and 500 trains, and then 200 more possessions confirmed from four desks at once.
set -eu

mkdir week
awk 'BEGIN {
  for (line = 0; line < 20; line++) {
    print "line L" line " 220y"
    for (marker = 0; marker < 1000; marker++) print "marker M" marker " " marker "m"
  }
}' > week/network.txt

awk 'BEGIN {
  print "possession Big L0 M0 M999 2027-01-11 23:00 05:30"
  for (n = 1; n <= 500; n++) print "worksite W" n " M" n " M" n "+10ch\ntrain T" n " W" n
  print "confirm\nyes"
}' | "$PROGRAM" week > out
echo 'plan Big' | "$PROGRAM" week > out
grep -qx '  1. T500 at W500' out
grep -qx '  500. T1 at W1' out

desks=
for desk in 1 2 3 4; do
  awk -v desk="$desk" 'BEGIN {
    for (n = 0; n < 50; n++) {
      print "possession P" desk "-" n " L" desk " M" n " M" n + 1 " 2027-01-12 23:00 05:30"
      print "worksite W M" n "+220y M" n "+440y\nconfirm\nyes"
    }
  }' | "$PROGRAM" week --desk "$desk" > "out$desk" &
  desks="$desks $!"
done
for process in $desks; do wait "$process"; done

echo plan | "$PROGRAM" week > out
test "$(grep -c '^P[1-4]-' out)" = 200

# A longer protection distance leaves all but the large one too near a limit.
sed 's/ 220y$/ 221y/' week/network.txt > raised
mv raised week/network.txt
echo plan | "$PROGRAM" week > out
test "$(grep -c '^Warning: P[1-4]-' out)" = 200
test "$(grep -c '^Warning: ' out)" = 200
