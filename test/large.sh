#!/bin/sh
# Runs the built program on far more than a real week has: 20,000 markers, one possession with 500
# worksites and 500 trains, and then 200 more possessions confirmed from four desks at once. The
# large one then has its worksites moved, and is amended and cancelled.
set -eu

mkdir week
awk 'BEGIN {
  for (line = 0; line < 20; line++) {
    print "line L" line " 220y"
    for (marker = 0; marker < 1000; marker++) print "marker M" marker " " marker "m"
  }
}' > week/network.txt

awk 'BEGIN {
  print "possession Big L0 M0 M999 2027-01-11 23:00 05:30"
  for (n = 1; n <= 500; n++) print "worksite W" n " M" n " M" n "+10ch\ntrain T" n " W" n
  print "confirm\nyes"
}' | "$PROGRAM" week > out
echo 'plan Big' | "$PROGRAM" week > out
grep -qx '  1. T500 at W500' out
grep -qx '  500. T1 at W1' out

desks=
for desk in 1 2 3 4; do
  awk -v desk="$desk" 'BEGIN {
    for (n = 0; n < 50; n++) {
      print "possession P" desk "-" n " L" desk " M" n " M" n + 1 " 2027-01-12 23:00 05:30"
      print "worksite W M" n "+220y M" n "+440y\nconfirm\nyes"
    }
  }' | "$PROGRAM" week --desk "$desk" > "out$desk" &
  desks="$desks $!"
done
for process in $desks; do wait "$process"; done

echo plan | "$PROGRAM" week > out
test "$(grep -c '^P[1-4]-' out)" = 200

# A longer protection distance leaves all but the large one too near a limit.
sed 's/ 220y$/ 221y/' week/network.txt > raised
mv raised week/network.txt
echo plan | "$PROGRAM" week > out
test "$(grep -c '^Warning: P[1-4]-' out)" = 200
test "$(grep -c '^Warning: ' out)" = 200

# Each of 20 worksites in the large one is moved past all the others, and back again.
awk 'BEGIN {
  print "amend Big"
  for (n = 1; n <= 20; n++) print "move W" n " M" n + 500 " M" n + 500 "+20ch"
  print "confirm\nyes"
}' | "$PROGRAM" week > out
echo 'plan Big' | "$PROGRAM" week > out
grep -qx '  1. T20 at W20' out
grep -qx '  500. T21 at W21' out
awk 'BEGIN {
  print "amend Big"
  for (n = 1; n <= 20; n++) print "move W" n " M" n " M" n "+10ch"
  print "confirm\nyes"
}' | "$PROGRAM" week > out

# The large one is turned round, and a second possession reuses all of its worksites.
awk 'BEGIN {
  print "amend Big\nlimits M999 M0\nhours 2027-01-10 23:00 05:30\nconfirm\nyes"
  print "possession Copy L0 M0 M999 2027-01-13 23:00 05:30"
  for (n = 1; n <= 500; n++) print "reuse Big W" n
  print "confirm\nyes"
}' | "$PROGRAM" week > out
echo 'plan Big' | "$PROGRAM" week > out
grep -qx '  1. T1 at W1' out
grep -qx '  500. T500 at W500' out

# Neither end of a link can be moved now.
printf 'amend Big\nmove W500 M600 M601\ndiscard\namend Copy\nmove W500 M600 M601\ndiscard\n' |
  "$PROGRAM" week > out || test $? = 1
test "$(grep -c '^Rejected: W500 .*, so it has to be at 500m00ch to 500m10ch$' out)" = 2

# Cancelling it ends all 500 links, and leaves the others in their order.
echo plan | "$PROGRAM" week | grep '^P[1-4]-' > before
printf 'cancel Big\nyes\nplan Copy\n' | "$PROGRAM" week > out
test "$(grep -c '^Copy will keep ' out)" = 500
test "$(grep -c ' reuses ' out)" = 0
echo plan | "$PROGRAM" week | grep '^P[1-4]-' > after
test "$(cut -d ' ' -f 1 before)" = "$(cut -d ' ' -f 1 after)"

# Four desks amend one possession, and then all confirm at once.
for desk in 1 2 3 4; do
  printf 'amend Copy\nremove worksite W%s\n' "$desk" | "$PROGRAM" week --desk "$desk" > out
done
for desk in 1 2 3 4; do
  printf 'confirm\nyes\n' | "$PROGRAM" week --desk "$desk" > "out$desk" &
done
wait
test "$(cat out[1-4] | grep -cx 'Copy is amended')" = 1
test "$(cat out[1-4] | grep -c 'has been amended or cancelled since it was shown$')" = 3
