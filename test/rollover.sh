#!/bin/sh
# Rolls the week over on a real disk while the built program, $PROGRAM, waits for a yes. It runs in
# an empty folder.
set -eu

# Opens a desk on the folder $1, runs the command $2 at the question, and then says yes.
swap_at_question() {
  rm -rf week next last current
  mkdir week next
  ln -s week current
  for folder in week next; do
    printf 'line Up 220y\nmarker Ashby 10m\nmarker Cotes 12m\n' > "$folder/network.txt"
  done
  echo 'possession Friday Up Ashby Cotes 2027-01-22 23:00 05:30' | "$PROGRAM" next > out

  code=0
  {
    printf 'possession Monday Up Ashby Cotes 2027-01-11 23:00 05:30\nconfirm\n'
    for _ in $(seq 300); do
      if grep -q '^Write Monday' out; then break; fi
      sleep 0.1
    done
    sh -c "$2"
    echo yes
  } | "$PROGRAM" "$1" > out 2> errors || code=$?
  test "$code" = 2
  grep -qx 'desk: the folder has been moved or replaced since this desk opened it' errors
}

# The folder $1 has the booking $2 open, and nothing in its plan.
expect_open() {
  echo plan | "$PROGRAM" "$1" > out
  printf '%s is still open from last time\nThe plan is empty\n' "$2" | cmp - out
}

swap_at_question week 'mv week last && mv next week'
expect_open last Monday
expect_open week Friday

swap_at_question current 'ln -sfn next current'
expect_open week Monday
expect_open next Friday
