#!/bin/sh
# Stops the built program, $PROGRAM, partway through a count, and looks at what it has written.
set -eu

# Waits until the file has the job's first lines, and then stops the job.
expect_lines() {
  for _ in $(seq 400); do
    [ "$(wc -l < out)" -lt "$(wc -l < expected)" ] || break
    sleep 0.05
  done

  kill "$job"
  wait
  head -n "$(wc -l < expected)" out | cmp - expected
}

# Takes the number of totals that come at once, and a job that goes on for minutes.
expect_totals_kept() {
  count=$1
  shift
  echo 'length  tilings' > expected
  for length in $(seq "$count"); do
    printf '%6d  %s\n' "$length" "$("$PROGRAM" total "$@" -l "$length")" >> expected
  done

  for target in out pipe; do
    : > out
    "$PROGRAM" count "$@" -l 300 > $target &
    job=$!
    if [ $target = pipe ]; then cat pipe > out & fi
    expect_lines
  done
}

mkfifo pipe
expect_totals_kept 6 Y5 -w 17
expect_totals_kept 4 Y5 x -w 16 --use x=..1
expect_totals_kept 2 domino -w 26

# These are swept on their sides. In the second, even the first total is slow.
expect_totals_kept 2 x -w 10000000
expect_totals_kept 0 x domino -w 1000000000
