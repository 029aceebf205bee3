#!/bin/sh
# Stops the built program, $PROGRAM, partway through a count, and looks at what it has written.
set -eu

# Waits until the file has the job's first lines, and then stops the job.
expect_lines() {
  for _ in $(seq 400); do
    [ "$(wc -l < out)" -lt "$(wc -l < expected)" ] || break
    sleep 0.05
  done

  kill "$job"
  wait
  head -n "$(wc -l < expected)" out | cmp - expected
}

# Takes the number of totals that come at once, and a job that goes on for minutes.
expect_totals_kept() {
  count=$1
  shift
  "$PROGRAM" count "$@" -l "$count" | head -n $((count + 1)) > expected

  : > out
  "$PROGRAM" count "$@" -l 300 > out &
  job=$!
  expect_lines
}

expect_totals_kept 6 Y5 -w 17
