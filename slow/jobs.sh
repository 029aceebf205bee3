#!/bin/bash
# Times the built program, $PROGRAM, on the jobs that it's tuned for. The checksums are of what it
# printed before it was tuned.
set -eu
. "$(dirname "$0")/../test/helpers.sh"

job() {
  TIMEFORMAT="%2R s  $(label "${@:2}")"
  time expect_checksum "$@"
}

job 603217355 total domino -w 24 -l 24
job 3184037253 total pentominoes -w 10 -l 10
job 3271323693 count domino -w 18 -l 1100
job 3511952211 count trominoes -w 9 -l 4000
job 3798709419 count tetrominoes -w 6 -l 6000
job 1810712012 count Y5 -w 14 -l 60
job 1931611810 total tetrominoes -w 10 -l 60 \
  $(printf -- '--hole %s ' 3,5 8,12 1,19 6,26 10,33 4,40 7,47 2,54)
job 18641601 draw "0,$(printf '1234567890%.0s' {1..30}),last" pentominoes -w 8 -l 200
