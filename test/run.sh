#!/bin/sh
# Tests the output and exit codes of the built program, $PROGRAM.
set -eu

"$PROGRAM" shapes pentominoes > out
test "$(head -n 1 out)" = "63 orientations"

code=0
"$PROGRAM" shapes Q4 2> err || code=$?
test "$code" = 2
grep -q "isn't a shape" err
