#!/bin/sh
# Runs the built program, $PROGRAM, in an empty folder.
set -eu

# Checks how many lines of the file out match a pattern.
expect_lines() {
  found=$(grep -cE -- "$2" out || true)
  [ "$found" = "$1" ] || { echo "expected $1 lines like '$2', but found $found"; exit 1; }
}

"$PROGRAM" YYNNY 1..50 > out
expect_lines 100 '^Decided (yes|no) in round'
"$PROGRAM" YYNNY 1..50 | cmp - out

# A large cluster, played up to the default limit.
"$PROGRAM" "$(printf 'YN%.0s' $(seq 50))Y" 1 > out
expect_lines 1 '^Undecided at the limit of 1,000 rounds'
expect_lines 1 '^Decided'

code=0
"$PROGRAM" maybe 1 2> out || code=$?
[ "$code" = 2 ]
expect_lines 1 'VOTES must have a Y or an N'
