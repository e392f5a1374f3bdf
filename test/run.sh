#!/bin/sh
# Runs the built program, $PROGRAM, in an empty folder.
set -eu

# Checks how many lines of the file out match a pattern.
expect_lines() {
  found=$(grep -cE -- "$2" out || true)
  [ "$found" = "$1" ] || { echo "expected $1 lines like '$2', but found $found"; exit 1; }
}

"$PROGRAM" YYNNY 1..50 > out
expect_lines 100 '^Decided (yes|no) in round'
"$PROGRAM" YYNNY 1..50 | cmp - out

# A large cluster, played up to the default limit.
votes="$(printf 'YN%.0s' $(seq 50))Y"
"$PROGRAM" "$votes" 1 > out
expect_lines 1 '^Undecided at the limit of 1,000 rounds'
expect_lines 1 '^Decided'

# The same cluster loses all 50 nodes that it can tolerate, over five rounds. The opponent then has no
# choices left, so the shared coin settles it.
crashes=$(for node in $(seq 50); do echo "--crash $node@$((node % 5 + 1))"; done)
for opponent in lockstep ambush; do
  "$PROGRAM" "$votes" 1..3 --rounds 7 --opponent $opponent $crashes > out
  expect_lines 3 '^Undecided at the limit of 7 rounds'
  expect_lines 1 '^shared coin +3 +[0-3] +[0-3] +0 '
done

# That cluster's moves under ambush repeat its history against lockstep, from a file or a pipe.
shared_history() { sed -n '/^Seed 1, shared/,/ Messages: /p'; }
"$PROGRAM" "$votes" 1 --rounds 100 --opponent ambush --moves | shared_history > out
expect_lines 20200 ' hears '
grep ' hears ' out > moves
"$PROGRAM" "$votes" 1 --rounds 100 --moves --script moves | shared_history | cmp - out
cat moves | "$PROGRAM" "$votes" 1 --rounds 100 --moves --script /dev/stdin | shared_history | cmp - out

# They do so with the other line endings too.
tr '\n' '\r' < moves > cr
awk '{ printf "%s\r\n", $0 }' moves > crlf
for file in cr crlf; do
  "$PROGRAM" "$votes" 1 --rounds 100 --moves --script $file | shared_history | cmp - out
done

# A casting vote breaks a tie of 100 nodes, which lets an ambush stall them. Those moves repeat too.
tie="${votes%Y} 1 --casting-vote 1 --rounds 100 --moves"
"$PROGRAM" $tie --opponent ambush | shared_history > out
expect_lines 20000 ' hears '
grep ' hears ' out > moves
"$PROGRAM" $tie --script moves | shared_history | cmp - out

for unreadable in missing .; do
  code=0
  "$PROGRAM" YYN 1 --script $unreadable > out 2>&1 || code=$?
  [ "$code" = 2 ]
  expect_lines 1 "the script can't be read"
  expect_lines 1 ''
done

for wrong in maybe ''; do
  code=0
  "$PROGRAM" "$wrong" 1 2> out || code=$?
  [ "$code" = 2 ]
  expect_lines 1 'VOTES must have a Y or an N'
done

if [ -c /dev/full ]; then
  code=0
  "$PROGRAM" YYN 1 > /dev/full 2> out || code=$?
  [ "$code" = 101 ]
  expect_lines 1 'the output is incomplete'
fi
