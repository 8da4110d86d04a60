#!/bin/sh
# Plays whole games with the built program, $PROGRAM, in an empty folder.
set -eu

expect_text() {
  grep -qF -- "$1" out || { echo "expected '$1' in:"; cat out; exit 1; }
}

# Shuttles by Kirk, and rests whenever that road is closed.
for round in $(seq 28); do printf 'kirk\nmill\nkirk\naspen\nrest\n'; done > moves

for seed in 1 2 -9223372036854775808 9223372036854775807; do
  "$PROGRAM" --seed="$seed" < moves > out
  expect_text 'You haul to Mill'
  expect_text '*** Night 6 brings'
  expect_text 'The thaw has come'
  "$PROGRAM" --seed="$seed" < moves | cmp - out
done

# A huge line is just a mistake.
head -c 20000000 /dev/zero | tr '\0' x | "$PROGRAM" > out
expect_text 'Try haul, pack'

# So is a line of a million dawns.
yes d | head -n 1000000 | tr '\n' ' ' | "$PROGRAM" > out
expect_text 'Write it as: dawn [MOVE]'

# Moves may be taken back any number of times, and the race then goes as it would have.
from_first_move() { sed -n '/^You take a detour to Kirk/,$p'; }
{ for round in $(seq 100); do printf 'inn\nundo\n'; done; cat moves; } | "$PROGRAM" --seed 5 > out
[ "$(grep -c 'You take back your last move.' out)" = 100 ]
"$PROGRAM" --seed 5 < moves | from_first_move > plain
[ -s plain ]
from_first_move < out | cmp - plain
