#!/bin/sh
# Plays the built program, $PROGRAM. It runs in an empty folder.
set -e

week() {
  for day in 1 2 3 4 5 6 7; do printf '%s\n%s\n' "$1" "$2"; done
}

# Plays a week, and checks that it fits the screen and that every table accounts for 300 ants each.
check_week() {
  "$PROGRAM" --seed "$1" < moves > out
  grep -q 'The week is over' out
  awk 'length > 78 { print "too wide: " $0; exit 1 }' out
  awk '/Nests +Waiting/ { left = 5; next }
       left > 0 { left--; rows++; if ($3 + $4 + $5 != 300) { print "lost ants: " $0; exit 1 } }
       END { if (rows != 35) exit 1 }' out
}

for seed in $(seq 1 20) 18446744073709551615; do
  week 'all at 2' keep > moves
  check_week "$seed"
  week 'all at 3' '10 at 1, 10 at 2, rest at 6' > moves
  check_week "$seed"
done

# The whole brood at once, after a line of a megabyte.
{ head -c 1000000 /dev/zero | tr '\0' 9; echo; week home keep | head -n 12; echo '300 at 1'; echo keep; } > moves
check_week 1
grep -q '300 at 1pm' out

# An offer to every rival on every day, and then the pact, or the promise if there is none.
for seed in $(seq 1 20); do
  offers=$(for rival in Wood Meadow Fire Honeypot; do echo "ask $rival at $((seed % 6 + 1))"; done)
  for day in 1 2 3 4 5 6 7; do printf 'all at 2\n%s\npact\nkeep\n' "$offers"; done > moves
  check_week "$seed"
done

# An offer of the whole brood, with a megabyte of spaces in it.
{ week home keep | head -n 12; echo '300 at 1'; printf ask; head -c 1000000 /dev/zero | tr '\0' ' '; printf 'Wood at 2\nkeep\n'; } > moves
check_week 1
grep -Eq '^Wood (agrees|refuses)' out

# The whole brood's promise, taken back by an undo with a megabyte of spaces before it.
{ week home keep | head -n 12; echo '300 at 1'; head -c 1000000 /dev/zero | tr '\0' ' '; printf 'undo\n300 at 2\nundo\nkeep\n'; } > moves
check_week 1
grep -q '^You take that back' out
grep -q '^You have used your undo' out
grep -q 'You  *300 at 2pm' out

# An unknown option nearly as long as the system allows is refused in lines that fit the screen.
code=0
"$PROGRAM" "--$(head -c 100000 /dev/zero | tr '\0' z)" 2> out || code=$?
test "$code" = 2
tr -d '\n' < out | grep -q '^antsfly: unknown option"--z*\.\.\."(see --help)$'
awk 'length > 78 { print "too wide: " $0; exit 1 }' out
