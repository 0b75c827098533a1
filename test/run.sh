#!/bin/sh
# Runs the built game, $PROGRAM, in an empty folder.
set -eu

# A village that was chosen at random can be visited again by its number.
echo quit | "$PROGRAM" > first
seed=$(sed -n '1s/.*(village \([0-9]*\))/\1/p' first)
echo quit | "$PROGRAM" --seed "$seed" > second
diff first second

# Neither a huge line nor a long sitting upsets it.
{ head -c 20000000 /dev/zero | tr '\0' x; echo; yes 'kick east
undo' | head -n 10000; echo quit; } | "$PROGRAM" --seed 11 | tail -n 1 > last
grep -q 'The dune will keep' last
