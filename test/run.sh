#!/bin/sh
# Runs the built game, $PROGRAM, in an empty folder.
set -eu

# A village that was chosen at random can be visited again by its number.
echo quit | "$PROGRAM" > first
seed=$(sed -n '1s/.*(village \([0-9]*\))/\1/p' first)
echo quit | "$PROGRAM" --seed "$seed" > second
diff first second
