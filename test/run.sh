#!/bin/sh
# Tries the built program, $PROGRAM. It runs in an empty folder.
set -e

printf 'enter 3e 4d 5a\nnext 3\nnext\nnext\n' > commands
"$PROGRAM" --seed 1 < commands > first
grep -q 'Season 1, week 5' first

# The same seed and commands give the same game.
"$PROGRAM" --seed 1 < commands > second
diff first second
