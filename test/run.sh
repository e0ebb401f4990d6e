#!/bin/sh
# Tries the built program, $PROGRAM. It runs in an empty folder.
set -e

printf 'enter 3e 4d 5a\nnext 3\nnext\nnext\n' > commands
"$PROGRAM" --seed 1 < commands > first
grep -q 'Season 1, week 5' first

# The same seed and commands give the same game.
"$PROGRAM" --seed 1 < commands > second
diff first second

# A save that's deleted in play comes back at `quit`, even through a link.
"$PROGRAM" career --seed 1 < commands > /dev/null
cp career expected
ln -s career link
mkfifo typed
for name in career link; do
  "$PROGRAM" "$name" < typed | {
    exec 3> typed
    sed -n '/^This game/q'
    rm career
    echo quit >&3
    cat > /dev/null
  }
  cmp career expected
done
