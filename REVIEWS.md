# Reviews

## 2027-01-07, at d5792da: no bug found

### What was tried
- 80 random careers (21,618 weeks, 23,228 undos, 321 resumes), each compared screen for screen with
  the same career without the undone commands. Cash, points, `plan`, `worth` and the draws were
  checked against figures worked out separately.
- Odd text, huge numbers, bad ranges and events, the extreme seeds, and the game piped into itself.
- A save cut at every length, doubled, with one bit changed, reached through a link, and shared by two
  games.

### For the owner to decide
README.md or NOTES.md allows each of these, but each could hurt a player. The worst is first. They
use `--seed 1` unless they say otherwise.

1. **A mistyped withdrawal is for good.** `coach club`, `train 1-2 hard`, `enter 3e 4d 5a 5d`,
   `next 3`, `withdraw 5`, `undo`. With no question asked, that costs $500 and a place at Melbourne
   that pays at least $5,500. `undo` then says "There's nothing to undo.", and not why.
2. **`goal` counts on an event that you won't get into.** `enter 11a`, `goal 22a!` says "Enough alone:
   SF at Indian Wells." with no warning, though `calendar 11` says "out" (the cut was 103rd, and
   you're 200th).
3. **A damaged save can load as a different career, with no warning.** Save `enter 5a 5d`, and flip
   the lowest bit of the byte at offset 33. It loads, and `plan` shows "5a 5c". In another save, 17
   of 303 one-bit changes loaded.
4. **Someone ranked below you can get the place that you were refused.** With `--seed 12`:
   `enter 6b!`, `next` five times, `list 6b`. You were turned down at 200th, and the player who was
   209th has moved up into the main draw.
5. **`calendar` and `list` show a place that you're too injured to take.** Enter event d in each of
   weeks 6 to 20, and type `next` nine times. `calendar 11` says "direct" and `list 11d` has you in.
   The bulletin did warn of it.
6. **You can plan for after you've retired.** In week 43 of the last season, `enter 5a` and `goal 22a`
   are taken, and the goal says "Enough alone: R16 at Melbourne." (`--seed 7`, living off the league
   and the majors). Nothing says that neither will be played.
