# Reviews

## 2027-01-07, at d5792da: no bug found

### What was tried
- 80 random careers (21,618 weeks, 23,228 undos, 321 resumes), each compared screen for screen with
  the same career without the undone commands. Cash, points, `plan`, `worth` and the draws were
  checked against figures worked out separately.
- Odd text, huge numbers, bad ranges and events, the extreme seeds, and the game piped into itself.
- A save cut at every length, doubled, with one bit changed, reached through a link, and shared by two
  games.

### For the owner to decide
README.md or NOTES.md allows each of these, but each could hurt a player. The worst is first. They
use `--seed 1` unless they say otherwise.

1. **A mistyped withdrawal is for good.** `coach club`, `train 1-2 hard`, `enter 3e 4d 5a 5d`,
   `next 3`, `withdraw 5`, `undo`. With no question asked, that costs $500 and a place at Melbourne
   that pays at least $5,500. `undo` then says "There's nothing to undo.", and not why.
2. **`goal` counts on an event that you won't get into.** `enter 11a`, `goal 22a!` says "Enough alone:
   SF at Indian Wells." with no warning, though `calendar 11` says "out" (the cut was 103rd, and
   you're 200th).
3. **A damaged save can load as a different career, with no warning.** Save `enter 5a 5d`, and flip
   the lowest bit of the byte at offset 33. It loads, and `plan` shows "5a 5c". In another save, 17
   of 303 one-bit changes loaded.
4. **Someone ranked below you can get the place that you were refused.** With `--seed 12`:
   `enter 6b!`, `next` five times, `list 6b`. You were turned down at 200th, and the player who was
   209th has moved up into the main draw.
5. **`calendar` and `list` show a place that you're too injured to take.** Enter event d in each of
   weeks 6 to 20, and type `next` nine times. `calendar 11` says "direct" and `list 11d` has you in.
   The bulletin did warn of it.
6. **You can plan for after you've retired.** In week 43 of the last season, `enter 5a` and `goal 22a`
   are taken, and the goal says "Enough alone: R16 at Melbourne." (`--seed 7`, living off the league
   and the majors). Nothing says that neither will be played.

## 2027-01-07, at f119496: no bug found in a second look

### What was tried
- 60 saves written by five earlier builds, from 685ee18 to 2a78ce9, with backward ranges and entries
  made while injured. Each loaded, and had the same status, points, history, rankings and finals as in
  its own build, for four weeks running.
- 40 careers of a manager who tries to win, and got as high as 28th. Their 59,349 draws were checked
  for seeding, byes and legal scores, and each season's end for `history`, ties and retirements.
- Over 5,000 runs of `next N`, each against the same weeks played singly and NOTES.md's reasons to stop.
- The four thinnest draws of the year (22f, 27f, 31g and 36f), 120,000 times over 10,000 seeds. None
  was empty, and five had one player.
- A game killed as it played, and a save that can't be written, is deleted in play, is empty, is a
  folder or a dangling link, or has an odd name. No week that had been shown was lost by a kill.

### For the owner to decide
SPEC.md, README.md and NOTES.md rule none of these out, but each could hurt or puzzle a player. The
worst is first. They use `--seed 1` unless they say otherwise.

1. **`plan` counts a prize that you have no real chance of.** `enter 5a!`, `plan` shows $23,762 in the
   bank after week 5. That has the main draw's $24,000, though its cut was 112th and you're 200th. The
   only hint is the usual footnote, that it supposes you get each first choice.
2. **A career can end with no overdraft warning.** `travel luxury`, `enter 3e 4d`, `rest 5`, `next 3`
   goes from $2,300 to "The end" in week 3, without stopping first. `plan` does show -$5,810 for that
   week, but it goes on to week 8 and doesn't say that the career would be over.
3. **`goal` takes an entry that won't get you there as entered.** `enter 5d 5a`, `goal 5a`, `rest 3-4`,
   `next 3` gives no warning and doesn't stop. It says "Reached: 200th was good enough for a place at
   Melbourne.", and you're sent to Burnie. With `enter 5a!`, "Reached" and "Missed the cut at
   Melbourne" are in the same bulletin.
4. **The league neither heals an ache nor makes it worse, and nothing says so.** `league 1-52`,
   `enter 6d 7d 8d`, `next 20`, `next 40`. After 39 weeks of league, at fatigue 0, the elbow still
   aches. Every bulletin says that "playing on it risks an injury", which isn't so of club matches.
5. **If the save is deleted during a game, the career is lost.** Start with a file, type `next`, delete
   the file, and type `next`. The game, which has the only copy, exits without writing it, and says
   "another game has changed that file".
6. **`results` names no champion for a draw of one.** With `--seed 4952`: `league 3-52`,
   `enter 5a 22a 27a`, and `next` 27 times. `results` and `results 27f` have only Cancun's heading,
   though Pavel Ruzicka got the title's 25 points without a match, and rose from 494th to 428th.
