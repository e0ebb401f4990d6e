# Notes

## Open questions
None.

## Rules that must always hold
1. My points are exactly the total of my best 18 results from the last 52 weeks.
2. Nobody with fewer points is ranked above me, and a tie is always settled the same way.
3. When the lists close, nobody ranked below me is given a place that I asked for and would have
   preferred. After that, a list keeps its order and nobody joins it.
4. Nobody plays two tournaments in one week.
5. Every draw has one champion, who lost no match, and everyone else in it lost exactly one.
6. My cash changes only by what the bulletin lists.
7. I can't see who else has entered until it's too late to change my entry.
8. A command that's refused changes nothing, in the game or in its save.
9. A career that an earlier build saved loads as it was, even if I typed something that's now refused.
10. I'm never told that I've been accepted for a week that my injury rules out without being told
    that too.
11. If I finish as `worth` or `goal` supposed, from the same draw and with no other new points, my
    points turn out just as it said.
12. Neither `worth` nor `goal` changes any result, entry or cash.
13. Once a command is undone, every screen and every later week is just as if I had never typed it.
14. `plan` and `goal` never count on a place that `calendar` says I wouldn't get.
15. `next N` never ends my career for lack of money, except in its first week.

## Other rules

### Rankings and draws
- No event is compulsory. A result counts from the Monday after it's played until its week has been
  played again.
- Every tournament takes one week, including a major and its qualifying. Weeks 50 to 2 have none.
- The top quarter of a main draw is seeded, and gets any byes first. Byes count as rounds won.
- A major's main draw is the best of five sets, and all else the best of three.
- Rivals retire at 34, as a season ends, and lose their points. 18-year-olds replace them.

### Planning a week
- A week's number means the next week that has it, so a number that has passed is next season's.
  That week can be planned even if it comes after the player's retirement.
- A new `enter`, `rest`, `train` or `league` replaces the week's plan. Once a player is on an entry
  list, they have to withdraw first.
- `rest`, `train` and `league` take a range such as 50-2 only if it has 13 weeks at most, and its
  second number has been played this season. Otherwise it runs backwards, and the first such range is
  named. `calendar` takes any range.
- `5a!` and `5a` are different choices, so one `enter` may list both.
- A week with no plan, or whose entry is turned down, is spent resting at home, and the fare is paid.
- A withdrawal moves everyone below it on that list up a place. That can put a qualifier in the main
  draw, even one who's ranked below a player who was turned down.

### Refusals
- A finished career refuses every change, even `undo` and `goal none`, but still shows every screen.
- A mistake of usage is the first reason given, and a finished career the second. A backward range
  comes before being on an entry list, and an injury comes last.

### Money
- A withdrawal costs $500 after the deadline, unless the player has an ache or an injury.
- A coach's signing fee is four weeks' pay, and has to be in hand. A traveling coach doubles fares.
- The league pays $300 and $3 a point, up to $1,500.

### Aches and injuries
- An injured player rests in place of any other plan, and is taken off that week's list for free.
- An `enter` that's refused for an injury names the first such week typed. An ache rules nothing out.
- An entry from before an injury still goes to the deadline, and takes its place. `list` and
  `calendar` show that place until the player is withdrawn.
- The league neither heals an ache nor worsens it. The bulletin says so after each league week that
  ends with one.

### `plan` and `worth`
- Until a week's entries close, `plan` supposes the first choice that `calendar`'s You column allows,
  from the draw that it gives. A `!` needs "direct", and any other choice "direct" or "qualify". With
  none allowed, it supposes a week at home, and lists every choice before "unlikely". A week that an
  injury rules out lists none.
- `calendar`'s fares follow `plan`. But the choices go to the deadline as typed, and that's how
  `enter`'s reply and "Ahead" show them.
- `plan` counts each week's league fee on the points that will be left by then, if no more are won.
- A week "could end the career" if it's the first row of `plan` below -$4,000. `plan` ends by saying
  so, even of a week after the career's end, and so does "Ahead" if that week is among its three.
- `worth` takes any event, closed or not. Its rows start in the main draw after a `!`, or if
  `calendar` says "direct". Otherwise they start in qualifying, and the main draw's rounds include
  the qualifier's bonus. Rank puts that Monday's record among the others' of today, with tie-breaks.

### Goals
- There's one goal at a time, and it's saved. It's refused as `enter` would be, except for an injury.
- A goal's cut is `calendar`'s, and one of "any" or 500th means that everyone got in. What's left is
  the player's total on the deadline's Monday, if no more is won.
- If that's too few, a goal counts the tournaments that `plan` shows before the deadline's week, each
  from the draw that `plan` supposes. "Enough alone" has each one's lowest finish that would do, even
  in qualifying. "Enough together" needs two or more, and has the lowest finish from R32 up.
- A choice serves a goal if it names its event, and has no `!` unless the goal has. A goal warns of
  the first of these that applies: an injury rules out its week, no choice names its event, none
  serves it, or another event comes before the first that does. It names the earliest, likely or not.
- As a goal's entries close, the bulletin gives only the verdict, and the goal is dropped. The verdict
  follows `calendar`'s You column, whether or not the player entered or is fit. "Reached" is followed
  by "But you aren't on its list." if that's so.

### `next` and `undo`
- `next N` stops early at a season's end, with its review and no other reason. Otherwise it stops for
  the first of: a new ache or injury, a week whose every choice was turned down, an overdraft, a
  coming week that could end the career, the deadline of a goal that warns about its entry, and a
  deadline with nothing planned. It doesn't stop for a goal whose week an injury rules out.
- `undo` passes over commands that only showed something or were refused, and there's no redo. It says
  "There's nothing to undo." at the last week played, even in weeks 48 to 52, or at the last
  withdrawal from an entry list, fined or not.

### Saving
- The game touches no file but the one that it's given.
- A save is the seed and the orders, which are played again to load it. So a change to the
  simulation spoils old saves. One whose points or cash come out differently is refused, and so is one
  with another seed than `--seed` asks for. A refused file is left untouched.
- An order that's undone leaves the save. `undo` works after a resume, even from an earlier build's.
- If two games share a file, the one that finds it changed stops without saving.
- A missing save is silently written again after any line, even `quit` or one that's blank or refused,
  and at the end of the input. If that fails, the game stops with the disk's reason. It makes no
  folders.
