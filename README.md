# Defending the Points

A tennis management game for the terminal. Your player is 24, ranked 200th and down to $3,000, and
every ranking point expires a year after it was won. You choose the tournaments, travel, coaching
and rest, two weeks before you know who else has entered. A tour of 500 players plays every draw
around you. Climb as high as you can in ten seasons, without going broke.

## Playing

Build it with `stet build`, and then:

    tmp/main my-career    # saves after every command, and resumes if the file is there
    tmp/main --seed 1     # a repeatable tour, not saved

If the file goes missing while you play, your next command writes it again, even if that's `quit`.

Type one command on each line. `help` lists them and `rules` explains the game. This opening hires a
coach, trains for two weeks and goes to Australia:

    calendar
    coach club
    train 1-2 hard
    enter 3e 4d 5a 5d
    plan
    next 3
    points

`enter 5a 5d` asks for event a in week 5, and for d if you miss a's cut. `enter 5a!` only takes a
place in the main draw. Each week's bulletin has your matches, ranking, aches and cash, and the
points that are about to expire.

`plan` shows what your plans will cost, if last year's cuts hold and you lose each first match. For
each week it supposes the first of your choices that `calendar` says you'd get, or else a week at
home. Your entries still go to the deadline as you typed them. If a week could leave you more than
$4,000 overdrawn, which ends the career, `plan` says so, and `next N` stops before it unless it's the
first week of the run.

`worth 5a` shows what each finish in an event would pay, and what it would do to your points and
your ranking. `worth 5a!` starts from the main draw, even if you'd expect to have to qualify.

`goal 22a!` aims for that event's main draw, and `goal 22a` for any place in it. A goal enters
nothing. It says how many points last year's cut takes today, and how many you'll have left at the
deadline. If that's too few, it says how far you'd have to go in the events that you've planned.
`goal` shows it again, and `goal none` drops it. Each bulletin shows it too, until the entries close
and you're told whether you made the cut. It warns you if you haven't entered, have entered only the
main draw when any place would do, or have put another event first. `next N` then stops at the
deadline.

`undo` takes back your last command as if you had never typed it, and returns any signing fee. Type
it again for the one before. It passes over commands that only show something or were refused, and
it works after you quit and resume. There's no redo. It can't take back `next`, a withdrawal after
the deadline, or anything that came before one of those.

## What's proved
Each proof is about what the game works out. Reading what you type, printing the answer, and saving
and resuming are only tested, for every rule here.

- **Points.** A player's points are always exactly the total of their best 18 results from the last
  52 weeks. Each week adds just the result that they earned, with the points for the round that they
  reached. Only a rival's results can be wiped, and only at a season's end. The tables of points, the
  name of each round, and which rivals retire are only tested.
- **Rankings.** Everyone is ranked once, and never below a player with fewer points. A tie goes to
  the best single result, then to fewer events, then to a fixed order of the players.
- **Entry.** Lists close two weeks ahead, on that Monday's rankings. From the top down, each player
  gets the first of their choices that still has room, and no list is overfilled. Your choices are
  the ones in your plan. What the rivals choose is only tested.
- **After the deadline.** A list keeps its order until it's played, and nobody joins it. Only an
  injury or your own `withdraw` takes anyone off. A qualifier can then move into the main draw, even
  one who's ranked below a player who was turned down.
- **Cuts.** A published cut is the ranking of the last player in at the deadline. The number of
  places that you are from the main draw is exact.
- **Draws.** Each week, a player plays only in the tournament whose list they're on, and gets one
  result. The top of the list skips qualifying, and the rest have to qualify. A tournament with any
  entrants has one champion, who lost no match. Everyone else lost exactly one, and played no more
  after it. Seeding, byes and scores are only tested.
- **Cash.** Each week's statement starts where the last one ended and ends at your balance, and its
  lines explain the whole difference. That each charge and prize is the right amount is only tested.
- **Hidden entries.** You can't see who has entered while you can still enter. The week has no list
  or new cuts until its entries close, and no command plays ahead in secret to find them out. That
  `calendar` shows the right week's cuts is only tested.
- **Refused commands.** A command that's refused changes nothing. `enter` is refused if it lists a
  choice twice, or names a week that your injury rules out. A range that runs into next season, such
  as `rest 50-2`, is refused if it has more than 13 weeks, or if its last week has yet to be played
  this season. Which weeks an injury rules out, the other refusals, and that a good command is
  accepted are only tested.
- **Places that are counted on.** `plan` counts no prize, and a goal no points, from an event where
  `calendar` says "out". Where it says "qualify", both start you in qualifying, and until the entries
  close, only if you've asked for it without a `!`. That they pick the first choice that's allowed,
  and that `calendar`'s word follows from the cut, are only tested.
- **Worth.** If you start in the draw that `worth` or `goal` supposed, and finish as it supposed, you
  earn just the points that it supposed. Which draw `worth` picks, and the totals and ranks that they
  forecast, are only tested.
- **Goals.** The points that a cut "takes" are the fewest that would rank that high today, whichever
  way a tie went. Setting or dropping a goal changes no result, entry or cash. A goal stays until you
  replace, drop or undo it, or its entries close. Which cut and events it uses, the points that
  you'll have left, the "Enough" lines, and whether it says that you made the cut are only tested.
- **Undo.** `undo` leaves your career exactly as it was before your last change, and you can keep
  going back. Any change can be undone, except playing a week or withdrawing after the deadline, and
  those also make everything before them final. `undo` never changes the date, the rankings, a closed
  list or the last statement.
- **Injuries.** A week only ends in an injury for a player who already had an ache, and played that
  week. Working out who played is only tested.

## What's only tested
The rest is only tested: the calendar, forecasts, coaching, travel, fatigue, when `next` stops, how a
career ends, and saving. The bulletin, `history` and the calendar's cuts are checked in every week
of one season that has titles and injuries, against figures that the tests work out for themselves.
The cash in `plan` is checked by playing the plans out, and so is the bulletin's warning that an
injury rules out a week that you've been accepted for. The totals in `worth` and `goal` are checked
by playing a season's events out, and a season has to go the same with them as without.
That only the first week of a `next N` can break you is tried from every Monday of a season, with
random savings and spending. Two games take random turns on one save, which is deleted as they play.
A game with `undo` typed at random has to go the same as one without the commands that were undone.
Saves from earlier builds have to load, even with orders that are now refused, and a refused
command has to leave the save as it was. One script plays all ten seasons through the built program.

The proofs don't rule out a crash. Indexes and arithmetic that aren't proved safe are checked at run
time.
