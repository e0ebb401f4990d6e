# Defending the Points

A tennis management game for the terminal. Your player is 24, ranked 200th and down to $3,000, and
every ranking point expires a year after it was won. You choose the tournaments, travel, coaching
and rest, two weeks before you know who else has entered. A tour of 500 players plays every draw
around you. Climb as high as you can in ten seasons, without going broke.

## Playing

Build it with `stet build`, and then:

    tmp/main my-career    # saves after every command, and resumes if the file is there
    tmp/main --seed 1     # a repeatable tour, not saved

Type one command on each line. `help` lists them and `rules` explains the game. This opening hires a
coach, trains for two weeks and goes to Australia:

    calendar
    coach club
    train 1-2 hard
    enter 3e 4d 5a 5d
    plan
    next 3
    points

`enter 5a 5d` asks for event a in week 5, and for d if you miss a's cut. `enter 5a!` only takes a
place in the main draw. Each week's bulletin has your matches, ranking, aches and cash, and the
points that are about to expire.

`worth 5a` shows what each finish in an event would pay, and what it would do to your points and
your ranking. `worth 5a!` starts from the main draw, even if you'd expect to have to qualify.

`goal 22a!` aims for that event's main draw, and `goal 22a` for any place in it. A goal enters
nothing. It says how many points last year's cut takes today, and how many you'll have left at the
deadline. If that's too few, it says how far you'd have to go in the events that you've planned.
`goal` shows it again, and `goal none` drops it. Each bulletin shows it too, until the entries close
and you're told whether you made the cut. `next N` stops at the deadline if you have yet to enter.

`undo` takes back your last command as if you had never typed it, and returns any signing fee. Type
it again for the one before. It passes over commands that only show something or were refused, and
it works after you quit and resume. There's no redo. It can't take back `next`, a withdrawal after
the deadline, or anything that came before one of those.

## What's proved
Each proof is about what the game works out. That a screen prints it correctly is only tested.

- **Points.** A player's points are exactly the total of the best 18 results on their record from
  the last 52 weeks, and the published rankings are never stale. Each week, a record gains just what
  was earned: the event that accepted the player, the round that they lost in or the title, and that
  round's points. Only a rival's record can be wiped, and only at a season's end. The tables of
  points, the name of each round, and which rivals retire are only tested.
- **Order.** Everyone is ranked once, and never below a player with fewer points. A tie goes to the
  best single result, then to fewer events, then to the lower id, so it never goes in a circle.
- **Entry.** Lists close two weeks ahead, on that Monday's rankings. Going down them, each player
  gets the first of their choices that still has room, and no list is overfilled. Your choices are
  the ones in your plan. Turning what you type into that plan is only tested, and so is what the
  rivals ask for.
- **After the deadline.** A list keeps its order until it's played. Nobody joins it, and only an
  injury or an order of yours takes anyone off. The rule of entry is proved for the deadline alone,
  since a withdrawal can then move a qualifier up (see NOTES.md).
- **Cuts.** A published cut is the ranking of the last player in at the deadline, and your distance
  from the main draw is exact.
- **Draws.** In a week, a player finishes once in the tournament that accepted them, and in no
  other. The top of a list skips qualifying, and the rest only reach the main draw as qualifiers. A
  tournament with any entrants has one champion, who lost no match. Every other entrant lost exactly
  one, and played no more after it. Seeding, byes and scores are only tested.
- **Cash.** Each week's statement starts where the last one ended and ends at your balance, and its
  lines explain the whole difference. The amounts are only tested.
- **Hidden entries.** A week that can still be entered has no list yet, its cuts only change when
  its entries close, and no reply plays a copy of the tour ahead to find out. That `calendar` picks
  the right week's cuts is only tested.
- **Orders.** An order that's refused changes nothing. An entry is never taken if it lists a choice
  twice, or if it's new and names a week that your injury rules out. A range such as `rest 50-2`
  changes nothing unless it has 13 weeks at most, and its second week has been played this season.
  Reading the ranges, which weeks an injury rules out, the other refusals, and that a good order is
  taken are only tested.
- **Worth and goals.** If you finish as `worth` or `goal` supposed, from the same draw, you earn just
  the points that it supposed. The points that a cut "takes" are the fewest that would rank that high
  today, whichever way a tie went. Setting or dropping a goal changes no result, entry or cash, and a
  goal stays until it's replaced or dropped, or its entries close. Which events, draws and cut they
  use, the totals and ranks that they forecast, the "Enough" lines and the verdict are only tested.
- **Undo.** Undoing an order leaves the very same career as before it, including the orders that get
  saved and what can be undone next. Any order that's taken can be undone, except playing a week or
  leaving an entry list, which also puts every earlier order out of reach. An undo never changes the
  date, the rankings, a closed list or the last statement, and one that's refused changes nothing.
  Which commands become orders, the replies, and undoing after a resume are only tested.
- **Injuries.** A week's end only injures a player who already had an ache, and played that week.
  Working out who played is only tested.

## What's only tested
The rest is only tested: the calendar, forecasts, coaching, travel, fatigue, when `next` stops, how a
career ends, and saving. The bulletin, `history` and the calendar's cuts are checked in every week
of one season that has titles and injuries, against figures that the tests work out for themselves.
The cash in `plan` is checked by playing the plans out, and so is the bulletin's warning that an
injury rules out a week that you've been accepted for. The totals in `worth` and `goal` are checked
by playing a season's events out, and a season has to go the same with them as without.
A game with `undo` typed at random has to go the same as one without the commands that were undone.
Saves from earlier builds have to load, even with orders that are now refused, and a refused
command has to leave the save as it was. One script plays all ten seasons through the built program.

The proofs don't rule out a crash. Indexes and arithmetic that aren't proved safe are checked at run
time.
