# Defending the Points

A tennis management game for the terminal. Your player is 24, ranked 200th and down to $3,000, and
every ranking point expires a year after it was won. You choose the tournaments, travel, coaching
and rest, two weeks before you know who else has entered. A tour of 500 players plays every draw
around you. Climb as high as you can in ten seasons, without going broke.

## Playing

Build it with `stet build`, and then:

    tmp/main my-career    # saves after every command, and resumes if the file is there
    tmp/main --seed 1     # a repeatable tour, not saved

Type one command on each line. `help` lists them and `rules` explains the game. This opening hires a
coach, trains for two weeks and goes to Australia:

    calendar
    coach club
    train 1-2 hard
    enter 3e 4d 5a 5d
    plan
    next 3
    points

`enter 5a 5d` asks for event a in week 5, and for d if you miss a's cut. `enter 5a!` only takes a
place in the main draw. Each week's bulletin has your matches, ranking, aches and cash, and the
points that are about to expire.

## What's proved
- A player's points are exactly the total of the best 18 results on their record from the last 52
  weeks, and the published rankings are never stale. Which result goes on the record for each
  finish is only tested.
- Everyone is ranked once, and never below a player with fewer points. Of two tied players, exactly
  one is ahead, and ties never go in a circle. Which tie-break comes first is only tested.
- Going down the rankings, each player gets the first of their choices that still has room, and no
  list is overfilled. That these are the deadline's rankings, and that the top of a list skips
  qualifying, is only tested.
- In a week, a player finishes once in the tournament that accepted them, and in no other.
- A tournament with any entrants has one champion, who lost no match. Every other entrant lost
  exactly one. That nobody plays on after losing is only tested.
- Each bank statement starts where the last one ended, and its lines explain the whole difference.
  The amounts, and printing them, are only tested.
- An order that's refused changes nothing, and an injury only follows an ache and a week of matches.

The rest is only tested: scores, seeding, the calendar, hiding the entry lists until the deadline,
coaching, saving and the screens. One script plays all ten seasons through the built program.
Indexes and arithmetic that aren't proved safe are checked at run time.
