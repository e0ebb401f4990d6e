# Defending the Points

This is a tennis management game for the terminal. Your player is 24, ranked 200th and down to
$3,000, and every ranking point expires a year after it was won. You choose the tournaments, travel,
coaching and rest before you know who else has entered, and a tour of 500 players plays every draw
around you. The aim is to climb as high as you can before you retire at 34. The career ends sooner if
a week leaves you more than $4,000 overdrawn.

## A first game

Build the game and start it. The same seed always gives the same tour.

    stet build
    tmp/main --seed 1

Type these commands, one on each line. They hire a coach, train for two weeks, enter tournaments in
Australia and play the first three weeks.

    coach club
    train 1-2 hard
    enter 3e 4d 5a 5d
    next 3

Each week ends with a bulletin. This is the third:

    == Season 1, week 3 ============================================================
    Finch     Canberra (Challenger 75, hard)
              R32: lost to Linus Nyberg (SWE, 346) 3-6 6-4 2-6
              No points.
    Titles    Brisbane (Tour 250): Cesar Salinas (MEX, 37)
              Pune (Tour 250): Karan Joshi (IND, 115)
    Ranking   210th, down 10, with 193 points (-13). Expired: 13 from last year's
              Pune.
    Expiring  13 in week 7 (Cordoba), 25 in week 9 (Rio de Janeiro). With no new
              points, that leaves 155, or about 243rd.
    Body      A little tired (fatigue 27 of 100). No aches.
    Cash      -$588, after prize money +$700, fares -$1,088, hotel -$400, coach
              -$250, rent and kit -$350.
              OVERDRAWN. The career is over if a week ends below -$4,000.
    Entries   Accepted for week 5: Melbourne (Major, hard), qualifying, missing the
              main draw by 88.

Finch won nothing to replace last year's 13 points, and has dropped ten places. The account is
overdrawn too, but even a first loss at Melbourne will pay $5,500.

That game isn't saved. To keep a career, give it a file, as in `tmp/main my-career`. The game then
saves after every command, and resumes from that file the next time.

## How to play

Your ranking comes from the total of your best 18 results in the last 52 weeks. A tie goes to the
best single result, then to fewer events, and then to a fixed order of the players. Entries close on
the Monday two weeks before a tournament. Your ranking on that day decides whether you get into the
main draw, have to qualify or are turned down. The lowest ranking that gets in is called the cut.

- `calendar` shows the coming events, last year's cuts and whether you'd get in. An event's name is
  its week and a letter, such as 5a.
- `enter 5a 5d` asks for 5a, and for 5d if you miss 5a's cut. `enter 5a!` only takes a place in the
  main draw. `withdraw 5` cancels the week's entry.
- `rest 6`, `train 7-8 clay` and `league 9` plan weeks off the tour. The league pays cash but no
  points. `coach` and `travel` show what coaches and better travel cost.
- `plan` shows what your plans will cost, if last year's cuts hold and you lose each first match. It
  warns you of a week that could end the career.
- `worth 5a` shows what each finish would pay, and what it would do to your points and your ranking.
- `goal 22a` aims for a place in that event, and `goal 22a!` for its main draw. A goal enters nothing,
  but each bulletin then says what it will take. `goal` shows it, and `goal none` drops it.
- `next` plays a week. `next 8` plays up to eight, and stops early if something needs your attention.
- `undo` takes back your last change and returns any signing fee, and you can type it again to go
  further back. It can't take back `next`, a withdrawal after the deadline, or anything before those.

`help` lists the other commands, and `rules` explains the game and what each event pays.

## What's proved

These proofs are about what the game works out, and not about how it's read, printed or saved.

- A player's points are exactly the total of their best 18 results from the last 52 weeks. Each week
  adds just the result that they earned, and only a rival's record can be wiped.
- Everyone is ranked once, in order of points, and ties are settled as described above.
- From the top of the deadline's rankings down, each player gets their first choice that has room.
  Each cut, and your distance from the main draw, is exact.
- A week has no entry list while you can still enter it, and no command plays ahead to see one.
- A closed list keeps its order and gains nobody. Only an injury or your own withdrawal takes anyone
  off it.
- Nobody plays two tournaments in one week, and only the top of a list skips qualifying. A draw with
  any players has one unbeaten champion, and everyone else in it loses once and plays no more.
- Each week's statement lists amounts that add up to the whole change in your cash.
- A refused command changes nothing. You can't list a choice twice, enter a week that your injury
  rules out, or plan a backward range such as `rest 9-7`.
- `plan` and `goal` count on no event where `calendar` says "out", and on no main draw where it says
  "qualify".
- If you start and finish an event as `worth` or `goal` supposed, you earn the points that it supposed.
- The points that a goal's cut "takes" are the fewest that would be sure of that ranking today. A goal
  changes no result, entry or cash, and it stays until you change it or its entries close.
- `undo` gives back exactly the career that you had, within the limits described above.
- An injury only comes to a player who already has an ache, in a week with a match.

## What's only tested

Everything else is only tested. That includes:

- Reading commands, printing the screens, and saving and resuming, even from an earlier build's save.
- The calendar, the tables of points, and the size of each prize and bill.
- What the rivals enter and when they retire, and the seeding, byes, rounds' names and scores.
- Coaching, travel and fatigue, counting a player's matches, and which weeks an injury rules out.
- Which cuts `calendar` shows, and whether it says "direct", "qualify" or "out".
- The rest of what `plan`, `worth` and `goal` say, such as their cash, totals, ranks and advice.
- The other refusals, that good entries and plans are accepted, when `next` stops early, and how a
  career ends.

The proofs don't rule out a crash, though one test plays all ten seasons through the built game.

## Working on the code

Start at src/session.stet, which answers each line. The user's career is in src/career.stet and
src/career/, and the rest of the tour is in src/tour.stet. Tests are beside their code, or are named
for their topic, and they share src/helpers.tests. NOTES.md has the finer rules, and `sh .ci/run` runs
all the proofs and tests.
