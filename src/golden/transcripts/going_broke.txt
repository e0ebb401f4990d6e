
== Defending the Points ========================================================
Your job  Owen Finch of Britain is 24, ranked 200th in the world, and down to
          the last $3,000. Every one of those 206 points expires a year after it
          was won. You plan the calendar.
Expiring  13 in week 3 (Pune), 13 in week 7 (Cordoba). With no new points, that
          leaves 180, or about 229th.
To begin  Type calendar to see what's on, enter to sign up (as in enter 5a), and
          next to play a week.
          There's also help, and rules.
This game Season 1, seed 1. It's saved after every command.
Ahead     Week 1: rest at home (no plans)
          Week 2: rest at home (no plans)
          Week 3: rest at home (no plans)

It's Monday of week 1. Entries for week 3 close when you type next.
> travel luxury
From now on you travel luxury.
> enter 3e 4d
Week 3    entering Canberra (Challenger 75, hard)
Week 4    entering Bendigo (Challenger 75, hard)
> rest 5
Week 5    rest at home
> next 3

== Season 1, week 1 ============================================================
Finch     A week to rest at home.
Ranking   200th, no change, with 206 points.
Expiring  13 in week 3 (Pune), 13 in week 7 (Cordoba), 25 in week 9 (Rio de
          Janeiro). With no new points, that leaves 155, or about 242nd.
Body      Fresh (fatigue 0 of 100). No aches.
Cash      $2,650, after rent and kit -$350.
Entries   Accepted for week 3: Canberra (Challenger 75, hard), main draw.

== Season 1, week 2 ============================================================
Finch     A week to rest at home.
Ranking   200th, no change, with 206 points.
Expiring  13 in week 3 (Pune), 13 in week 7 (Cordoba), 25 in week 9 (Rio de
          Janeiro). With no new points, that leaves 155, or about 242nd.
Body      Fresh (fatigue 0 of 100). No aches.
Cash      $2,300, after rent and kit -$350.
Entries   Accepted for week 4: Bendigo (Challenger 75, hard), main draw.
Stopped   The money is running out.
Ahead     Week 3: Canberra (Challenger 75, hard), main draw
          Week 4: Bendigo (Challenger 75, hard), main draw
          Week 5: rest at home
          Week 3 could end the career, at -$5,810.

It's Monday of week 3. Entries for week 5 close when you type next.
> next

== Season 1, week 3 ============================================================
Finch     Canberra (Challenger 75, hard)
          R32: lost to Linus Nyberg (SWE, 346) 3-6 6-4 2-6
          No points.
Titles    Brisbane (Tour 250): Cesar Salinas (MEX, 37)
          Pune (Tour 250): Karan Joshi (IND, 115)
Ranking   210th, down 10, with 193 points (-13). Expired: 13 from last year's
          Pune.
Expiring  13 in week 7 (Cordoba), 25 in week 9 (Rio de Janeiro). With no new
          points, that leaves 155, or about 243rd.
Body      Fresh (fatigue 0 of 100). No aches.
Cash      -$5,810, after prize money +$700, fares -$5,960, hotel -$2,500, rent
          and kit -$350.

== The end =====================================================================
Season  Rank  Points  Events  Titles  Prizes     Cash
     1   210     193       1       0    $700  -$5,810
Best      Ranked 200th.
Verdict   The account is more than $4,000 overdrawn, and the bank has stopped
          the card. Owen Finch leaves the tour. The breakthrough never came.
> next
This career is over. You can still look around, or quit.
> rest 9-7
This career is over. You can still look around, or quit.
> enter 9z
This career is over. You can still look around, or quit.
> goal none
This career is over. You can still look around, or quit.
> undo
This career is over. You can still look around, or quit.
> undo 2
Usage: undo (take back your last command)
