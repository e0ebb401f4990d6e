
== Defending the Points ========================================================
Your job  Owen Finch of Britain is 24, ranked 200th in the world, and down to
          the last $3,000. Every one of those 206 points expires a year after it
          was won. You plan the calendar.
Expiring  13 in week 3 (Pune), 13 in week 7 (Cordoba). With no new points, that
          leaves 180, or about 229th.
To begin  Type calendar to see what's on, enter to sign up (as in enter 5a), and
          next to play a week.
          There's also help, and rules.
This game Season 1, seed 1. It isn't being saved: for that, start with a file's
          name.
Ahead     Week 1: rest at home (no plans)
          Week 2: rest at home (no plans)
          Week 3: rest at home (no plans)

It's Monday of week 1. Entries for week 3 close when you type next.
> enter 3e
Week 3    entering Canberra (Challenger 75, hard)
> next

== Season 1, week 1 ============================================================
Finch     A week to rest at home.
Ranking   200th, no change, with 206 points.
Expiring  13 in week 3 (Pune), 13 in week 7 (Cordoba), 25 in week 9 (Rio de
          Janeiro). With no new points, that leaves 155, or about 242nd.
Body      Fresh (fatigue 0 of 100). No aches.
Cash      $2,650, after rent and kit -$350.
Entries   Accepted for week 3: Canberra (Challenger 75, hard), main draw.
Ahead     Week 2: rest at home (no plans)
          Week 3: Canberra (Challenger 75, hard), main draw
          Week 4: rest at home (no plans)

It's Monday of week 2. Entries for week 4 close when you type next.
> rest 3
You're on an entry list in week 3. Type withdraw 3 first.
> rest 3 9-7
Weeks 9-7 run backwards. If you mean it, type 9-52 1-7.
> withdraw 3
Week 3    rest at home (no plans)
That cost $500, which leaves $2,150.
> undo
There's nothing to undo.
> withdraw 3
You have no entry in week 3.
> plan
Week  Plan                     Defend    Net    Cash
   2  rest at home (no plans)          -$350  $1,800
   3  rest at home (no plans)      13  -$350  $1,450
   4  rest at home (no plans)          -$350  $1,100
   5  rest at home (no plans)          -$350    $750
   6  rest at home (no plans)          -$350    $400
   7  rest at home (no plans)      13  -$350     $50
   8  rest at home (no plans)          -$350   -$300
   9  rest at home (no plans)      25  -$350   -$650
The money supposes that last year's cuts hold, and you lose each first match.
> next

== Season 1, week 2 ============================================================
Finch     A week to rest at home.
Ranking   200th, no change, with 206 points.
Expiring  13 in week 3 (Pune), 13 in week 7 (Cordoba), 25 in week 9 (Rio de
          Janeiro). With no new points, that leaves 155, or about 242nd.
Body      Fresh (fatigue 0 of 100). No aches.
Cash      $1,800, after late withdrawal -$500, rent and kit -$350.
Ahead     Week 3: rest at home (no plans)
          Week 4: rest at home (no plans)
          Week 5: rest at home (no plans)

It's Monday of week 3. Entries for week 5 close when you type next.
