== Season 1, week 52 ===========================================================
Finch     A week to play club league for a fee.
Ranking   482nd, up 18, with 0 points.
Expiring  Nothing expires in the next 8 weeks.
Body      Fresh (fatigue 0 of 100). No aches.
Cash      $15,514, after league fee +$300, rent and kit -$350.

== End of season 1 =============================================================
Season  Rank  Points  Events  Titles  Prizes     Cash
     1   482       0       0       0      $0  $15,514
Best      Ranked 200th.
Next year Finch is 25, with 0 points to defend.
Ahead     Week 1: rest at home (no plans)
          Week 2: rest at home (no plans)
          Week 3: rest at home (no plans)

It's Monday of week 1. Entries for week 3 close when you type next.
> points
482nd with 0 points. The best 18 results count, and those in brackets don't.
Week  Event  Round  Points  Leaves  Rank

Each result expires once its week has been played again. The last two columns
are what's left then if you win nothing more, and where that would rank today.
> undo
There's nothing to undo.
