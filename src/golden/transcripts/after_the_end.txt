
== The end =====================================================================
Season  Rank  Points  Events  Titles  Prizes     Cash
     1   210     193       1       0    $700  -$5,810
Best      Ranked 200th.
Verdict   The account is more than $4,000 overdrawn, and the bank has stopped
          the card. Owen Finch leaves the tour. The breakthrough never came.
> next
This career is over. You can still look around, or quit.
> worth 9z
There's no event 9z.
> history
Season  Rank  Points  Events  Titles  Prizes     Cash
     1   210     193       1       0    $700  -$5,810
Best      Ranked 200th.
