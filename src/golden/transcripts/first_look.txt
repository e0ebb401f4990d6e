
== Defending the Points ========================================================
Your job  Owen Finch of Britain is 24, ranked 200th in the world, and down to
          the last $3,000. Every one of those 206 points expires a year after it
          was won. You plan the calendar.
Expiring  13 in week 3 (Pune), 13 in week 7 (Cordoba). With no new points, that
          leaves 180, or about 229th.
To begin  Type calendar to see what's on, enter to sign up (as in enter 5a), and
          next to play a week.
          There's also help, and rules.
This game Season 1, seed 1. It isn't being saved: for that, start with a file's
          name.
Ahead     Week 1: rest at home (no plans)
          Week 2: rest at home (no plans)
          Week 3: rest at home (no plans)

It's Monday of week 1. Entries for week 3 close when you type next.
> points
200th with 206 points. The best 18 results count, and those in brackets don't.
Week  Event                               Round  Points  Leaves  Rank
   3  Pune (Tour 250, hard)               R32        13     193   213
   4  Rennes (Challenger 125, hard)       Q1          0     193   213
   5  Melbourne (Major, hard)             Q1        (0)     193   213
   7  Cordoba (Tour 250, clay)            R32        13     180   229
   8  Tenerife (Challenger 125, hard)     R32       (0)     180   229
   9  Rio de Janeiro (Tour 500, clay)     R32        25     155   242
  18  Pensacola (Challenger 75, clay)     R32       (0)     155   242
  19  Ostrava (Challenger 75, clay)       QF         12     143   250
  20  Brno (Challenger 125, clay)         R32         5     138   254
  22  Paris (Major, clay)                 Q2          8     130   263
  23  Dalian (Challenger 75, clay)        QF         12     118   277
  24  Nottingham (Challenger 125, grass)  QF         21      97   304
  26  Kurume (Challenger 125, grass)      R32       (0)      97   304
  27  London (Major, grass)               Q1        (0)      97   304
  28  Brunswick (Challenger 125, clay)    Q1        (0)      97   304
  29  Marburg (Challenger 75, clay)       R32       (0)      97   304
  30  Los Cabos (Tour 250, hard)          R16        25      72   332
  31  Palermo (Tour 250, clay)            R32        13      59   362
  32  Cordenons (Challenger 125, clay)    R16         8      51   373
  33  Todi (Challenger 75, clay)          QF         12      39   390
  34  Aptos (Challenger 75, hard)         R32       (0)      39   390
  35  Genoa (Challenger 75, clay)         R32       (0)      39   390
  36  New York (Major, hard)              Q2          8      31   401
  37  Seville (Challenger 75, clay)       R32       (0)      31   401
  38  Valencia (Challenger 75, clay)      R32       (0)      31   401
  40  Tokyo (Tour 500, hard)              Q2         13      18   433
  41  Indore (Challenger 75, hard)        R16         6      12   446
  42  Campinas (Challenger 75, clay)      R16         6       6   461
  48  Toyota (Challenger 75, hard)        R16         6       0   484

Each result expires once its week has been played again. The last two columns
are what's left then if you win nothing more, and where that would rank today.
> rankings
Rank  Player                 Age  Points  Best  Events
 193  Cesar Orozco      MEX   31     218    80      29
 194  Ulises Mejia      MEX   22     218    35      33
 195  Oriol Arroyo      ESP   29     216    35      33
 196  Wyatt Garrity     USA   24     214    79      31
 197  Trey Holloway     USA   33     213    64      32
 198  Theo Besson       FRA   25     211    48      28
 199  Ramiro Ojeda      ARG   25     208    22      36
 200  Owen Finch        GBR   24     206    25      29  <- you
 201  Linus Ekholm      SWE   32     204    75      26
 202  Youssef Chaabane  TUN   28     204    64      25
 203  Emile Mercer      CAN   32     204    44      29
 204  Gael Fuentes      MEX   24     202    44      33
 205  Takumi Maeda      JPN   29     202    44      33
 206  Oskar Wallin      SWE   28     201    75      28
 207  Giulio Donati     ITA   29     198    75      30
> rankings 501
Only 500 players are ranked.
> coach
Kind     To sign  A week  Trains up to  In matches  Works
nobody*       $0      $0           +60           0
club      $1,000    $250          +150           0  at home
touring   $3,200    $800          +200         +20  anywhere, on your fares
elite    $14,000  $3,500          +300         +45  anywhere, on your fares
A lead of 100 in skill wins two matches in three. To hire, type coach KIND.
> travel standard
From now on you travel standard.
> travel
Style      10,000 km  Fatigue  Hotel week  Fatigue
budget          $680      +14        $400       +5
standard*     $1,180       +7        $850        0
luxury        $3,580       +2      $2,500       -5
To change, type travel STYLE.
> history
Season  Rank  Points  Events  Titles  Prizes    Cash
     1   200     206       0       0      $0  $3,000
Best      Ranked 200th.
