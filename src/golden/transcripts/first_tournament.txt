
== Defending the Points ========================================================
Your job  Owen Finch of Britain is 24, ranked 200th in the world, and down to
          the last $3,000. Every one of those 206 points expires a year after it
          was won. You plan the calendar.
Expiring  13 in week 3 (Pune), 13 in week 7 (Cordoba). With no new points, that
          leaves 180, or about 229th.
To begin  Type calendar to see what's on, enter to sign up (as in enter 5a), and
          next to play a week.
          There's also help, and rules.
This game Season 1, seed 1. It isn't being saved: for that, start with a file's
          name.
Ahead     Week 1: rest at home (no plans)
          Week 2: rest at home (no plans)
          Week 3: rest at home (no plans)

It's Monday of week 1. Entries for week 3 close when you type next.
> list 3e
Nobody knows who will enter Canberra until its deadline has passed.
> enter 3e
Week 3    entering Canberra (Challenger 75, hard)
> next

== Season 1, week 1 ============================================================
Finch     A week to rest at home.
Ranking   200th, no change, with 206 points.
Expiring  13 in week 3 (Pune), 13 in week 7 (Cordoba), 25 in week 9 (Rio de
          Janeiro). With no new points, that leaves 155, or about 242nd.
Body      Fresh (fatigue 0 of 100). No aches.
Cash      $2,650, after rent and kit -$350.
Entries   Accepted for week 3: Canberra (Challenger 75, hard), main draw.
Ahead     Week 2: rest at home (no plans)
          Week 3: Canberra (Challenger 75, hard), main draw
          Week 4: rest at home (no plans)

It's Monday of week 2. Entries for week 4 close when you type next.
> list 3e
Canberra (Challenger 75, hard), by the rankings at the deadline:
            Rank  Player
Main draw    193  Cesar Orozco      MEX
             200  Owen Finch        GBR  <- you
             205  Takumi Maeda      JPN
             213  Rahul Nair        IND
             241  Ramiro Ledesma    ARG
             250  Angus Doyle       AUS
             258  Darcy Farrow      AUS
             260  Sota Kondo        JPN
             263  Hao Deng          CHN
             266  Etienne Besson    FRA
             269  Bo Deng           CHN
             280  Tao Cao           CHN
             285  Oriol Herrero     ESP
             294  Heath Kerr        AUS
             295  Vitor Amaral      BRA
             296  Bastien Perrot    FRA
             304  Emilio Orozco     MEX
             306  Flynn Doyle       AUS
             316  Tao Shen          CHN
             317  Amine Gharbi      TUN
             322  Viktor Dahl       SWE
             325  Nikhil Desai      IND
             327  Blake Garrity     USA
             331  Fausto Barone     ITA
             337  Remy Perrot       FRA
             339  Pranav Rao        IND
             341  Hector Salinas    MEX
             342  Yuto Maeda        JPN
Qualifying   346  Linus Nyberg      SWE
             364  Bruno Ferreyra    ARG
             365  Sota Ishida       JPN
             366  Flynn Hanlon      AUS
             368  Ramiro Quiroga    ARG
             374  Gustav Ekholm     SWE
             377  Sota Hayashi      JPN
             385  Dev Kapoor        IND
             389  Dexter Boone      USA
             392  Graham Roy        CAN
             402  Jan Pokorny       CZE
             404  Daiki Fujita      JPN
             414  Ulises Cisneros   MEX
             416  Ondrej Benes      CZE
             423  Lachlan Bartlett  AUS
             424  Clement Carrel    FRA
> list 3z
There's no event 3z.
> worth 52a
There's no event 52a.
> enter 52a
There's no event 52a.
> next

== Season 1, week 2 ============================================================
Finch     A week to rest at home.
Ranking   200th, no change, with 206 points.
Expiring  13 in week 3 (Pune), 13 in week 7 (Cordoba), 25 in week 9 (Rio de
          Janeiro). With no new points, that leaves 155, or about 242nd.
Body      Fresh (fatigue 0 of 100). No aches.
Cash      $2,300, after rent and kit -$350.
Ahead     Week 3: Canberra (Challenger 75, hard), main draw
          Week 4: rest at home (no plans)
          Week 5: rest at home (no plans)

It's Monday of week 3. Entries for week 5 close when you type next.
> results
There were no tournaments last week.
> next

== Season 1, week 3 ============================================================
Finch     Canberra (Challenger 75, hard)
          R32: lost to Linus Nyberg (SWE, 346) 3-6 6-4 2-6
          No points.
Titles    Brisbane (Tour 250): Cesar Salinas (MEX, 37)
          Pune (Tour 250): Karan Joshi (IND, 115)
Ranking   210th, down 10, with 193 points (-13). Expired: 13 from last year's
          Pune.
Expiring  13 in week 7 (Cordoba), 25 in week 9 (Rio de Janeiro). With no new
          points, that leaves 155, or about 243rd.
Body      A little tired (fatigue 27 of 100). No aches.
Cash      $1,162, after prize money +$700, fares -$1,088, hotel -$400, rent and
          kit -$350.
Ahead     Week 4: rest at home (no plans)
          Week 5: rest at home (no plans)
          Week 6: rest at home (no plans)

It's Monday of week 4. Entries for week 6 close when you type next.
> results
3a Brisbane (Tour 250, hard)
   F Cesar Salinas (MEX, 37) d. Gonzalo Herrero (ESP, 10) 7-6 3-6 7-6
3b Pune (Tour 250, hard)
   F Karan Joshi (IND, 115) d. Bruno Molina (ARG, 12) 7-6 6-1
3c Quimper (Challenger 75, hard)
   F Karan Bhat (IND, 146) d. Bruno Acosta (ARG, 135) 2-6 6-3 6-4
3d Tigre (Challenger 75, clay)
   F Emilio Aguilar (MEX, 176) d. Iker Esteve (ESP, 124) 5-7 7-6 6-4
3e Canberra (Challenger 75, hard)
   F Rahul Nair (IND, 213) d. Hector Salinas (MEX, 341) 6-7 6-4 6-4
3f Monastir (Futures 25, hard)
   F Rahul Rao (IND, 436) d. Albin Wallin (SWE, 272) 6-4 6-2
3g Cancun (Futures 25, clay)
   F Grant Emery (USA, 297) d. Jan Hajek (CZE, 270) 6-2 3-6 6-3
> results 3e
3e Canberra (Challenger 75, hard)
  Q1 Linus Nyberg (SWE, 346) d. Ulises Cisneros (MEX, 414) 4-6 6-3 6-2
  Q1 Lachlan Bartlett (AUS, 423) d. Bruno Ferreyra (ARG, 364) 6-2 2-6 6-4
  Q1 Ondrej Benes (CZE, 416) d. Sota Ishida (JPN, 365) 6-7 6-4 7-6
  Q1 Flynn Hanlon (AUS, 366) d. Clement Carrel (FRA, 424) 6-2 6-3
  Q1 Graham Roy (CAN, 392) d. Ramiro Quiroga (ARG, 368) 6-7 6-3 7-5
  Q1 Gustav Ekholm (SWE, 374) d. Dexter Boone (USA, 389) 6-3 4-6 6-1
  Q1 Sota Hayashi (JPN, 377) d. Jan Pokorny (CZE, 402) 6-3 3-6 7-5
  Q1 Dev Kapoor (IND, 385) d. Daiki Fujita (JPN, 404) 6-7 6-4 6-4
  Q2 Linus Nyberg (SWE, 346) d. Dev Kapoor (IND, 385) 7-6 4-6 6-4
  Q2 Lachlan Bartlett (AUS, 423) d. Sota Hayashi (JPN, 377) 5-7 6-3 6-4
  Q2 Ondrej Benes (CZE, 416) d. Gustav Ekholm (SWE, 374) 6-2 6-2
  Q2 Flynn Hanlon (AUS, 366) d. Graham Roy (CAN, 392) 6-3 2-6 6-4
 R32 Bastien Perrot (FRA, 296) d. Cesar Orozco (MEX, 193) 7-6 3-6 6-2
 R32 Linus Nyberg (SWE, 346) d. Owen Finch (GBR, 200) 6-3 4-6 6-2
 R32 Takumi Maeda (JPN, 205) d. Etienne Besson (FRA, 266) 6-4 3-6 6-3
 R32 Rahul Nair (IND, 213) d. Heath Kerr (AUS, 294) 6-2 6-4
 R32 Ramiro Ledesma (ARG, 241) d. Amine Gharbi (TUN, 317) 7-6 7-6
 R32 Angus Doyle (AUS, 250) d. Hao Deng (CHN, 263) 6-4 7-6
 R32 Hector Salinas (MEX, 341) d. Darcy Farrow (AUS, 258) 6-1 6-4
 R32 Sota Kondo (JPN, 260) d. Emilio Orozco (MEX, 304) 6-1 5-7 7-6
 R32 Fausto Barone (ITA, 331) d. Nikhil Desai (IND, 325) 6-2 4-6 6-3
 R32 Yuto Maeda (JPN, 342) d. Oriol Herrero (ESP, 285) 6-3 6-4
 R32 Vitor Amaral (BRA, 295) d. Viktor Dahl (SWE, 322) 6-4 6-3
 R32 Bo Deng (CHN, 269) d. Tao Shen (CHN, 316) 6-3 6-3
 R32 Tao Cao (CHN, 280) d. Blake Garrity (USA, 327) 6-1 7-5
 R32 Flynn Hanlon (AUS, 366) d. Lachlan Bartlett (AUS, 423) 6-4 6-4
 R32 Flynn Doyle (AUS, 306) d. Ondrej Benes (CZE, 416) 6-4 7-6
 R32 Pranav Rao (IND, 339) d. Remy Perrot (FRA, 337) 6-3 3-6 6-2
 R16 Bastien Perrot (FRA, 296) d. Pranav Rao (IND, 339) 6-2 6-3
 R16 Linus Nyberg (SWE, 346) d. Flynn Doyle (AUS, 306) 6-3 7-6
 R16 Takumi Maeda (JPN, 205) d. Flynn Hanlon (AUS, 366) 7-6 7-5
 R16 Rahul Nair (IND, 213) d. Tao Cao (CHN, 280) 6-3 6-2
 R16 Ramiro Ledesma (ARG, 241) d. Bo Deng (CHN, 269) 7-6 7-6
 R16 Angus Doyle (AUS, 250) d. Vitor Amaral (BRA, 295) 6-3 6-3
 R16 Hector Salinas (MEX, 341) d. Yuto Maeda (JPN, 342) 6-0 6-1
 R16 Sota Kondo (JPN, 260) d. Fausto Barone (ITA, 331) 7-6 6-4
  QF Sota Kondo (JPN, 260) d. Bastien Perrot (FRA, 296) 6-0 4-6 7-6
  QF Hector Salinas (MEX, 341) d. Linus Nyberg (SWE, 346) 6-2 6-3
  QF Takumi Maeda (JPN, 205) d. Angus Doyle (AUS, 250) 7-5 4-6 6-4
  QF Rahul Nair (IND, 213) d. Ramiro Ledesma (ARG, 241) 6-3 6-1
  SF Rahul Nair (IND, 213) d. Sota Kondo (JPN, 260) 6-0 3-6 6-3
  SF Hector Salinas (MEX, 341) d. Takumi Maeda (JPN, 205) 6-3 6-2
   F Rahul Nair (IND, 213) d. Hector Salinas (MEX, 341) 6-7 6-4 6-4
> results 4a
That isn't one of last week's events. Type results to see them.
> history
Season  Rank  Points  Events  Titles  Prizes    Cash
     1   210     193       1       0    $700  $1,162
Best      Ranked 200th.
