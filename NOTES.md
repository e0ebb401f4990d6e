# Notes

## Open questions
- SPEC.md doesn't say what makes a result "eligible", or how many count. Here every result from the
  last 52 weeks is eligible, the best 18 count, and no tournament is compulsory.
- It doesn't say when the deadline is. Here it's the Monday two weeks before the tournament.

## Rules that must always hold
1. My points are exactly the total of my best 18 results from the last 52 weeks.
2. Nobody with fewer points is ranked above me, and a tie is always settled the same way.
3. Nobody ranked below me at the deadline takes a place that I asked for.
4. Nobody plays two tournaments in one week.
5. Every draw has one champion, who lost no match, and everyone else in it lost exactly one.
6. My cash changes only by what the bulletin lists.
7. I can't see who else has entered until it's too late to change my entry.
