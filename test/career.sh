#!/bin/sh
# Plays a whole ten-season career through the built program, $PROGRAM, with every screen and two
# undone slips in every week, and then resumes it from its save.
set -e

# This manager only enters the majors, and lives off the league. With this seed, the first year's
# prize money lasts until retirement.
awk 'BEGIN {
  for (week = 0; week < 520; week++) {
    closing = (week + 2) % 52 + 1
    if (closing == 5 || closing == 22 || closing == 27 || closing == 36) print "enter " closing "a"
    else print "league " closing
    print "rest " closing "\ntravel luxury\nundo\nundo"
    print "goal 22a!\nworth " (week + 51) % 52 + 1 "a"
    print "next\nstatus\nplan\npoints\ncalendar\nrankings\nresults\nhistory"
    print "list " (week + 1) % 52 + 1 "a\nresults " week % 52 + 1 "a"
  }
}' > commands

"$PROGRAM" career --seed 7 < commands > played
test "$(grep -c '^== Season' played)" = 520
test "$(grep -c '^Goal      Missed' played)" = 10
test "$(grep -c '^Total is your points' played)" = 470
test "$(grep -c '^Undone' played)" = 1040
grep -q '^Verdict   At 34' played

echo next | "$PROGRAM" career > resumed
grep -q '^Verdict   At 34' resumed
grep -q '^This career is over' resumed

# Bytes that aren't text, and a line of a megabyte, are just mistakes.
{ printf '\377\376\n'; head -c 1000000 /dev/zero | tr '\0' x; } | "$PROGRAM" > refused
test "$(grep -c "isn't a command" refused)" = 2
