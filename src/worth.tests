import ./calendar { code_of, number_of }
import ./helpers {
  choice, flat, for_each_week, league_career, new_career, play_weeks, reply_to, started_direct,
}

test "from qualifying, there's a row for each finish, and the main draw's have the bonus" {
  expect reply_to(new_career, ["worth 5a"]) == """
    Melbourne (Major, hard), week 5, from qualifying:
    Round       Prize  Earns  Total  Change  Rank
    Q1         $5,500      0    193     -13   213
    Q2         $8,000      8    201      -5   206
    Q3        $12,000     16    209      +3   199
    R128      $24,000     40    233     +27   180
    R64       $38,000     80    273     +67   157
    R32       $60,000    130    323    +117   133
    R16      $100,000    230    423    +217   101
    QF       $180,000    430    623    +417    63
    SF       $320,000    830   1023    +817    34
    F        $600,000   1330   1523   +1317    25
    W      $1,200,000   2030   2223   +2017    13
    Total is your points on the Monday after, if you win nothing before then.
    Change is from today's points, and Rank is where that would rank today.

    """
}

// Returns the title and the first three rows of the reply to the last line.
fn top_of(career: Career, lines: [Str]) -> List<Text> {
  page = reply_to(career, lines).lines().map(row => flat(row))
  page[..1] + page[2..5]
}

test "the rows start in the main draw after a !, or if the calendar says direct" {
  expect top_of(new_career, ["worth 5a!"]) == [
    "Melbourne (Major, hard), week 5, from the main draw:",
    "R128 $24,000 10 203 -3 203",
    "R64 $38,000 50 243 +37 173",
    "R32 $60,000 100 293 +87 145",
  ]
  expect top_of(new_career, ["worth 3e"]) == [
    "Canberra (Challenger 75, hard), week 3, from the main draw:",
    "R32 $700 0 193 -13 213",
    "R16 $1,100 6 199 -7 206",
    "QF $1,900 12 205 -1 200",
  ]
}

test "an event that's out of reach starts in qualifying, and replaces last year's result" {
  expect top_of(new_career, ["worth 3b"]) == [
    "Pune (Tour 250, hard), week 3, from qualifying:",
    "Q1 $1,100 0 193 -13 213",
    "Q2 $2,100 7 200 -6 206",
    "R32 $4,200 13 206 0 200",
  ]
}

test "a new result only adds what it has over the 18th best" {
  expect top_of(Career.new(5), ["worth 3c"])[1..]
    == ["R32 $700 0 216 0 200", "R16 $1,100 6 219 +3 198", "QF $1,900 12 225 +9 192"]
}

test "a closed event starts from the place that's held" {
  expect top_of(new_career, ["league 1-8", "enter 5a", "next 4", "worth 5a"])[..2]
    == ["Melbourne (Major, hard), week 5, from qualifying:", "Q1 $5,500 0 193 0 212"]
  expect top_of(Career.new(4), ["enter 3e 4d 5a 6b 7c", "next 3", "worth 4d"])[..2]
    == ["Bendigo (Challenger 75, hard), week 4, from the main draw:", "R32 $700 0 200 -4 209"]
}

test "an event that has been played is next season's" {
  expect top_of(new_career, ["league 1-8", "next 5", "worth 5a!"])[..2] == [
    "Melbourne (Major, hard), week 5 of next season, from the main draw:",
    "R128 $24,000 10 10 -183 452",
  ]
}

test "it takes one event, which has to exist" {
  expect reply_to(new_career, ["worth 5z"]) == "There's no event 5z.\n"
  expect reply_to(new_career, ["worth 1a"]) == "There's no event 1a.\n"
  expect reply_to(new_career, [each("worth", "worth 3e 4d")])
    == "Usage: worth EVENT (what each round would do to your ranking)\n"
}

test "any event that's played from the draw supposed leaves just what its row said" {
  set_time_limit(120s)
  var today = league_career(), seen = Set<(Bool, Stage)>()
  for _ in 0..47 {
    week = today.week() + 2
    for event in 0..events_in(week).size {
      var later = copy today
      later.obey(:enter([choice(number_of(week), event)]))
      play_weeks(edit later, 3)
      result = later.result_in(week) else continue
      was_direct = started_direct(later, result)
      page = reply_to(today, ["worth {code_of(week, event)}{if was_direct { "!" } else { "" }}"])
      if not was_direct and page.contains("from the main draw") { continue }

      prize = (later.report?.statement.lines else [])
        .filter(line => line.item == :prize)
        .sum(line => line.amount)
      change = words.signed(later.points() - today.points())
      row = "{result.stage.short} {dollars(prize)} {result.points} {later.points()} {change}"
      expect page.lines().map(each => flat(each)).has("{row} {rank_among(today, later)}")
      seen.add((was_direct, result.stage))
    }

    today.obey(:play_week)
  }

  expect seen.has((false, :qualifying_2))
    and seen.has((false, :last_16))
    and seen.has((true, :title))
}

// Sorts the player's later line in among the others' lines of today.
fn rank_among(today: Career, later: Career) -> Int {
  var lines = copy today.tour.rankings.lines
  lines[today.rank() - 1] = later.tour.rankings.lines[later.rank() - 1]
  lines.sort_by(line => (-line.points, -Int(line.best_result), line.events_played, line.player))
  1 + (lines.find_where(line => line.player == today.id) else panic("the player is ranked"))
}

test "from any Monday of a season, the finishes that won points add up to each later total" {
  var mondays = List<Career>(), supposed = List<Result>(), pointless = 0
  for_each_week((before, after) => {
    mondays.push(before)
    if after.result_in(before.week()) is some(result) {
      start = Start {
        week: result.week,
        event: result.event,
        is_direct: started_direct(after, result),
      }

      if result.points > 0 { supposed.push(start.result_at(result.stage)) } else { pointless += 1 }
    }

    for today in mondays {
      to_come = supposed.filter(each => each.week >= today.week())
      expect standing_with(today, to_come, after.week()).points == after.points()
    }
  })

  expect supposed.size == 18 and pointless > 0
}
