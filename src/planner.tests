import ./coaching { Coach }
import ./entries { Wish }
import ./helpers {
  choice, enter_even_if_injured, flat, for_each_week, league_career, new_career, overworked_career,
  play_weeks, printed_money, reply_to, started_direct,
}
import ./orders { Activity, Choice }
import ./tiers { first_round }
import ./travel { Location, Style }

test "the calendar skips to the weeks that can be entered, and marks the chosen events" {
  var career = new_career
  career.obey(:enter([choice(5, 0)]))
  page = calendar_page(career, [])
  expect page.starts_with("\nIn week 3") and page.count("\nIn week") == 4
  expect page.contains("5a*  Melbourne, AUS") and page.count("*") == 1
  expect calendar_page(career, [1]).starts_with("\nNo tournaments in week 1, entries closed.\n")
}

test "the plan's cash is what a player ends with, apart from what winning adds" {
  var career = new_career
  career.obey(:enter([choice(3, 4), choice(5, 0)]))
  career.obey(:schedule([4], :rest(:away)))
  play_weeks(edit career, 1)
  page = plan_page(career)
  play_weeks(edit career, 8)

  [canberra, melbourne] = career.results().last_items(2) else panic("both were played")
  winnings = events_in(2)[4].tier.prize(canberra.stage)
    - 700
    + events_in(4)[0].tier.prize(melbourne.stage)
    - 5500
  expect page.lines()[8].ends_with(" {dollars(career.account.balance - winnings)}")
}

// Returns the two numbers under Cut, for each of a week's events.
fn printed_cuts(career: Career, week: Week) -> List<Text> {
  calendar_page(career, [number_of(week)])
    .lines()
    .filter(row => row.starts_with("{number_of(week)}"))
    .map(row => {
      (left, right) = row.cut_text(" / ")
      "{left.words().last() else ""} / {(right else "").words().first() else ""}"
    })
}

// Reads the same two numbers from the week's entry lists.
fn listed_cuts(career: Career, week: Week) -> List<Text> {
  lists = career.tour.entries_for(week) else panic("this week's entries have closed")
  List.filled_by(events_in(week).size, event => {
    (direct, all) = match events_in(week)[event].tier {
      :major => (112, 240)
      :masters => (56, 88)
      else => (28, 44)
    }

    ranks = lists.list(event).map(entrant => "{entrant.rank}")
    "{ranks.get(direct - 1) else "any"} / {ranks.get(all - 1) else "any"}"
  })
}

test "the calendar shows last year's cuts until a week's entries close, and then its own" {
  var known = List.filled_by(52, week => printed_cuts(new_career, week)), changes = 0
  for_each_week((before, career) => {
    closed = before.week() + 2
    expect before.is_open(closed) and not career.is_open(closed)
    if known[closed % 52] != listed_cuts(career, closed) { changes += 1 }
    known[closed % 52] = listed_cuts(career, closed)
    for ahead in [0, 1, 2, 3, 26, 51] {
      week = career.week() + ahead
      expect printed_cuts(career, week) == known[week % 52]
    }
  })

  expect changes == 47
}

test "a calendar's row has the fare from where the plans leave the player, and what's defended" {
  var career = new_career
  career.obey(:enter([choice(6, 2)]))
  rows = calendar_page(career, [7]).lines().map(row => flat(row))
  expect rows[1] == "In week 7, defending 13 from Cordoba:"
  expect rows[3].starts_with("7a Marseille, FRA Tour 250 hard") and rows[3].ends_with(" out $104")

  play_weeks(edit career, 7)
  expect calendar_page(career, [4]).starts_with("\nIn week 4 of next season:")
}

test "the plan runs to the last planned week, with each week's stake and worst case" {
  var career = new_career
  career.obey(:enter([choice(3, 4), choice(4, 3), choice(5, 0)]))
  career.obey(:schedule([9], :league))
  career.obey(:schedule([10], :train(:clay, :home)))
  play_weeks(edit career, 1)
  expect plan_page(career).lines()[1..10].map(row => flat(row)) == [
    "2 rest at home (no plans) -$350 $2,300",
    "3 Canberra, main draw 13 -$1,138 $1,162",
    "4 entering Bendigo (4d) -$154 $1,008",
    "5 entering Melbourne (5a) $4,646 $5,654",
    "6 rest at home (no plans) -$1,438 $4,216",
    "7 rest at home (no plans) 13 -$350 $3,866",
    "8 rest at home (no plans) -$350 $3,516",
    "9 play club league for a fee 25 $490 $4,006",
    "10 train on clay at home -$350 $3,656",
  ]
}

test "the plan calls a place qualifying or main draw, as the draw then does" {
  var draws = Set<Text>()
  for_each_week((before, after) => {
    result = after.result_in(before.week()) else return
    draw = if started_direct(after, result) { "main draw" } else { "qualifying" }
    expect short_plan(before, before.week()).ends_with(", {draw}")
    expect words.plan_text(before, before.week()).contains("), {draw}")
    draws.add(draw)
  })

  expect draws.size == 2
}

test "once entries close, the calendar marks only the event that accepted the player" {
  var career = new_career
  career.obey(:enter([choice(3, 0), choice(3, 4)]))
  play_weeks(edit career, 1)
  page = calendar_page(career, [3])
  expect page.contains("3e*") and page.count("*") == 1
  expect calendar_page(career, []).starts_with("\nIn week 4:")
}

test "with nothing planned, the plan still covers eight weeks" {
  expect plan_page(new_career).count("(no plans)") == 8
}

test "a season in the league ends with the cash that the plan said" {
  var career = league_career()
  last_row = flat(plan_page(career).lines()[52])
  play_weeks(edit career, 52)
  expect career.account.balance == 15_514
  expect last_row == "52 play club league for a fee -$50 $15,514"
}

type Routine = List<Activity> where 1 <= it.size <= 6

test "a year with no tournaments leaves exactly the plan's cash, in every week" (
  start: WeekNumber,
  routine: Routine,
  coach: Coach,
  style: Style,
) {
  set_time_limit(120s)
  var career = overworked_career()
  play_weeks(edit career, start - 1)
  career.obey(:travel(style))
  if coach.signing_fee() <= career.account.balance { career.obey(:hire(coach)) }
  for week in career.week()..career.week() + 52 {
    if career.accepted_in(week) is not none { career.obey(:withdraw(number_of(week))) }
    career.obey(:schedule([number_of(week)], routine[week % routine.size]))
  }

  page = plan_page(career)
  for row in page.lines()[1..=52] {
    if career.ending() is not none { break }
    career.obey(:play_week)
    expect printed_money(row)[1] == career.account.balance
  }
}

test "an entry for the main draw only is planned with the main draw's prize" {
  var career = new_career
  career.obey(:enter([Choice { week: 3, wish: Wish { event: 4, direct_only: true } }]))

  // That's $700, less $1,088 for the fare, $400 for the hotel and $350 for the rent.
  expect flat(plan_page(career).lines()[3]) == "3 entering Canberra (3e!) 13 -$1,138 $1,162"
}

// Enters one event at its deadline and plays it. Returns false if the plan's suppositions didn't
// hold, because last year's cut was a bad guide, or if the player was turned down.
fn check_planned_entry(before: Career, wish: Wish) -> Bool {
  var career = copy before
  week = career.week() + 2
  career.obey(:enter([Choice { week: number_of(week), wish }]))
  planned = printed_money(plan_page(career).lines()[3])[0]
  cut = latest_cut(career, week, wish.event)
  looked_direct = career.rank() <= (cut.direct else 500)
  if not looked_direct and (wish.direct_only or career.rank() > (cut.qualifying else 500)) {
    expect planned == -350
    return false
  }

  play_weeks(edit career, 3)

  result = career.result_in(week) else return false
  was_direct = started_direct(career, result)
  if not wish.direct_only and was_direct != looked_direct { return false }

  tier = events_in(week)[wish.event].tier
  bills = (career.report?.statement.lines else []).filter(line => line.item != :prize)
  first_prize = tier.prize(if was_direct { first_round(tier) } else { :qualifying_1 })
  expect planned == bills.sum(line => line.amount) + first_prize
  true
}

test "any entry that goes as planned nets what the plan said, apart from what winning adds" {
  set_time_limit(120s)
  direct_only = each(false, true)
  var career = league_career(), checked = 0
  for _ in 0..47 {
    for event in 0..events_in(career.week() + 2).size {
      if check_planned_entry(career, Wish { event, direct_only }) { checked += 1 }
    }

    career.obey(:play_week)
  }

  expect checked > 100
}

test "the calendar doesn't call a player out of an event that has accepted them" {
  var career = new_career
  career.obey(:enter([choice(13, 1)]))
  play_weeks(edit career, 12)
  expect short_plan(career, career.week()) == "Morelos, qualifying"
  expect flat(calendar_page(career, [13]).lines()[4])
    == "13b* Morelos, MEX Challenger 125 hard 160 / 250 qualify $614"
}

// Returns the word under You, for each of a week's events.
fn printed_prospects(career: Career, week: Week) -> List<Text> {
  calendar_page(career, [number_of(week)])
    .lines()
    .filter(row => row.starts_with("{number_of(week)}"))
    .map(row => "{row.words().list().last_items(2)[0]}")
}

// Returns the calendar's word for the place that the player holds.
fn place_held(career: Career, week: Week) -> Text {
  event = career.accepted_in(week) else return "out"
  if career.places_off_main_draw(week, event) == 0 { "direct" } else { "qualify" }
}

test "for a closed week, the calendar has the place that's held, or that entering would have won" {
  set_time_limit(120s)
  for_each_week((deadline, after) => {
    week = deadline.week() + 2
    var won = List<Text>()
    for event in 0..events_in(week).size {
      var career = copy deadline
      enter_even_if_injured(edit career, week, [Wish { event }])
      career.obey(:play_week)
      won.push(place_held(career, week))

      // In the week that follows, a rival's withdrawal may move the player up.
      career.obey(:play_week)
      if career.accepted_in(week) == event {
        expect printed_prospects(career, week)[event] == place_held(career, week)
      } else {
        expect printed_prospects(career, week)[event] == won[event]
      }
    }

    expect printed_prospects(after, week) == won
  })
}

// Returns a week's row in the plan of a new career, after this command.
fn planned_row(command: Str, number: WeekNumber) -> Text {
  flat(reply_to(new_career, [command, "plan"]).lines()[number])
}

test planned_row {
  "enter 5a!", 5    => "5 rest at home (5a! unlikely) -$350 $1,250"
  "enter 5a!", 6    => "6 rest at home (no plans) -$350 $900"
  "enter 5a! 5c", 5 => "5 entering Cherbourg (5a! 5c) -$166 $1,434"
  "enter 5a! 5c", 6 => "6 rest at home (no plans) -$466 $968"
  "enter 5a! 5a", 5 => "5 entering Melbourne (5a! 5a) $3,662 $5,262"
  "enter 11a", 11   => "11 rest at home (11a unlikely) -$350 -$850"
  "enter 6a 6b!", 6 => "6 rest at home (6a 6b! unlikely) -$350 $900"
}

test "the calendar's fares are from home after a week whose choices are all unlikely" {
  expect reply_to(new_career, ["enter 5a!", "calendar 6"]) == calendar_page(new_career, [6])
}

test "the plan says what its money supposes" {
  expect plan_page(new_career)
    .ends_with("\nThe money supposes that last year's cuts hold, and you lose each first match.\n")
}

// Every week of the season has at least five events.
type Wishes = List<Wish> where 1 <= it.size <= 5 and it.all(wish => wish.event < 5)
type Ahead = Int where 2 <= it <= 6

test "whatever is entered, the plan has the first choice that the calendar allows, or home" (
  drawn: Wishes,
  ahead: Ahead,
) {
  set_time_limit(120s)
  wishes = Set.of(drawn).keys()
  for_each_week((today, _) => {
    week = today.week() + ahead
    if events_in(week).is_empty() { return }

    var career = copy today
    enter_even_if_injured(edit career, week, wishes)
    you = printed_prospects(career, week)
    allowed = wishes.first_where(wish => {
      you[wish.event] == "direct" or (you[wish.event] == "qualify" and not wish.direct_only)
    })

    codes = wishes.map(wish => code_of(week, wish.event) + if wish.direct_only { "!" } else { "" })
    var text = "rest at home ({codes.join(" ")} unlikely)", prize = 0
    var place = Location { country: :britain, town: none }
    if career.is_injured_in(week) {
      text = "rest at home (injured)"
    } else if allowed is some(wish) {
      event = events_in(week)[wish.event]
      text = "entering {event.town} ({codes.join(" ")})"
      stage = if you[wish.event] == "direct" { first_round(event.tier) } else { :qualifying_1 }
      prize = event.tier.prize(stage)
      place = travel.venue(event)
    }

    page = plan_page(career)
    row = page.lines()[ahead + 1]
    trip = career.trip(location_before(career, week), place)
    expect row.contains("  {text}  ")
    expect printed_money(row)[0] == prize - trip.fare - trip.hotel - 350
    expect location_before(career, week + 1) == place
  })
}
