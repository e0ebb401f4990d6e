import ./body { Body }
import ./calendar { Surface }
import ./defense
import ./planner
import ./words
import ./helpers { accepted_in_canberra, choice, league_career, new_career, play_weeks }
import ./tiers { Tier }

// Other tests use these two as well. They're here because only this module may write the fields.
pub fn set_cash(edit career: Career, cash: Int) {
  career.account.post(Line { item: :prize, amount: cash - career.account.balance })
}

pub fn set_condition(edit career: Career, condition: Condition) {
  career.tour.players[career.id].body.condition = condition
}

fn Career.last_lines(self) -> List<Line> { @report?.statement.lines else [] }

test "a career starts at 200th, nearly broke, with a year of points to defend" {
  expect new_career.rank() == 200 and new_career.account.balance == 3000
  expect new_career.results().count(result => result.week >= first_week - 52) >= 15
}

test "a week with no plan is spent at home" {
  var career = new_career
  play_weeks(edit career, 3)
  expect career.last_lines() == [Line { item: :living, amount: -350 }]
  expect career.account.balance == 3000 - 3 * 350 and career.result_in(first_week + 2) is none
}

test "a tournament pays its prize, and costs a fare and a hotel" {
  var career = accepted_in_canberra()
  play_weeks(edit career, 2)
  result = career.result_in(first_week + 2) else panic("the player took part")
  expect result.event == 4 and career.location.town == "Canberra"
  expect career.last_lines().map(line => line.item) == [:prize, :fares, :hotel, :living]
  expect career.last_lines()[0].amount == events_in(result.week)[4].tier.prize(result.stage)
}

test "resting away saves the fare home, but not the hotel" {
  var career = accepted_in_canberra()
  career.obey(:schedule([4], :rest(:away)))
  career.obey(:travel(:standard))
  play_weeks(edit career, 3)
  expect career.last_lines()
    == [Line { item: :hotel, amount: -850 }, Line { item: :living, amount: -350 }]
}

test "an entry is refused after its deadline, along with the rest of its order" {
  var career = accepted_in_canberra()
  expect career.obey(:enter([choice(9, 0), choice(3, 0)])) fails :entries_closed(3)
  expect career.obey(:enter([choice(9, 0), choice(9, 20)])) fails :no_such_event(_)
  expect career.obey(:enter([choice(9, 0), choice(9, 0)])) fails :listed_twice(_)
  expect career.wishes_for(first_week + 8) == [] and career.accepted_in(first_week + 2) == 4
}

test "an entry is refused for its first repeated choice, wherever that comes, and for no other" {
  main_draw = Choice { week: 5, wish: Wish { event: 0, direct_only: true } }
  pool = [choice(5, 0), main_draw, choice(5, 3), choice(6, 3)]
  choices = List.filled_by(each(2..=4), _ => pool[each(0..4)])
  var career = new_career
  for at, listed in choices {
    if choices[..at].has(listed) {
      expect career.obey(:enter(choices)) fails Refusal.listed_twice(listed)
      return
    }
  }

  expect career.obey(:enter(choices)) succeeds
}

test "withdrawing is free before the deadline, and fined after it" {
  var career = accepted_in_canberra()
  cash = career.account.balance
  career.obey(:enter([choice(4, 1)]))
  career.obey(:withdraw(4))
  expect career.account.balance == cash
  expect career.obey(:schedule([3], :rest(:home))) fails :already_accepted(3)
  career.obey(:withdraw(3))
  expect career.obey(:withdraw(3)) fails :not_entered(3)
  expect career.account.balance == cash - 500
  play_weeks(edit career, 2)
  expect career.result_in(first_week + 2) is none and career.result_in(first_week + 3) is none
}

test "a coach takes a signing fee, a wage and a seat on the plane" {
  var career = accepted_in_canberra()
  fare_alone = career.itinerary(first_week + 2, :tournament(4), career.location).trip.fare
  expect career.obey(:hire(:touring)) fails :cannot_afford(:touring)
  career.account.post(Line { item: :prize, amount: 1000 })
  career.obey(:hire(:touring))
  career.obey(:hire(:touring))
  expect career.account.balance == 2650 + 1000 - 3200
  play_weeks(edit career, 2)
  expect career.last_lines().has(Line { item: :fares, amount: -2 * fare_alone })
  expect career.last_lines().has(Line { item: :coach, amount: -800 })
}

test "training adds skill and the league pays, but neither happens while injured" {
  var career = new_career
  skill = career.player().skill(:clay)
  career.obey(:schedule([1, 3], :train(:clay, :home)))
  career.obey(:schedule([2, 4], :league))
  play_weeks(edit career, 2)
  trained = career.player().skill(:clay)
  expect trained > skill
  expect career.last_lines()[0] == Line { item: :league, amount: 300 + 3 * career.points() }

  set_condition(edit career, :injured(:knee, 2))
  play_weeks(edit career, 2)
  expect career.player().skill(:clay) <= trained
  expect career.last_lines() == [Line { item: :living, amount: -350 }]
}

test "the player retires when the season in which they're 33 ends" {
  var career = league_career()
  name = career.player().name
  career.tour.players[career.id].age = 33
  play_weeks(edit career, 52)
  expect career.ending() == :retired and career.player().name == name
  expect career.obey(:play_week) fails :career_over
}

test "the main tour's lists are full, so a ranking of 200 doesn't walk into a Masters" {
  for week in 0..52 {
    for index, event in events_in(week) {
      cut = new_career.tour.latest_cut(week, index) else panic("every event has been played")
      if Int(event.tier) <= Int(Tier.tour_250) { expect cut.direct is not none }
      if event.tier == :masters { expect cut.qualifying is some(last) and last < 200 }
    }
  }
}

// Makes the player unbeatable and keeps them fresh, and plays the biggest event that will have
// them in each of weeks 3 to 49.
fn dominate(edit career: Career, weeks: Int) {
  career.tour.players[career.id].talent = 9000
  for _ in 0..weeks {
    closing = career.week() + 2
    career.obey(
      :enter(List.filled_by(events_in(closing).size, at => choice(number_of(closing), at)))
    )
    career.tour.players[career.id].body = Body {}
    career.obey(:play_week)
  }
}

test "the league pays $300 and $3 a point, up to $1,500" {
  var career = new_career
  expect career.points() == 206 and career.league_fee(career.week()) == 918
  dominate(edit career, 5)
  career.obey(:schedule([8], :league))
  expect career.points() > 2000 and career.league_fee(career.week()) == 1500
  expect career.itinerary(
    first_week + 7,
    career.engagement(first_week + 7),
    career.location,
  ).lines[0] == Line { item: :league, amount: 1500 }
}

test "a qualifier who wins a major has its points, its bonus and its prize" {
  var career = new_career
  dominate(edit career, 5)
  expect career.result_in(first_week + 4)
    == Result { week: first_week + 4, event: 0, stage: :title, points: 2030 }
  expect career.last_lines()[0] == Line { item: :prize, amount: 1_200_000 }
  expect career.best_rank == career.rank() and career.rank() < 30
}

test "results that no longer count can expire without costing anything" {
  var career = new_career
  dominate(edit career, 28)
  expect defense.warning(career).ends_with("(New York). Other results will take their place.")
}

test "a signing fee has to be in hand, to the dollar, but a coach can be let go in debt" {
  var career = new_career
  career.account.post(Line { item: :fine, amount: -2001 })
  expect career.obey(:hire(:club)) fails :cannot_afford(:club)
  career.account.post(Line { item: :prize, amount: 1 })
  career.obey(:hire(:club))
  play_weeks(edit career, 1)
  career.obey(:hire(:nobody))
  expect career.account.balance == -600 and career.coach == :nobody
}

test "a traveling coach's guidance comes and goes with them" {
  var career = new_career
  skill = career.player().skill(:hard)
  career.account.post(Line { item: :prize, amount: 1000 })
  career.obey(:hire(:touring))
  expect career.player().skill(:hard) == skill + 20
  career.obey(:hire(:nobody))
  expect career.player().skill(:hard) == skill
}

test "a new order replaces the plan for its weeks, and no others" {
  var career = new_career
  career.obey(:enter([choice(5, 0), choice(6, 1), choice(5, 2), choice(7, 0)]))
  expect career.wishes_for(first_week + 4) == [Wish { event: 0 }, Wish { event: 2 }]
  career.obey(:enter([choice(5, 3)]))
  career.obey(:schedule([6, 8], :league))
  career.obey(:enter([choice(8, 1)]))
  expect [4, 5, 6, 7].map(week => career.wishes_for(first_week + week).map(wish => wish.event))
    == [[3], [], [0], [1]]
}

test "a player who is turned down goes home, pays the fare, and has nothing to withdraw from" {
  var career = accepted_in_canberra()
  career.obey(:enter([choice(4, 0)]))
  play_weeks(edit career, 2)
  expect career.obey(:withdraw(4)) fails :not_entered(4)
  play_weeks(edit career, 1)
  expect career.report?.engagement == :off(:rest(:home)) and career.location.town is none
  expect career.last_lines()
    == [Line { item: :fares, amount: -1088 }, Line { item: :living, amount: -350 }]
}

// Returns the career after one more week, which begins in Canberra with a fatigue of 50.
fn week_after_canberra(activity: Activity, condition: Condition) -> Career {
  var career = accepted_in_canberra()
  career.obey(:hire(:club))
  career.obey(:schedule([4], activity))
  play_weeks(edit career, 2)
  career.tour.players[career.id].body = Body { fatigue: 50, condition }
  career.tour.players[career.id].practice = [0, 0, 0]
  play_weeks(edit career, 1)
  career
}

fn fatigue_and_practice(activity: Activity, condition: Condition) -> (Int, Int) {
  career = week_after_canberra(activity, condition)
  (career.player().body.fatigue, career.player().practice[Int(Surface.clay)] / 100)
}

// The flight home adds 24 to fatigue, and the hotel 5. The club coach only helps at home.
test fatigue_and_practice {
  :rest(:home), :fit                       => (39, 0)
  :rest(:away), :fit                       => (33, 0)
  :train(:clay, :home), :fit               => (64, 15)
  :train(:clay, :away), :fit               => (45, 6)
  :league, :fit                            => (66, 0)
  :league, :injured(:knee, 1)              => (39, 0)
  :train(:clay, :away), :injured(:knee, 1) => (33, 0)
}

test "a plan is used once, and isn't there again next season" {
  var career = new_career
  career.obey(:schedule([1], :league))
  play_weeks(edit career, 1)
  expect career.plans.is_empty()
}

test "the last player into the main draw is told so, and the first into qualifying is one short" {
  var career = accepted_in_canberra()
  week = first_week + 2
  listed = career.tour.entries_for(week)?.players_in(4) else []
  (at, told, planned) = each(
    (27, "main draw", "main draw"),
    (28, "qualifying, missing the main draw by 1", "qualifying"),
  )

  career.id = listed[at]
  expect words.plan_text(career, week) == "Canberra (Challenger 75, hard), {told}"
  expect planner.plan_page(career).contains("Canberra, {planned}")
}

test "a withdrawal cancels the entry, before the deadline or after it" {
  var career = accepted_in_canberra()
  career.obey(:enter([choice(4, 3)]))
  career.obey(:withdraw(3))
  career.obey(:withdraw(4))
  expect career.plans.is_empty()
  play_weeks(edit career, 1)
  expect career.accepted_in(first_week + 2) is none and career.accepted_in(first_week + 3) is none
}
