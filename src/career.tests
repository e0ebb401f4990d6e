import ./helpers { choice, new_career, play_weeks }
import ./tiers { Tier }

// Week 3's fifth event is the Challenger in Canberra, and it's now the Monday of week 2.
fn accepted_in_canberra() -> Career {
  var career = new_career
  career.obey(:enter([choice(3, 4)]))
  play_weeks(edit career, 1)
  expect events_in(first_week + 2)[4].town == "Canberra" and career.accepted_in(first_week + 2) == 4
  career
}

fn Career.last_lines(self) -> List<Line> { @report?.statement.lines else [] }

test "a career starts at 200th, nearly broke, with a year of points to defend" {
  expect new_career.rank() == 200 and new_career.account.balance == 3000
  expect new_career.results().count(result => result.week >= first_week - 52) >= 15
}

test "a week with no plan is spent at home" {
  var career = new_career
  play_weeks(edit career, 3)
  expect career.last_lines() == [Line { item: :living, amount: -350 }]
  expect career.account.balance == 3000 - 3 * 350 and career.result_in(first_week + 2) is none
}

test "a tournament pays its prize, and costs a fare and a hotel" {
  var career = accepted_in_canberra()
  play_weeks(edit career, 2)
  result = career.result_in(first_week + 2) else panic("the player took part")
  expect result.event == 4 and career.location.town == "Canberra"
  expect career.last_lines().map(line => line.item) == [:prize, :fares, :hotel, :living]
  expect career.last_lines()[0].amount == events_in(result.week)[4].tier.prize(result.stage)
}

test "resting away saves the fare home, but not the hotel" {
  var career = accepted_in_canberra()
  career.obey(:schedule([4], :rest(:away)))
  career.obey(:travel(:standard))
  play_weeks(edit career, 3)
  expect career.last_lines()
    == [Line { item: :hotel, amount: -850 }, Line { item: :living, amount: -350 }]
}

test "an entry is refused after its deadline, along with the rest of its order" {
  var career = accepted_in_canberra()
  expect career.obey(:enter([choice(9, 0), choice(3, 0)])) fails :entries_closed(3)
  expect career.obey(:enter([choice(9, 0), choice(9, 20)])) fails :no_such_event(_)
  expect career.obey(:enter([choice(9, 0), choice(9, 0)])) fails :listed_twice(_)
  expect career.wishes_for(first_week + 8) == [] and career.accepted_in(first_week + 2) == 4
}

test "withdrawing is free before the deadline, and fined after it" {
  var career = accepted_in_canberra()
  cash = career.account.balance
  career.obey(:enter([choice(4, 1)]))
  career.obey(:withdraw(4))
  expect career.account.balance == cash
  expect career.obey(:schedule([3], :rest(:home))) fails :already_accepted(3)
  career.obey(:withdraw(3))
  expect career.obey(:withdraw(3)) fails :not_entered(3)
  expect career.account.balance == cash - 500
  play_weeks(edit career, 2)
  expect career.result_in(first_week + 2) is none and career.result_in(first_week + 3) is none
}

test "an ache excuses a late withdrawal" {
  var career = accepted_in_canberra()
  career.tour.players[career.id].body.condition = :aching(:knee, 2)
  career.obey(:withdraw(3))
  expect career.account.lines == []
}

test "an injury takes the player off the list, at no cost" {
  var career = accepted_in_canberra()
  career.tour.players[career.id].body.condition = :injured(:knee, 2)
  play_weeks(edit career, 1)
  expect career.report?.forced_out_of == 4
  play_weeks(edit career, 1)
  expect career.last_lines() == [Line { item: :living, amount: -350 }]
}

test "a coach takes a signing fee, a wage and a seat on the plane" {
  var career = accepted_in_canberra()
  fare_alone = career.itinerary(first_week + 2, career.location).trip.fare
  expect career.obey(:hire(:touring)) fails :cannot_afford(:touring)
  career.account.post(Line { item: :prize, amount: 1000 })
  career.obey(:hire(:touring))
  career.obey(:hire(:touring))
  expect career.account.balance == 2650 + 1000 - 3200
  play_weeks(edit career, 2)
  expect career.last_lines().has(Line { item: :fares, amount: -2 * fare_alone })
  expect career.last_lines().has(Line { item: :coach, amount: -800 })
}

test "training adds skill and the league pays, but neither happens while injured" {
  var career = new_career
  skill = career.player().skill(:clay)
  career.obey(:schedule([1, 3], :train(:clay, :home)))
  career.obey(:schedule([2, 4], :league))
  play_weeks(edit career, 2)
  trained = career.player().skill(:clay)
  expect trained > skill
  expect career.last_lines()[0] == Line { item: :league, amount: 300 + 3 * career.points() }

  career.tour.players[career.id].body.condition = :injured(:knee, 2)
  play_weeks(edit career, 2)
  expect career.player().skill(:clay) <= trained
  expect career.last_lines() == [Line { item: :living, amount: -350 }]
}

test "the player retires when the season in which they're 33 ends" {
  var career = new_career
  name = career.player().name
  career.tour.players[career.id].age = 33
  career.obey(:schedule(List.filled_by(52, at => at + 1), :league))
  play_weeks(edit career, 52)
  expect career.ending() == :retired and career.player().name == name
  expect career.obey(:play_week) fails :career_over
}

test "the main tour's lists are full, so a ranking of 200 doesn't walk into a Masters" {
  for week in 0..52 {
    for index, event in events_in(week) {
      cut = new_career.tour.latest_cut(week, index) else panic("every event has been played")
      if Int(event.tier) <= Int(Tier.tour_250) { expect cut.direct is not none }
      if event.tier == :masters { expect cut.qualifying is some(last) and last < 200 }
    }
  }
}
