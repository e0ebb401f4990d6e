import random
import ./body { Body }
import ./calendar { events_in }

const italian = Player { name: "Elia Ferri", home: :italy, age: 25, talent: 1600, knack: [0, 0, 0] }

// Returns the first choices that a player makes in 200 tries at the same week.
fn first_choices(player: Player, rank: Int, week: Int) -> List<Event> {
  var rng = random.new(1), chosen = List<Event>()
  for _ in 0..200 {
    if choose(edit rng, player, rank, events_in(week)).first() is some(wish) {
      chosen.push(events_in(week)[wish.event])
    }
  }

  chosen
}

test "everyone with a hope enters a major, unless they're injured" {
  expect first_choices(italian, each(1, 200), 4).count(event => event.tier == :major) == 200
  expect first_choices(Player { ..italian, body: Body { condition: :injured(:knee, 4) } }, 1, 4)
    == []
}

test "the best stay out of Challengers, and the rest mostly play near home" {
  expect first_choices(italian, 5, 47) == []
  chosen = first_choices(italian, 200, 47)
  expect 120 <= chosen.size <= 180
    and chosen.count(event => event.country == :italy) > chosen.size / 2
}
