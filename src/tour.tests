// Adds up a player's points in the plainest way, from a record that the test keeps for itself.
fn plain_points(earned: [(Week, Int)], monday: Week) -> Int {
  recent = earned.filter(((week, _)) => week >= monday - 52).map(((_, points)) => points)
  recent.sorted().last_items(18).sum()
}

test "the rules hold in every week of a season and a half" {
  set_time_limit(120s)
  var tour = Tour.new(7, 500), earned = List.filled(500, List<(Week, Int)>())
  var order_on = List<List<PlayerId>>()
  for week in 0..78 {
    order_on.push(tour.rankings.lines.map(line => line.player))
    hurt = tour.players.map(player => player.body.is_injured())
    ages = tour.players.map(player => player.age)
    tour.play_week(none)
    played = tour.last_week else panic("a week was played")
    if week >= 2 { expect played.entries.players == order_on[week - 2] }

    var seen = Set<PlayerId>()
    for event, tournament in played.tournaments {
      tier = events_in(week)[event].tier
      listed = played.entries.list(event).map(entrant => entrant.player)
      below_cut = listed[min(tier.direct_places(), listed.size)..]
      finishes = tournament.finishes()
      expect finishes.count(finish => finish.stage == :title) == 1
      for finish in finishes {
        expect not seen.has(finish.player) and not hurt[finish.player]
        seen.add(finish.player)
        has_qualified = below_cut.has(finish.player) and not finish.stage.is_qualifying()
        earned[finish.player].push((week, tier.points(finish.stage, has_qualified)))
      }
    }

    for id, age in ages {
      if week == 51 and age == 33 {
        expect tour.players[id].age == 18
        earned[id].clear()
      }
    }

    expect tour.rankings.lines.all(
      line => line.points == plain_points(earned[line.player], week + 1)
    )
  }
}

test "a managed player enters only what they're told to" {
  var tour = Tour.new(1, 60)
  for week in 0..6 {
    wishes: List<Wish> = if week == 1 { [Wish { event: 3 }] } else { [] }
    tour.play_week(Instructions { player: 9, wishes, effort: :working })
  }

  expect tour.rankings.records[9].map(result => (result.week, result.event)) == [(3, 3)]
}

test "there's no list to see until the deadline has passed" {
  var tour = Tour.new(1, 60)
  expect tour.entries_for(2) is none
  tour.play_week(none)
  expect tour.entries_for(2) is not none and tour.entries_for(3) is none
}

test "only a major's main draw is the best of five sets" {
  var tour = Tour.new(1, 500), seen = Set<Tier>()
  for week in 0..11 {
    tour.play_week(none)
    for event, tournament in tour.last_week?.tournaments else [] {
      tier = events_in(week)[event].tier
      seen.add(tier)
      for each in tournament.matches {
        is_long = tier == :major and each.stage is not :qualifying_1 | :qualifying_2 | :qualifying_3
        expect each.score.sets.count(((won, lost)) => won > lost) == if is_long { 3 } else { 2 }
      }
    }
  }

  expect seen.size == Tier.all.size
}

test "a match is won on the event's own surface, by the player who is far better on it" {
  var tour = Tour.new(1, 500)
  tour.players[0].knack = [-5000, 5000, -5000]
  for week in 0..4 {
    // Week 3's fourth event is on clay, and week 4's is on hard courts.
    wishes: List<Wish> = if week < 2 { [Wish { event: 3 }] } else { [] }
    tour.play_week(Instructions { player: 0, wishes, effort: :working })
  }

  [on_clay, on_hard] = tour.rankings.records[0] else panic("both were played")
  expect on_clay.stage == :title and on_hard.points == 0
}

test "a week's games tire both players, and only the rivals pay a flat rate for travel" {
  var tour = Tour.new(1, 500)
  for week in 0..3 {
    wishes: List<Wish> = if week == 0 { [Wish { event: 0 }] } else { [] }
    tour.play_week(Instructions { player: 0, wishes, effort: :resting_at_home })
  }

  matches = (tour.last_week?.tournaments else []).flat_map(tournament => tournament.matches)
  for id, player in tour.players {
    own = matches.filter(each => each.winner == id or each.loser == id)
    travel = if id == 0 or own.is_empty() { 0 } else { 4 }
    expect player.body.fatigue == max(own.sum(each => each.score.games() / 4) + travel - 8, 0)
  }
}

test "at a season's end everyone ages, and only the rivals who turn 34 are replaced" {
  var tour = Tour.new(1, 60)
  for _ in 0..51 { tour.play_week(none) }
  tour.players[0].age = 33
  before = copy tour
  tour.play_week(Instructions { player: 0, wishes: [], effort: :working })
  expect before.players.count(player => player.age == 33) > 1
  for id, was in before.players {
    (now, record) = (tour.players[id], tour.rankings.records[id])
    if was.age == 33 and id != 0 {
      expect now.age == 18 and now.name != was.name and record == []
    } else {
      expect now.age == was.age + 1
        and now.name == was.name
        and record == before.rankings.records[id]
    }

    // A newcomer mustn't inherit a place on a list.
    expect tour.closed.all(lists => lists.event_of(id) is none)
  }
}
