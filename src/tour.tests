// Adds up a player's points in the plainest way, from a record that the test keeps for itself.
fn plain_points(earned: [(Week, Int)], monday: Week) -> Int {
  recent = earned.filter(((week, _)) => week >= monday - 52).map(((_, points)) => points)
  recent.sorted().last_items(18).sum()
}

test "the rules hold in every week of a season and a half" {
  set_time_limit(120s)
  var tour = Tour.new(7, 500), earned = List.filled(500, List<(Week, Int)>())
  var order_on = List<List<PlayerId>>()
  for week in 0..78 {
    order_on.push(tour.rankings.lines.map(line => line.player))
    hurt = tour.players.map(player => player.body.is_injured())
    ages = tour.players.map(player => player.age)
    tour.play_week(none)
    played = tour.last_week else panic("a week was played")
    if week >= 2 { expect played.entries.players == order_on[week - 2] }

    var seen = Set<PlayerId>()
    for event, tournament in played.tournaments {
      tier = events_in(week)[event].tier
      listed = played.entries.list(event).map(entrant => entrant.player)
      below_cut = listed[min(tier.direct_places(), listed.size)..]
      finishes = tournament.finishes()
      expect finishes.count(finish => finish.stage == :title) == 1
      for finish in finishes {
        expect not seen.has(finish.player) and not hurt[finish.player]
        seen.add(finish.player)
        has_qualified = below_cut.has(finish.player) and not finish.stage.is_qualifying()
        earned[finish.player].push((week, tier.points(finish.stage, has_qualified)))
      }
    }

    for id, age in ages {
      if week == 51 and age == 33 {
        expect tour.players[id].age == 18
        earned[id].clear()
      }
    }

    expect tour.rankings.lines.all(
      line => line.points == plain_points(earned[line.player], week + 1)
    )
  }
}

test "a managed player enters only what they're told to" {
  var tour = Tour.new(1, 60)
  for week in 0..6 {
    wishes: List<Wish> = if week == 1 { [Wish { event: 3 }] } else { [] }
    tour.play_week(Instructions { player: 9, wishes, effort: :working })
  }

  expect tour.rankings.records[9].map(result => (result.week, result.event)) == [(3, 3)]
}

test "there's no list to see until the deadline has passed" {
  var tour = Tour.new(1, 60)
  expect tour.entries_for(2) is none
  tour.play_week(none)
  expect tour.entries_for(2) is not none and tour.entries_for(3) is none
}
