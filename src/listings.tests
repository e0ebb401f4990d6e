import ./helpers { choice, flat, new_career, play_weeks }

test "the rankings show 15 players, even at either end" {
  page = rankings_page(new_career, none)
  row = page.lines()[8]
  expect row.starts_with(" 200") and row.ends_with("<- you")
  expect rankings_page(new_career, 1).lines()[15].starts_with("  15")
  expect rankings_page(new_career, 500).lines()[1].starts_with(" 486")
  expect rankings_page(new_career, 501) == "Only 500 players are ranked.\n"
}

test "an entry list is hidden for exactly as long as the entry can be changed" {
  var career = new_career
  for _ in 0..4 {
    is_hidden = entry_list_page(career, choice(4, 3)).starts_with("Nobody knows")
    expect is_hidden
      == ({
        career.obey(:enter([choice(4, 3)]))
        true
      } catch _ {
        false
      })

    play_weeks(edit career, 1)
  }
}

test "an entry list, and then the results, show the whole draw" {
  var career = new_career
  career.obey(:enter([choice(3, 4)]))
  play_weeks(edit career, 2)
  list = entry_list_page(career, choice(3, 4))
  expect list.lines()[30].starts_with("Qualifying") and list.count("<- you") == 1
  expect results_page(career, none) == "There were no tournaments last week.\n"

  play_weeks(edit career, 1)
  expect results_page(career, choice(3, 4)).count(" d. ") == list.lines().size - 2 - 1
  expect results_page(career, none).count("   F ") == 7
  expect results_page(career, each(choice(4, 0), choice(3, 7))).starts_with("That isn't one")
}

test "each row of the rankings has that player's points, best result and events" {
  around = each(1, 200, 493)
  rows = rankings_page(new_career, around).lines()
  expect flat(rows[0]) == "Rank Player Age Points Best Events"
  for at, row in rows[1..] {
    rank = max(around - 7, 1) + at
    id = new_career.tour.rankings.lines[rank - 1].player
    player = new_career.tour.players[id]
    won = new_career.tour.rankings.records[id]
      .filter(result => result.week >= new_career.week() - 52)
      .map(result => Int(result.points))
      .sorted()
    you = if rank == 200 { " <- you" } else { "" }
    expect flat(row)
      == "{rank} {player.name} {player.home.code} {player.age} {won.last_items(18).sum()} {won.last() else 0} {won.size}{you}"
  }
}

test "an entry list has the rankings of its deadline, even after they've changed" {
  var career = new_career
  play_weeks(edit career, 4)
  at_deadline = copy career.tour.rankings
  play_weeks(edit career, 2)
  expect career.tour.rankings.lines != at_deadline.lines

  entered = career.tour.entries_for(career.week())?.players_in(0) else []
  rows = entry_list_page(career, choice(7, 0)).lines()[2..]
  expect rows.size == entered.size and rows.size > 28
  for at, id in entered {
    player = career.tour.players[id]
    draw = match at {
      0 => "Main draw "
      28 => "Qualifying "
      else => ""
    }

    expect flat(rows[at]) == "{draw}{at_deadline.rank_of(id)} {player.name} {player.home.code}"
  }
}

test "the results put each winner first, with the score from their side" {
  var career = new_career
  play_weeks(edit career, 3)
  played = career.tour.last_week else panic("week 3 was played")
  rows = results_page(career, choice(3, 1)).lines()
  expect rows[0] == "3b Pune (Tour 250, hard)"
  expect rows[1..].map(row => flat(row)) == played.tournaments[1].matches.map(each => {
    (winner, loser) =
      (entrant_name(career, played, each.winner), entrant_name(career, played, each.loser))
    "{each.stage.short} {winner} d. {loser} {each.score.text()}"
  })

  expect results_page(career, none).lines()[2..4] == [rows[0], rows[rows.size - 1]]
}
