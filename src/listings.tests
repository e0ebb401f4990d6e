import ./helpers { choice, new_career, play_weeks }

test "the rankings show 15 players, even at either end" {
  page = rankings_page(new_career, none)
  row = page.lines()[8]
  expect row.starts_with(" 200") and row.ends_with("<- you")
  expect rankings_page(new_career, 1).lines()[15].starts_with("  15")
  expect rankings_page(new_career, 500).lines()[1].starts_with(" 486")
  expect rankings_page(new_career, 501) == "Only 500 players are ranked.\n"
}

test "an entry list is hidden for exactly as long as the entry can be changed" {
  var career = new_career
  for _ in 0..4 {
    is_hidden = entry_list_page(career, choice(4, 3)).starts_with("Nobody knows")
    expect is_hidden
      == ({
        career.obey(:enter([choice(4, 3)]))
        true
      } catch _ {
        false
      })

    play_weeks(edit career, 1)
  }
}

test "an entry list, and then the results, show the whole draw" {
  var career = new_career
  career.obey(:enter([choice(3, 4)]))
  play_weeks(edit career, 2)
  list = entry_list_page(career, choice(3, 4))
  expect list.lines()[30].starts_with("Qualifying") and list.count("<- you") == 1
  expect results_page(career, none) == "There were no tournaments last week.\n"

  play_weeks(edit career, 1)
  expect results_page(career, choice(3, 4)).count(" d. ") == list.lines().size - 2 - 1
  expect results_page(career, none).count("   F ") == 7
  expect results_page(career, each(choice(4, 0), choice(3, 7))).starts_with("That isn't one")
}
