import ./helpers { choice, new_career, play_weeks }

test prospect {
  Cut { direct: 200, qualifying: 250 }, 200   => :direct
  Cut { direct: 200, qualifying: 250 }, 250   => :qualify
  Cut { direct: 200, qualifying: 250 }, 251   => :out
  Cut { direct: 200, qualifying: none }, 500  => :qualify
  Cut { direct: none, qualifying: none }, 500 => :direct
}

test "the calendar skips to the weeks that can be entered, and marks the chosen events" {
  var career = new_career
  career.obey(:enter([choice(5, 0)]))
  page = calendar_page(career, [])
  expect page.starts_with("\nIn week 3") and page.count("\nIn week") == 4
  expect page.contains("5a*  Melbourne, AUS") and page.count("*") == 1
  expect calendar_page(career, [1]).starts_with("\nNo tournaments in week 1, entries closed.\n")
}

test "the plan's cash is what a player ends with, apart from what winning adds" {
  var career = new_career
  career.obey(:enter([choice(3, 4), choice(5, 0)]))
  career.obey(:schedule([4], :rest(:away)))
  play_weeks(edit career, 1)
  page = plan_page(career)
  play_weeks(edit career, 8)

  [canberra, melbourne] = career.results().last_items(2) else panic("both were played")
  winnings = events_in(2)[4].tier.prize(canberra.stage)
    - 700
    + events_in(4)[0].tier.prize(melbourne.stage)
    - 5500
  expect page.lines()[8].ends_with(" {dollars(career.account.balance - winnings)}")
}
