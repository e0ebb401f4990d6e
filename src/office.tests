import ./helpers { choice, flat, new_career, play_weeks, section_text }

test "the status says where the player is, and how they compare on each surface" {
  var career = new_career
  career.obey(:enter([choice(3, 4)]))
  play_weeks(edit career, 3)
  page = status_page(career)
  expect section_text(page, "Player")
    == "Owen Finch of Britain, 24. In Canberra, with no coach, and traveling budget."
  expect section_text(page, "Ranking") == "{ordinal(career.rank())}, with {career.points()} points."
  expect section_text(page, "Cash")
    == "{dollars(career.account.balance)}. A week at home costs $350, and the league would pay {dollars(300 + 3 * career.points())}."
  for surface in Surface.all {
    skill = career.player().skill(surface)
    best_first = career.tour.players.map(player => player.skill(surface)).sorted().reversed()
    place = 1 + (best_first.find(skill) else panic("the player is on the tour"))
    expect section_text(page, "Game").contains(
      "On {surface.name}, the {ordinal(place)} best on the tour (skill {skill}, 23 of it from training)."
    )
  }
}

test form_word {
  16  => "good"
  15  => "steady"
  -15 => "steady"
  -16 => "poor"
}

test "each price is under its own heading" {
  expect coaches_page(new_career).lines()[..5].map(row => flat(row)) == [
    "Kind To sign A week Trains up to In matches Works",
    "nobody* $0 $0 +60 0",
    "club $1,000 $250 +150 0 at home",
    "touring $3,200 $800 +200 +20 anywhere, on your fares",
    "elite $14,000 $3,500 +300 +45 anywhere, on your fares",
  ]

  expect styles_page(new_career).lines()[..4].map(row => flat(row)) == [
    "Style 10,000 km Fatigue Hotel week Fatigue",
    "budget* $680 +14 $400 +5",
    "standard $1,180 +7 $850 0",
    "luxury $3,580 +2 $2,500 -5",
  ]
}
