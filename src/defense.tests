import ./helpers { new_career, play_weeks }

test "the points that are forecast are the points that an idle player is left with" {
  var career = new_career
  for _ in 0..12 {
    week = career.week()
    play_weeks(edit career, 1)
    expect career.points() == standing_after(new_career, week).points
  }

  expect career.points() < new_career.points()
}

test "the table's points add up to the ranking, leaving out those in brackets" {
  rows = points_table(new_career)
    .lines()
    .map(row => row.words().list().map(word => "{word}"))
    .filter(row => row.size > 4 and row[0].to_int() is not none)
  expect rows.size > 18 and rows.filter_map(row => row[row.size - 3].to_int()).size == 18
  expect rows.filter_map(row => row[row.size - 3].to_int()).sum() == new_career.points()
}

test "the warning names each result that expires in the next eight weeks" {
  for result in new_career.results() {
    is_soon = 0 <= result.week + 52 - new_career.week() < 8
    named = "{result.points} in week {number_of(result.week)} ({events_in(result.week)[result.event].town})"
    if is_soon and result.points > 0 { expect warning(new_career).contains(named) }
  }
}
