import ./helpers { new_career, play_weeks }

test "a season that's spent in the league ends with no points, and is listed once" {
  var career = new_career
  expect history_page(career).lines()[1].words().list().join(" ")
    == "1 200 {career.points()} 0 0 $0 $3,000"
  career.obey(:schedule(List.filled_by(52, at => at + 1), :league))
  play_weeks(edit career, 52)
  expect career.season_ends.map(end => end.points) == [0] and career.player().age == 25
  expect history_page(career).lines().size == 3
  play_weeks(edit career, 1)
  expect history_page(career).lines().size == 4
}
