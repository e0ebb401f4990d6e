import ./calendar { events_in }
import ./helpers { flat, for_each_week, new_career, play_weeks }

test "the points that are forecast are the points that an idle player is left with" {
  var career = new_career
  for _ in 0..12 {
    week = career.week()
    play_weeks(edit career, 1)
    expect career.points() == standing_after(new_career, week).points
  }

  expect career.points() < new_career.points()
}

test "the table's points add up to the ranking, leaving out those in brackets" {
  rows = points_table(new_career)
    .lines()
    .map(row => row.words().list().map(word => "{word}"))
    .filter(row => row.size > 4 and row[0].to_int() is not none)
  expect rows.size > 18 and rows.filter_map(row => row[row.size - 3].to_int()).size == 18
  expect rows.filter_map(row => row[row.size - 3].to_int()).sum() == new_career.points()
}

test "the warning names each result that expires in the next eight weeks" {
  for result in new_career.results() {
    is_soon = 0 <= result.week + 52 - new_career.week() < 8
    named = "{result.points} in week {number_of(result.week)} ({events_in(result.week)[result.event].town})"
    if is_soon and result.points > 0 { expect warning(new_career).contains(named) }
  }
}

// Sorts the player in among today's rivals, with just the results that will outlast a week.
fn plain_forecast(career: Career, week: Week) -> (Int, Int) {
  var records = copy career.tour.rankings.records
  records[career.id].retain(result => result.week > week - 52)
  lines = ranking.rank(records, career.week())
  at = lines.find_where(line => line.player == career.id) else panic("the player is ranked")
  (lines[at].points, at + 1)
}

test "the warning is exactly the next eight weeks' losses, and the ranking that they would leave" {
  var quiet_weeks = 0
  for_each_week((_, career) => {
    falling = career.results()
      .filter(result => result.points > 0 and 0 <= result.week + 52 - career.week() < 8)
      .map(
        result => "{result.points} in week {number_of(result.week)} ({events_in(result.week)[result.event].town})"
      )
    (points, rank) = plain_forecast(career, career.week() + 7)
    if falling.is_empty() {
      expect warning(career) == "Nothing expires in the next 8 weeks."
      quiet_weeks += 1
    } else {
      expect warning(career)
        == "{falling.join(", ")}. With no new points, that leaves {points}, or about {ordinal(rank)}."
    }
  })

  expect 0 < quiet_weeks < 52
}

test "each row of the table has a result, and the points and ranking that are left without it" {
  past_year = new_career.results().filter(result => result.week >= new_career.week() - 52)
  rows = points_table(new_career).lines()[2..].first_items(past_year.size + 1)
  expect rows.last() == ""
  for at, result in past_year {
    (points, rank) = plain_forecast(new_career, result.week + 52)
    event = words.event_name(result.week, result.event)
    expect flat(rows[at]).replace("({result.points})", "{result.points}")
      == "{number_of(result.week)} {event} {result.stage.short} {result.points} {points} {rank}"
  }
}

test "a player who loses nothing is forecast to stay where they are" {
  expect rank_with(new_career, standing_after(new_career, new_career.week() - 1)) == 200
}
