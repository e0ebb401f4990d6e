test "each playing week has three Challengers and two Futures, and the others are empty" {
  for week in 0..52 {
    events = events_in(week)
    if 3 <= number_of(week) <= 49 {
      expect events.count(event => event.tier is :challenger_75 | :challenger_125) == 3
      expect events.count(event => event.tier == :challenger_125) <= 1
      expect events.count(event => event.tier == :futures) == 2
    } else {
      expect events.is_empty()
    }
  }
}

test "the four majors head their weeks, every season" {
  majors = [4, 21, 26, 35].map(week => events_in(week + 52 * each(0, 7))[0])
  expect majors.map(event => event.town) == ["Melbourne", "Paris", "London", "New York"]
  expect majors.all(event => event.tier == :major)
}

test number_after {
  7, 0  => 7
  50, 2 => 52
  50, 3 => 1
}

test next_week_numbered {
  1, 0    => 0
  5, 104  => 108
  3, 155  => 158
  51, 155 => 206
}

expect code_of(52 + 11, 1) == "12b"
