// Ranges of weeks, as the user types them.
import ./calendar { Week, WeekNumber, number_after, number_of, weeks_in_year }

// The most weeks that one range can plan, if it goes round the end of the year.
const max_wrapping_weeks = 13

// A range such as 50-2 goes round the end of the year.
pub data WeekRange { first: WeekNumber, last: WeekNumber }

fn WeekRange.length(self) -> Int { (@last - @first).floor_mod(weeks_in_year) + 1 }

// Whether a range looks like a slip: it goes round the end of the year, and is either too long or
// doesn't end in next season.
pub fn WeekRange.runs_backwards(self, now: Week) -> Bool {
  @last < @first and (@length() > max_wrapping_weeks or @last >= number_of(now))
}

// Returns each week once, in the order that they were typed.
pub fn weeks_in(ranges: [WeekRange]) -> List<WeekNumber> {
  var weeks = List<WeekNumber>()
  for range in ranges {
    for ahead in 0..range.length() { weeks.push_unique(number_after(range.first, ahead)) }
  }

  weeks
}
