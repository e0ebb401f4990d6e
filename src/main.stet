// Prints the season's calendar.
import ./calendar

fn main() -> u8 {
  for week in 0..calendar.weeks_in_year {
    for index, event in calendar.events_in(week) {
      Console.print("{calendar.code_of(week, index)} {event.town}, {event.tier.title}")
    }
  }

  0
}
