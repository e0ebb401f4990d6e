// What the tests of a career share.
import ./career { Career }
import ./entries { Wish }
import ./orders { Choice, Order }

// Every test starts from a copy of this, since simulating its first two seasons takes a while.
pub const new_career: Career = Career.new(1)

pub fn choice(week: Int, event: Size) -> Choice { Choice { week, wish: Wish { event } } }

pub fn play_weeks(edit career: Career, weeks: Int) {
  for _ in 0..weeks { career.obey(:play_week) }
}
