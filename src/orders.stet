// The decisions that the user can make. Nothing else changes a career, except undoing one.
import ./calendar { Surface, WeekNumber, event_code }
import ./coaching { Coach }
import ./entries { Wish }
import ./travel { Style }
import ./week_ranges { WeekRange }

// Where a week without a tournament is spent. `away` is wherever the player already is.
pub type Base = home | away

// `league` is a week of club matches at home, for money and no points.
pub type Activity = rest(Base) | train(Surface, Base) | league

// An entry in the tournament of a week. A week's number means the next week that has it.
pub data Choice { week: WeekNumber, wish: Wish }

pub fn Choice.code(self) -> Text { event_code(@week, @wish.event) }

pub type Order =
  | enter(List<Choice>)
  | withdraw(WeekNumber)
  | schedule(List<WeekNumber>, Activity)
  | travel(Style)
  | hire(Coach)
  | play_week
  | set_goal(Choice)
  | drop_goal

pub type Refusal =
  | no_such_event(Choice)
  | listed_twice(Choice)
  | entries_closed(WeekNumber)
  | still_injured(WeekNumber)
  | runs_backwards(WeekRange)
  | already_accepted(WeekNumber)
  | not_entered(WeekNumber)
  | cannot_afford(Coach)
  | career_over
  | nothing_to_undo
