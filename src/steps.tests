// The commands that generated tests type at random.
import ./coaching { Coach }

pub type Ahead = Int where 0 <= it <= 4
pub type Letter = u8 where 'a' <= it <= 'h'

pub type Step =
  | enter(Ahead, Letter, Letter)
  | withdraw(Ahead)
  | train_away(Ahead)
  | league(Ahead)
  | hire(Coach)
  | next

pub fn typed(step: Step, now: Int) -> Text {
  match step {
    :enter(ahead, first, second) => "enter {now + ahead}{Char(first)}! {now + ahead}{Char(second)}"
    :withdraw(ahead) => "withdraw {now + ahead}"
    :train_away(ahead) => "train {now + ahead} grass away"
    :league(ahead) => "league {now + ahead}"
    :hire(coach) => "coach {coach.name}"
    :next => "next"
  }
}
