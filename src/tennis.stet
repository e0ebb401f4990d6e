// Plays one match, a game at a time.
import random { Rng }

// Strength is on a scale like Elo's: a lead of 100 wins about two matches in three.
pub type Strength = Int

// `sets` has the games of each set, the winner's first.
pub data Score { sets: List<(Int, Int)> }

pub data Outcome { first_won: Bool, score: Score }

pub fn Score.games(self) -> Int { @sets.sum(((won, lost)) => won + lost) }

pub fn Score.text(self) -> Text { @sets.map(((won, lost)) => "{won}-{lost}").join(" ") }

// Returns the score as the loser would tell it.
pub fn Score.flipped(self) -> Score { Score { sets: @sets.map(((won, lost)) => (lost, won)) } }

// `lead` is how much stronger the first player is.
pub fn play_match(edit rng: Rng, lead: Strength, sets_to_win: Int) -> Outcome {
  var score = Score { sets: [] }, won = 0, lost = 0, first_serves = rng.below(2) == 0
  while won < sets_to_win and lost < sets_to_win {
    (ours, theirs) = play_set(edit rng, lead, edit first_serves)
    if ours > theirs { won += 1 } else { lost += 1 }
    score.sets.push((ours, theirs))
  }

  Outcome { first_won: won > lost, score: if won > lost { score } else { score.flipped() } }
}

fn play_set(edit rng: Rng, lead: Strength, edit first_serves: Bool) -> (Int, Int) {
  var ours = 0, theirs = 0
  while not is_set_over(ours, theirs) {
    chance = if ours == 6 and theirs == 6 {
      tiebreak_chance(lead)
    } else if first_serves {
      hold_chance(lead)
    } else {
      1000 - hold_chance(-lead)
    }

    if rng.below(1000) < chance { ours += 1 } else { theirs += 1 }
    first_serves = not first_serves
  }

  (ours, theirs)
}

fn is_set_over(ours: Int, theirs: Int) -> Bool {
  max(ours, theirs) == 7 or (max(ours, theirs) == 6 and min(ours, theirs) <= 4)
}

// These chances are out of 1,000. Their limits leave anyone able to win a game.
fn hold_chance(lead: Strength) -> Int { (780 + lead * 35 / 100).clamp(400, 980) }
fn tiebreak_chance(lead: Strength) -> Int { (500 + lead / 2).clamp(100, 900) }
