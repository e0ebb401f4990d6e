// Fatigue, aches and injuries. Playing tired brings aches, and playing on an ache brings injuries.
import random { Rng }
import ./tennis { Score, Strength }

pub type Fatigue = Int where 0 <= it <= 100
pub type Part = shoulder | elbow | wrist | back | hamstring | knee | ankle

pub type Condition =
  | fit
  | aching(part: Part, healing_needed: Int)
  | injured(part: Part, weeks_out: Int)

pub data Body { fatigue: Fatigue = 0, condition: Condition = :fit }

// How a week was spent: how much fatigue it takes away, and how much it heals an ache.
pub table Effort  | recovery: Size | healing: Size {
  competing       | 8              | 0
  working         | 10             | 1
  resting_away    | 22             | 1
  resting_at_home | 35             | 2
}

const ache_handicap = 40

pub fn Body.is_injured(self) -> Bool { @condition is :injured(_, _) }

// How much strength the player lacks on court. A little fatigue costs almost nothing.
pub fn Body.handicap(self) -> Strength {
  @fatigue * @fatigue / 50 + if @condition == :fit { 0 } else { ache_handicap }
}

// Fatigue is a scale, which stops at 100.
pub fn Body.tire(edit self, amount: Int) { @fatigue = (@fatigue + amount).clamp(0, 100) }

pub fn Body.play(edit self, score: Score) { @tire(score.games() / 4) }

// Ends a week in which the player had this many matches.
pub fn Body.end_week(edit self, edit rng: Rng, effort: Effort, matches: Size) {
  // An injury never comes without the warning of an ache, or in a week with no matches.
  claim if @is_injured() and not (old self).is_injured() {
    matches > 0 and old @condition is :aching(_, _)
  }

  @condition = match @condition {
    :fit if rng.below(1000) < matches * (10 + @fatigue) =>
      :aching(Part.all[rng.below(Part.all.size)], rng.between(1, 3))
    :aching(part, _) if rng.below(1000) < matches * (60 + 2 * @fatigue) =>
      :injured(part, rng.between(3, 8))
    :aching(part, needed) if needed > effort.healing => :aching(part, needed - effort.healing)
    :injured(part, weeks) if weeks > 1 => :injured(part, weeks - 1)
    else => :fit
  }

  @tire(-effort.recovery)
}
