// The people on the tour, and how well they play.
import random { Rng }
import ./body { Body }
import ./calendar { Surface }
import ./countries { Country }
import ./names
import ./tennis { Strength }

pub const debut_age = 18
pub const retirement_age = 34

// `talent` is the player's strength at their peak. `knack` is what each Surface adds to it, and
// `form` drifts from week to week. Only the user's player has `practice`, which is in hundredths
// for each Surface, or a coach's `guidance`. A rival's routine is part of their talent.
pub data Player {
  name: Text,
  home: Country,
  age: Int,
  talent: Strength,
  knack: [Strength; 3],
  form: Strength = 0,
  body: Body = Body {},
  practice: [Int; 3] = [0, 0, 0],
  guidance: Strength = 0,
}

// Talent has a long tail: a few players are far better than the rest, who are packed together.
// Nobody gets the name of one of the `others`.
pub fn new_player(edit rng: Rng, age: Int, others: [Player]) -> Player {
  home = Country.all[rng.below(Country.all.size)]
  name = names.random_name(edit rng, home)
  if others.any(other => other.name == name) { return new_player(edit rng, age, others) }

  gift = (-140.0 * (1.0 - rng.float()).ln()).to_int_clamped(0, 850)
  clay = rng.between(-60, 60)
  grass = rng.between(-40, 40) - clay / 2
  Player { name, home, age, talent: 1450 + gift, knack: [-clay / 2, clay, grass] }
}

// Players peak from 26 to 28.
fn age_handicap(age: Int) -> Strength {
  years_from_peak = max(max(26 - age, age - 28), 0)
  4 * years_from_peak * years_from_peak
}

// How good the player is when fresh, apart from form and surface.
pub fn Player.level(self) -> Strength { @talent - age_handicap(@age) }

// How good the player is on a surface when fresh, apart from form.
pub fn Player.skill(self, surface: Surface) -> Strength {
  @level() + @knack[Int(surface)] + @practice[Int(surface)] / 100 + @guidance
}

pub fn Player.strength(self, surface: Surface) -> Strength {
  @skill(surface) + @form - @body.handicap()
}

pub fn Player.drift_form(edit self, edit rng: Rng) { @form = @form * 9 / 10 + rng.between(-20, 20) }

pub fn Player.surname(self) -> Str { @name.cut(' ').1 else @name }
