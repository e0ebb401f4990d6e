// Coaches, and what training with one does.
import ./calendar { Surface }
import ./players { Player }
import ./tennis { Strength }

// `ceiling` is the most strength that training with the coach can add. A coach who `travels`
// doubles the fares, and adds `guidance` to the player's strength in every match.
pub table Coach | title: Str        | fee: Int | ceiling: Strength | travels: Bool | guidance: Strength {
  nobody        | "no coach"        | 0        | 60                | false         | 0
  club          | "a club coach"    | 250      | 150               | false         | 0
  touring       | "a touring coach" | 800      | 200               | true          | 20
  elite         | "an elite coach"  | 3500     | 300               | true          | 45
}

// Without this, it would pay to hire a coach for each training week alone.
pub fn Coach.signing_fee(self) -> Int { 4 * @fee }

// A week of training closes a tenth of the gap to the coach's ceiling on the chosen surface, and
// half as much on the others. A coach who doesn't travel is no help away from home.
pub fn train(edit player: Player, focus: Surface, coach: Coach, is_home: Bool) {
  ceiling = if is_home or coach.travels { coach.ceiling } else { Coach.nobody.ceiling }
  for surface in Surface.all {
    edit practice = player.practice[Int(surface)]
    gap = max(100 * ceiling - practice, 0)
    practice += if surface == focus { gap / 10 } else { gap / 20 }
  }
}

// Practice wears off every week, by about half in nine months.
pub fn fade(edit player: Player) {
  for edit practice in player.practice { practice -= practice / 60 }
}
