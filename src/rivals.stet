// How the players that the user doesn't manage choose their tournaments.
import random { Rng }
import ./calendar { Event }
import ./countries { distance_km }
import ./entries { Wish }
import ./players { Player }
import ./tiers { Tier }

const most_wishes = 3

// Returns the events that a player asks for, in order of preference.
pub fn choose(edit rng: Rng, player: Player, rank: Int, events: [Event]) -> List<Wish> {
  var options = List<(Int, Size)>(), keenness = 0
  for index, event in events {
    if not is_worth_entering(event.tier, rank) { continue }
    options.push((appeal(player, event) + rng.below(100), index))
    keenness = max(keenness, percent_keen(event.tier, rank))
  }

  if player.body.is_injured() or rng.below(100) >= keenness - reluctance(player) { return [] }

  options.sort_by(((score, _)) => -score)
  options.truncate(most_wishes)

  // Some would rather drop a level than qualify, but not at a major, or at their last resort.
  List.filled_by(options.size, at => {
    (_, event) = options[at]
    has_a_choice = events[event].tier != :major and at < options.size - 1
    Wish { event, direct_only: has_a_choice and rng.below(100) < 45 }
  })
}

table is_worth_entering(tier: Tier, rank: Int) -> Bool {
  :major                | 1..=320  => true
  :masters or :tour_500 | 1..=220  => true
  :tour_250             | 10..=240 => true
  :challenger_125       | 75..=400 => true
  :challenger_75        | _        => rank >= 105
  :futures              | _        => rank >= 270
  _                     | _        => false
}

// The chance of playing in a week that has such an event. It's over 100 where even a tired player
// would turn up.
table percent_keen(tier: Tier, rank: Int) -> Int {
  :major   | _       => 200
  :masters | 1..=60  => 130
  :masters | _       => 90
  _        | 1..=30  => 45
  _        | 1..=100 => 65
  _        | _       => 75
}

fn reluctance(player: Player) -> Int {
  player.body.fatigue / 2 + if player.body.condition == :fit { 0 } else { 40 }
}

table prestige(tier: Tier) -> Int {
  :major          => 1000
  :masters        => 500
  :tour_500       => 190
  :tour_250       => 140
  :challenger_125 => 85
  :challenger_75  => 55
  :futures        => 0
}

fn appeal(player: Player, event: Event) -> Int {
  prestige(event.tier)
    + player.knack[Int(event.surface)] / 2
    - distance_km(player.home, event.country) / 200
}
