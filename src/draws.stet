// Plays a tournament: its qualifying draw, and then its main draw.
import random { Rng }
import ./ranking { PlayerId }
import ./tennis { Outcome, Score }
import ./tiers { Stage, Tier }

pub data Match { stage: Stage, winner: PlayerId, loser: PlayerId, score: Score }

// `matches` is in the order of play. Only a tournament that nobody came to has no champion.
pub data Tournament { champion: PlayerId?, qualifiers: List<PlayerId>, matches: List<Match> }

pub data Finish { player: PlayerId, stage: Stage }

// `entrants` is in the order of the entry list. `play` plays a match between two of them.
pub fn play_tournament(
  edit rng: Rng,
  tier: Tier,
  entrants: [PlayerId],
  play: fn(PlayerId, PlayerId, Stage) -> Outcome,
) -> Tournament {
  proved require every player: PlayerId { entrants.count_of(player) <= 1 }
  claim (result.champion is none) == entrants.is_empty()

  // Each entrant is either the champion or the loser of one match, and nobody else is either.
  claim every player: PlayerId { result.appearances(player) == entrants.count_of(player) }

  claim nobody_plays_on_after_losing(result.matches)
  claim result.follows_list(tier, entrants)
  claim result.lists_its_qualifiers(tier, entrants)

  direct = min(entrants.size, tier.direct_places())
  qualifying = knock_out(
    make_draw(edit rng, entrants[direct..], seeds: 2 * tier.qualifiers),
    tier.qualifiers,
    round_of => qualifying_stage(tier.qualifying_draw / round_of),
    play,
  )

  field = make_draw(edit rng, entrants[..direct] + qualifying.survivors, seeds: tier.main_draw / 4)
  main = knock_out(field, 1, main_stage, play)

  // Each draw has only its own players, and its own rounds.
  spec rest = entrants[direct..]
  prove every player in qualifying.survivors { rest.count_of(player) >= 1 and rest.has(player) }
  prove every played in qualifying.matches {
    rest.count_of(played.winner) >= 1 and rest.count_of(played.loser) >= 1
  }

  prove every played in qualifying.matches {
    played.stage.is_qualifying() and rest.has(played.winner) and rest.has(played.loser)
  }

  prove every played in main.matches { not played.stage.is_qualifying() }
  prove every player in field {
    entrants[..direct].has(player) or qualifying.survivors.has(player)
  }

  // Whoever lost in qualifying is out of the main draw too.
  prove every played in qualifying.matches { losses(qualifying.matches, played.loser) >= 1 }
  prove every played in qualifying.matches { field.count_of(played.loser) == 0 }
  prove every played in qualifying.matches { not field.has(played.loser) }
  prove every first in qualifying.matches {
    every second in main.matches { not second.has_player(first.loser) }
  }

  // Each player in the main draw is from the top of the list or a qualifier, and never both.
  spec top = entrants[..direct]
  prove every player: PlayerId { top.count_of(player) + rest.count_of(player) <= 1 }
  prove every player in qualifying.survivors { top.count_of(player) == 0 }
  prove every player in field { qualifying.survivors.has(player) == not top.has(player) }
  prove every player in main.survivors { field.count_of(player) >= 1 }
  prove every player in main.survivors { field.has(player) }
  prove every played in qualifying.matches { qualifying.survivors.count_of(played.loser) == 0 }
  prove every played in qualifying.matches { not qualifying.survivors.has(played.loser) }
  prove every played in main.matches {
    qualifying.survivors.has(played.loser) == not top.has(played.loser)
  }

  Tournament {
    champion: main.survivors.first(),
    qualifiers: qualifying.survivors,
    matches: qualifying.matches + main.matches,
  }
}

// Returns how far each player got.
pub fn Tournament.finishes(self) -> List<Finish> {
  claim every player: PlayerId {
    result.count(finish => finish.player == player) == @appearances(player)
  }

  claim every finish in result { @ended_at(finish.player, finish.stage) }

  var finishes = @matches.map(played => Finish { player: played.loser, stage: played.stage })
  if @champion is some(player) { finishes.push(Finish { player, stage: :title }) }
  finishes
}

// How many times a player's tournament ended, with the title or with a loss.
pub spec fn Tournament.appearances(self, player: PlayerId) -> Int {
  Int(@champion == player) + losses(@matches, player)
}

// Whether a player won the title, or lost a match in this round.
pub spec fn Tournament.ended_at(self, player: PlayerId, stage: Stage) -> Bool {
  (stage == :title and @champion == player)
    or any played in @matches { played.loser == player and played.stage == stage }
}

spec fn losses(matches: [Match], player: PlayerId) -> Int {
  matches.count(played => played.loser == player)
}

spec fn Match.has_player(self, player: PlayerId) -> Bool { @winner == player or @loser == player }

pub spec fn nobody_plays_on_after_losing(matches: [Match]) -> Bool {
  every later, played in matches {
    played.winner != played.loser
      and every earlier in 0..later { not played.has_player(matches[earlier].loser) }
  }
}

// The top of the list skips qualifying, and the rest can only reach the main draw through it.
pub spec fn Tournament.follows_list(self, tier: Tier, entrants: [PlayerId]) -> Bool {
  cut = min(entrants.size, tier.main_draw - tier.qualifiers)
  (top, rest) = (entrants[..cut], entrants[cut..])
  @qualifiers.size == min(tier.qualifiers, rest.size)
    and every player in @qualifiers { rest.has(player) }
    and every played in @matches {
      every player in [played.winner, played.loser] {
        if played.stage.is_qualifying() {
          rest.has(player)
        } else {
          top.has(player) or @qualifiers.has(player)
        }
      }
    }
}

// The qualifiers are just those from below the top of the list who didn't lose in qualifying.
pub spec fn Tournament.lists_its_qualifiers(self, tier: Tier, entrants: [PlayerId]) -> Bool {
  top = entrants[..min(entrants.size, tier.main_draw - tier.qualifiers)]
  is_champion_right = if @champion is some(player) {
    @qualifiers.has(player) == not top.has(player)
  } else {
    true
  }

  is_champion_right and every played in @matches {
    @qualifiers.has(played.loser)
      == (not top.has(played.loser) and not played.stage.is_qualifying())
  }
}

// The seeds keep their positions, and everyone else's is drawn by lot.
fn make_draw(edit rng: Rng, players: [PlayerId], seeds: Int) -> List<PlayerId> {
  claim is_permutation(result, players)

  var field = copy players
  for at in seeds..field.size { field.swap(at, rng.between(at, field.size - 1)) }
  field
}

data Knockout { survivors: List<PlayerId>, matches: List<Match> }

// Plays until only `places` players are left. In a round of 32, the first position meets the 32nd,
// the second meets the 31st and so on, and each winner takes the better position. That keeps the
// seeds apart, and gives them the byes if the draw isn't full.
fn knock_out(
  field: [PlayerId],
  places: Size,
  stage_of: fn(Int) -> Stage,
  play: fn(PlayerId, PlayerId, Stage) -> Outcome,
) -> Knockout {
  require places >= 1
  proved require every player: PlayerId { field.count_of(player) <= 1 }
  claim result.survivors.size == min(places, field.size)
  claim every player: PlayerId {
    result.survivors.count_of(player) + losses(result.matches, player) == field.count_of(player)
  }

  claim nobody_plays_on_after_losing(result.matches)
  claim every played in result.matches { field.has(played.winner) and field.has(played.loser) }
  claim every played in result.matches {
    any round_of: Int { played.stage == stage_of(round_of) }
  }

  var left = copy field, matches = List<Match>()
  while left.size > places {
    // Each match moves one player from those who are left to those who have lost.
    invariant every player: PlayerId {
      left.count_of(player) + losses(matches, player) == field.count_of(player)
    }

    invariant nobody_plays_on_after_losing(matches)
    invariant every played in matches { field.has(played.winner) and field.has(played.loser) }

    round_of = round_size(left.size, places)
    at = round_of - left.size
    lower = left.remove(left.size - 1)
    upper = left[at]
    stage = stage_of(round_of)
    outcome = play(upper, lower, stage)
    (winner, loser) = if outcome.first_won { (upper, lower) } else { (lower, upper) }
    left[at] = winner
    matches.push(Match { stage, winner, loser, score: outcome.score })
  }

  Knockout { survivors: left, matches }
}

// Returns how many positions the current round began with, counting byes.
fn round_size(players_left: Size, places: Size) -> Int {
  var size = Int(places)
  while size < players_left { size *= 2 }
  size
}

table main_stage(round_of: Int) -> Stage {
  2    => :final
  4    => :semifinal
  8    => :quarterfinal
  16   => :last_16
  32   => :last_32
  64   => :last_64
  128  => :last_128
  else => panic("a main draw is a power of two, up to 128")
}

// Each round of qualifying halves the draw.
table qualifying_stage(times_smaller: Int) -> Stage {
  1    => :qualifying_1
  2    => :qualifying_2
  4    => :qualifying_3
  else => panic("qualifying has at most three rounds")
}
