import random
import ./tiers

// The players are numbered from 0, in the order of the entry list.
fn play_with(
  seed: Int,
  tier: Tier,
  size: Size,
  first_wins: fn(PlayerId, PlayerId) -> Bool,
) -> Tournament {
  var rng = random.new(seed)
  play_tournament(edit rng, tier, List.filled_by(size, at => at), (a, b, _) => {
    Outcome { first_won: first_wins(a, b), score: Score { sets: [] } }
  })
}

test "a draw of any size has one champion, and nobody plays on after losing" {
  tier = each(Tier.major, :masters, :futures)
  var luck = random.new(2)
  for size in 1..=tier.places() {
    tournament = play_with(size, tier, size, (_, _) => luck.below(2) == 0)
    var still_in = Set.of(List.filled_by(size, at => at))
    for played in tournament.matches {
      expect played.winner != played.loser
        and still_in.has(played.winner)
        and still_in.has(played.loser)
      _ = still_in.swap_remove(played.loser)
    }

    expect still_in.size == 1 and still_in.keys().first() == tournament.champion
  }
}

// `next` relies on this to stop before a week that could end the career.
test "in a draw of any size, nobody wins less than the first round's prize in their own draw" {
  tier = each(Tier.all)
  var luck = random.new(2)
  for size in 1..=tier.places() {
    for finish in play_with(size, tier, size, (_, _) => luck.below(2) == 0).finishes() {
      is_direct = finish.player < tier.direct_places()
      first = if is_direct { tiers.first_round(tier) } else { :qualifying_1 }
      expect tier.prize(finish.stage) >= tier.prize(first)
    }
  }
}

test "a tournament that nobody comes to has no champion" {
  expect play_with(1, :futures, 0, (_, _) => true).finishes() == []
}

test "a full draw has the right number of losers in each round" {
  finishes = play_with(1, :major, 240, (a, b) => a > b).finishes()
  expect Stage.all.map(stage => finishes.count(finish => finish.stage == stage))
    == [1, 1, 2, 4, 8, 16, 32, 64, 16, 32, 64]
}

test "only those below the direct cut play qualifying, and four of them get through" (seed: Int) {
  tournament = play_with(seed, :challenger_75, 44, (a, b) => a < b)
  expect tournament.qualifiers == [28, 29, 30, 31]
  expect tournament.matches.all(
    played => not played.stage.is_qualifying() or min(played.winner, played.loser) >= 28
  )
}

test "if the favorites always win, the eight seeds are the last eight" (seed: Int) {
  last_seven = play_with(seed, :tour_250, 44, (a, b) => a < b).matches
    .last_items(7)
    .map(played => (played.winner, played.loser))
  expect last_seven == [(0, 7), (1, 6), (2, 5), (3, 4), (0, 3), (1, 2), (0, 1)]
}

test "the top seeds get the byes" {
  first_round =
    play_with(1, :futures, 28, (a, b) => a < b).matches.filter(played => played.stage == :last_32)
  expect first_round.size == 12 and first_round.all(played => played.winner >= 4)
}
