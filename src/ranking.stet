// What a player's results are worth, and the order that this puts the players in.
import ./calendar { Week, tier_of, town_of }
import ./tiers { Stage }

const weeks_valid = 52
pub const results_counted = 18

// A player's position in the tour's list of players.
pub type PlayerId = Size

pub data Result { week: Week, event: Size, stage: Stage, points: u16 }

pub fn Result.town(self) -> Str { town_of(@week, @event) }
pub fn Result.prize(self) -> Int { tier_of(@week, @event).prize(@stage) }

// Returns the first Monday on which a result no longer counts. That's the one after the same
// tournament has been played again.
pub fn Result.expires(self) -> Week { @week + weeks_valid + 1 }

pub spec fn is_from_past_year(result: Result, monday: Int) -> Bool {
  1 <= monday - result.week <= 52
}

// Returns the results that are eligible on the Monday of a week, the most valuable first.
pub fn best_first(results: [Result], monday: Week) -> List<Result> {
  claim is_permutation(result, results.filter(each => is_from_past_year(each, monday)))
  claim every later in 0..result.size {
    every earlier in 0..later { result[earlier].points >= result[later].points }
  }

  var eligible = results.filter(each => each.week < monday < each.expires())
  eligible.sort_with((a, b) => a.points > b.points)
  eligible
}

// A player's line in the rankings. The last two fields only settle ties.
pub data Standing { player: PlayerId, points: Int, best_result: u16, events_played: Size }

pub fn standing(player: PlayerId, results: [Result], monday: Week) -> Standing {
  claim result.player == player
  claim result.points == best_first(results, monday).first_items(18).sum(each => Int(each.points))
  claim result.events_played == results.count(each => is_from_past_year(each, monday))
  claim result.best_result == (best_first(results, monday).first()?.points else 0)

  eligible = best_first(results, monday)
  Standing {
    player,
    points: eligible.first_items(results_counted).sum(each => Int(each.points)),
    best_result: eligible.first()?.points else 0,
    events_played: eligible.size,
  }
}

pub fn is_ahead(a: Standing, b: Standing) -> Bool {
  // More points come first, then the best single result, then fewer events, then the lower id.
  claim result
    == ((b.points, b.best_result, a.events_played, a.player)
      < (a.points, a.best_result, b.events_played, b.player))

  if a.points != b.points { return a.points > b.points }
  if a.best_result != b.best_result { return a.best_result > b.best_result }
  if a.events_played != b.events_played { return a.events_played < b.events_played }
  a.player < b.player
}

// Of any two players, exactly one is ahead, and ties never go around in a circle.
pub proof fn ties_are_consistent(a: Standing, b: Standing, c: Standing) {
  claim if a.player != b.player { is_ahead(a, b) != is_ahead(b, a) }
  claim if is_ahead(a, b) and is_ahead(b, c) { is_ahead(a, c) }
}

// Returns the rankings on the Monday of a week. `records` has each player's results.
pub fn rank(records: [List<Result>], monday: Week) -> List<Standing> {
  // Every player has one line, which is worked out from their own results.
  claim result.size == records.size and result.all_distinct(line => line.player)
  claim every line in result {
    line.player < records.size and line == standing(line.player, records[line.player], monday)
  }

  claim result.sorted((a, b) => is_ahead(a, b))

  // Nobody is ranked below a player with fewer points.
  claim every lower in 0..result.size {
    every higher in 0..lower { result[higher].points >= result[lower].points }
  }

  var lines = List<Standing>()
  for player, results in records { lines.push(standing(player, results, monday)) }
  lines.sort_with((a, b) => is_ahead(a, b))
  lines
}

// Every player's results, and this Monday's rankings.
pub type Rankings {
  pub readonly monday: Week,
  pub readonly records: List<List<Result>>,
  pub readonly lines: List<Standing>,
}
  // The published rankings are never stale.
  claim @lines == rank(@records, @monday)
  claim @lines.all_distinct(line => line.player)
  claim @monday >= 0

pub fn Rankings.new(players: Size) -> Rankings {
  records = List.filled(players, List<Result>())
  Rankings { monday: 0, lines: rank(records, 0), records }
}

// Moves on to the next Monday. `earned` has each player's result from this week, if they played.
// The players who are `leaving` lose their records, so that newcomers can have their ids.
pub fn Rankings.advance(edit self, earned: [Result?], leaving: [PlayerId]) {
  require earned.size == @records.size
  claim @monday == old @monday + 1 and @records.size == earned.size
  claim every player, new in earned {
    if not leaving.has(player) { @records[player] == with_result((old @records)[player], new) }
  }

  claim every player in 0..earned.size {
    if leaving.has(player) { @records[player].is_empty() }
  }

  for player, new in earned {
    if new is some(result) { @records[player].push(result) }
    if leaving.has(player) { @records[player].clear() }
  }

  @monday += 1
  @lines = rank(@records, @monday)
}

spec fn with_result(results: [Result], new: Result?) -> [Result] {
  if new is some(one) { results + [one] } else { results }
}

pub fn Rankings.rank_of(self, player: PlayerId) -> Int {
  claim 1 <= result <= @lines.size and @lines[result - 1].player == player

  1 + (@lines.find_where(line => line.player == player) else panic("every player is ranked"))
}

pub fn Rankings.points_of(self, player: PlayerId) -> Int {
  claim result == standing(player, @records[player], @monday).points

  @lines[@rank_of(player) - 1].points
}

// Returns the fewest points that would rank a player this high whichever way a tie went, or none if
// it's the last place.
pub fn Rankings.points_to_reach(self, place: Int, player: PlayerId) -> Int? {
  // Those points leave too few rivals level or ahead to keep the player out. One fewer doesn't.
  claim if result is some(points) {
    @rivals_with(points, player) < place <= @rivals_with(points - 1, player)
  }

  claim if place >= 1 {
    (result is none) == (@lines.count(line => line.player != player) < place)
  }

  others = @lines.filter(line => line.player != player)
  held = (try others.get(place - 1)).points
  prove others.sorted((a, b) => a.points > b.points)
  prove others[place - 1..].count(line => line.points >= held + 1) == 0
  proof count_join(others[..place - 1], others[place - 1..], line => line.points >= held + 1)
  prove others[..place].count(line => line.points >= held) == place
  held + 1
}

// How many of the other players have at least these points.
spec fn Rankings.rivals_with(self, points: Int, player: PlayerId) -> Int {
  @lines.filter(line => line.player != player).count(line => line.points >= points)
}
