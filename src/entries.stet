// Who gets into which of a week's tournaments.
import ./ranking { PlayerId, Standing }
import ./tiers { Tier }

// A tournament that a player asks for. With `direct_only`, they won't play its qualifying.
pub data Wish { event: Size, direct_only: Bool = false }

// `rank` is the player's ranking at the deadline.
pub data Entrant { player: PlayerId, rank: Int }

// One week's entry lists. Both fields are in the order of the rankings at the deadline, and
// `placed` has the event that each player is in, so there's no way to put a player in two.
pub type Entries { pub readonly players: List<PlayerId>, pub readonly placed: List<Size?> }
  claim @players.size == @placed.size and @players.all_distinct(player => player)

spec fn has_room(wish: Wish, tiers: [Tier], placed_above: [Size?]) -> Bool {
  if wish.event >= tiers.size { return false }
  tier = tiers[wish.event]
  direct = tier.main_draw - tier.qualifiers
  room = if wish.direct_only { direct } else { direct + tier.qualifying_draw }
  placed_above.count(event => event == wish.event) < room
}

spec fn first_with_room(wishes: [Wish], tiers: [Tier], placed_above: [Size?]) -> Size? {
  wishes.first_where(wish => has_room(wish, tiers, placed_above))?.event
}

// Whether a player has the first of their wishes that those ranked above them left room in.
pub spec fn Entries.grants(self, player: PlayerId, wishes: [Wish], tiers: [Tier]) -> Bool {
  every at, each in @players {
    if each == player { @placed[at] == first_with_room(wishes, tiers, @placed[..at]) }
  }
}

// Closes a week's entries. `wishes` has a list for each player, in their order of preference, which
// is empty if they aren't playing. `tiers` has each event's tier.
pub fn close(rankings: [Standing], wishes: [List<Wish>], tiers: [Tier]) -> Entries {
  proved require rankings.all_distinct(line => line.player)
  claim result.players == rankings.map(line => line.player)

  // Each player gets the first of their wishes that better-ranked players haven't filled.
  claim every at, line in rankings {
    result.placed[at] == first_with_room(wishes[line.player], tiers, result.placed[..at])
  }

  // No tournament takes more players than its draws hold.
  claim every event, tier in tiers { result.placed.count(each => each == event) <= tier.places() }

  var placed = List<Size?>(), taken = List.filled(tiers.size, 0)
  for done, line in rankings {
    invariant placed.size == done and taken.size == tiers.size
    invariant every event, tier in tiers {
      taken[event] == placed.count(each => each == event) and taken[event] <= tier.places()
    }

    invariant every at in 0..done {
      placed[at] == first_with_room(wishes[rankings[at].player], tiers, placed[..at])
    }

    granted = wishes[line.player].first_where(wish => is_open(wish, tiers, taken))?.event
    if granted is some(event) { taken[event] += 1 }
    placed.push(granted)
  }

  Entries { players: rankings.map(line => line.player), placed }
}

fn is_open(wish: Wish, tiers: [Tier], taken: [Int]) -> Bool {
  tier = tiers[wish.event]
  taken[wish.event] < if wish.direct_only { tier.direct_places() } else { tier.places() }
}

// How many of an event's places went to the players ranked from first down to `rank`.
pub spec fn Entries.taken_by_top(self, rank: Int, event: Size) -> Int {
  @placed[..rank.clamp(0, @placed.size)].count(each => each == event)
}

// Returns an event's entrants, the best ranked first. The first of them are in the main draw, and
// the rest have to qualify.
pub fn Entries.list(self, event: Size) -> List<Entrant> {
  claim every entrant in result {
    1 <= entrant.rank <= @players.size
      and @players[entrant.rank - 1] == entrant.player
      and @placed[entrant.rank - 1] == event
  }

  claim result.size == @placed.count(each => each == event)
  claim every at, entrant in result { @taken_by_top(entrant.rank, event) == at + 1 }
  claim result.strictly_sorted((a, b) => a.rank < b.rank)
  claim every player: PlayerId {
    result.count(entrant => entrant.player == player) == Int(@event_of(player) == event)
  }

  var entrants = List<Entrant>()
  for at, place in @placed {
    invariant every player: PlayerId {
      entrants.count(entrant => entrant.player == player)
        == Int(@players.find(player) is some(found) and found < at and @placed[found] == event)
    }

    if place == event {
      entrants.push(Entrant { player: @players[at], rank: at + 1 })
    }
  }

  entrants
}

// Returns just the players on an event's list.
pub fn Entries.players_in(self, event: Size) -> List<PlayerId> {
  claim every player: PlayerId { result.count_of(player) == Int(@event_of(player) == event) }

  // They're in the order of the rankings.
  claim every at, player in result {
    @players.find(player) is some(above) and @taken_by_top(above, event) == at
  }

  @list(event).map(entrant => entrant.player)
}

pub proof fn nobody_is_on_two_lists(entries: Entries, one: Size, other: Size) {
  require one != other
  claim every a in entries.list(one) {
    every b in entries.list(other) { a.player != b.player }
  }
}

// Returns a player's ranking at the deadline.
pub fn Entries.rank_of(self, player: PlayerId) -> Int {
  1 + (@players.find(player) else panic("every player was ranked at the deadline"))
}

pub fn Entries.event_of(self, player: PlayerId) -> Size? { @placed[try @players.find(player)] }

// Takes a player off their list, so that everyone below them on it moves up a place.
pub fn Entries.withdraw(edit self, player: PlayerId) {
  claim @players == old @players
  claim every each: PlayerId {
    @event_of(each) == if each == player { none } else { (old self).event_of(each) }
  }

  claim every at, each in @players {
    @placed[at] == if each == player { none } else { (old @placed)[at] }
  }

  if @players.find(player) is some(at) { @placed[at] = none }
}
