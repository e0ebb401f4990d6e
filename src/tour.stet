// The whole tour, a week at a time.
import random { Rng }
import ./body { Effort }
import ./calendar { Event, Week, events_in, number_of, tier_of, weeks_in_year }
import ./draws { Tournament }
import ./entries { Entries, Wish }
import ./players { Player, debut_age, new_player, retirement_age }
import ./ranking { PlayerId, Rankings, Result, Standing }
import ./rivals
import ./tennis
import ./tiers { Stage, Tier }

// Entries close on the Monday this many weeks before a tournament.
pub const deadline_weeks = 2

const rivals_travel_fatigue = 4

// The lowest ranking that got into the main draw, and into qualifying. It's none if there was room
// to spare.
pub data Cut { direct: Int?, qualifying: Int? }

// What the user has decided for their player. `wishes` is for the week whose entries close now, and
// `effort` is for this week, if the player has no tournament.
pub data Instructions { player: PlayerId, wishes: List<Wish>, effort: Effort }

// `tournaments` has one for each of the week's events.
pub type Played {
  pub readonly week: Week,
  pub readonly entries: Entries,
  pub readonly tournaments: List<Tournament>,
}
  claim are_fair(@tournaments, events_in(@week), @entries)

// A player finishes once in the tournament that accepted them, and in no other that week. Each
// draw follows its entry list, and is a knockout.
spec fn are_fair(tournaments: [Tournament], events: [Event], lists: Entries) -> Bool {
  tournaments.size == events.size and every event, tournament in tournaments {
    draws.nobody_plays_on_after_losing(tournament.matches)
      and tournament.follows_list(events[event].tier, lists.players_in(event))
      and tournament.lists_its_qualifiers(events[event].tier, lists.players_in(event))
      and every player: PlayerId {
        tournament.appearances(player) == Int(lists.event_of(player) == event)
      }
  }
}

// Whether a result is the one that a player earned: the event that accepted them, the round that
// they reached there, and that round's points. A player who wasn't accepted earns none.
pub spec fn Played.awards(self, player: PlayerId, earned: Result?) -> Bool {
  event = @entries.event_of(player) else return earned is none
  tournament = @tournaments.get(event) else return earned is none
  result = earned else return false
  tier = events_in(@week)[event].tier
  result.week == @week
    and result.event == event
    and tournament.ended_at(player, result.stage)
    and result.points == tier.points(result.stage, tournament.qualifiers.has(player))
}

// Whether a player's record is the one from `before`, with only what they earned added to it.
pub spec fn Played.extends(self, player: PlayerId, before: [Result], record: [Result]) -> Bool {
  if record == before { return @awards(player, none) }
  record.size == before.size + 1
    and before.is_prefix_of(record)
    and @awards(player, record[before.size])
}

pub type Tour {
  rng: Rng,
  pub players: List<Player>,
  pub readonly rankings: Rankings,

  // The lists whose deadline has passed, starting with this week's. Later ones don't exist yet.
  closed: List<Entries>,

  // For each week of the season, each event's cut when its entries last closed.
  cuts: List<List<Cut>>,
  pub readonly last_week: Played? = none,
}
  claim @closed.size == deadline_weeks and @cuts.size == weeks_in_year

// Returns a tour on which nobody has played yet.
pub fn Tour.new(seed: i128, size: Size) -> Tour {
  var rng = random.new(seed), people = List<Player>()
  for _ in 0..size {
    age = rng.between(debut_age, retirement_age - 1)
    people.push(new_player(edit rng, age, people))
  }

  // With no points to go by, the first rankings are in order of id.
  people.sort_by(player => -player.level())
  Tour {
    rng,
    players: people,
    rankings: Rankings.new(size),
    closed: List.filled(deadline_weeks, entries.close([], [], [])),
    cuts: List.filled(weeks_in_year, List<Cut>()),
  }
}

pub fn Tour.week(self) -> Week { @rankings.monday }

// Returns none until the week's deadline has passed.
pub fn Tour.entries_for(self, week: Week) -> read Entries? {
  claim (result is not none) == (@week() <= week < @week() + 2)

  @closed.get(week - @week())
}

pub fn Tour.latest_cut(self, week: Week, event: Size) -> Cut? {
  @cuts[number_of(week) - 1].get(event)
}

pub fn Tour.withdraw(edit self, player: PlayerId, week: Week) {
  // This takes one player off one list, and changes nothing else.
  claim identical(self, Tour { ..old self, closed: @closed })
  claim every at, lists in @closed {
    lists.players == (old @closed)[at].players and every each: PlayerId {
      is_out = each == player and @week() + at == week
      lists.event_of(each) == if is_out { none } else { (old @closed)[at].event_of(each) }
    }
  }

  @closed[week - @week()].withdraw(player)
}

// Whether the rankings, cuts and lists are as they were `before`, unless this player has left one.
pub spec fn Tour.at_most_withdrew(self, player: PlayerId, before: Tour) -> Bool {
  @rankings == before.rankings and @cuts == before.cuts and every at, lists in @closed {
    earlier = before.closed[at]
    lists.players == earlier.players and every each: PlayerId {
      lists.event_of(each) == earlier.event_of(each)
        or (each == player and lists.event_of(each) is none)
    }
  }
}

// Whether the date, rankings, cuts, lists, results and luck to come are all as they were `before`.
pub spec fn Tour.differs_only_in_players(self, before: Tour) -> Bool {
  identical(self, Tour { ..before, players: @players })
}

// Closes the entries that are due, plays this week's tournaments and publishes the next rankings.
pub fn Tour.play_week(edit self, managed: Instructions?) {
  claim @week() == (old self).week() + 1
  claim @last_week is some(played) and played.week == (old self).week()

  // Each record gains just the result that was earned, unless it's a rival's who has retired.
  claim @rankings.records.size == (old @rankings).records.size
  claim @last_week is some(played) and every player, record in @rankings.records {
    before = (old @rankings).records[player]
    may_retire = number_of(played.week) == 52 and player != managed?.player
    (may_retire and record.is_empty()) or played.extends(player, before, record)
  }

  // The lists for two weeks ahead are drawn up on the rankings from before this week's results.
  claim @has_closed_on((old @rankings).lines, managed)
  claim @has_published_cuts((old self).week() + 2, @closed[1], old @cuts)

  // A list keeps that order until it's played, and only an injury takes a player off it here.
  claim @closed[0].players == (old @closed)[1].players
  claim every id, player in @players {
    @closed[0].event_of(id)
      == if player.body.is_injured() { none } else { (old @closed)[1].event_of(id) }
  }

  claim @last_week is some(played) and played.entries == (old @closed)[0]

  newest = @close_entries(managed)
  week = @week()
  @closed.push(newest)
  lists = @closed.remove(0)
  tournaments = play_events(edit @rng, edit @players, events_in(week), lists)
  played = Played { week, entries: lists, tournaments }
  @recover(played, managed)

  leaving = if number_of(week) == weeks_in_year { @end_season(managed?.player) } else { [] }
  @rankings.advance(played.results(@players.size), leaving)
  @last_week = played
  withdraw_injured(edit @closed[0], @players)
}

fn withdraw_injured(edit lists: Entries, people: [Player]) {
  claim lists.players == old lists.players
  claim every id, player in people {
    lists.event_of(id) == if player.body.is_injured() { none } else { (old lists).event_of(id) }
  }

  for id, player in people {
    invariant every each: PlayerId {
      is_out = each < id and people[each].body.is_injured()
      lists.event_of(each) == if is_out { none } else { (old lists).event_of(each) }
    }

    if player.body.is_injured() { lists.withdraw(id) }
  }
}

// Whether the newest lists are in the order of these rankings, and follow the user's wishes.
pub spec fn Tour.has_closed_on(self, rankings: [Standing], managed: Instructions?) -> Bool {
  lists = @closed[1]
  lists.players == rankings.map(line => line.player)
    and if managed is some(told) {
      lists.grants(told.player, told.wishes, events_in(@week() + 1).map(event => event.tier))
    }
}

fn Tour.close_entries(edit self, managed: Instructions?) -> Entries {
  claim @has_published_cuts(@week() + 2, result, old @cuts)
  claim result.players == @rankings.lines.map(line => line.player)
  claim if managed is some(told) {
    result.grants(told.player, told.wishes, events_in(@week() + 2).map(event => event.tier))
  }

  week = @week() + deadline_weeks
  events = events_in(week)
  var wishes = List.filled(@players.size, List<Wish>())
  for at, line in @rankings.lines {
    invariant if managed is some(told) {
      every done in 0..at {
        if @rankings.lines[done].player == told.player {
          told.player < wishes.size and wishes[told.player] == told.wishes
        }
      }
    }

    wishes[line.player] = if managed is some(told) and told.player == line.player {
      told.wishes
    } else {
      rivals.choose(edit @rng, @players[line.player], at + 1, events)
    }
  }

  lists = entries.close(@rankings.lines, wishes, events.map(event => event.tier))
  @cuts[number_of(week) - 1] = List.filled_by(events.size, at => cut_of(lists, at, events[at].tier))
  lists
}

// Whether `cut` is the ranking of the player who took the last of an event's first `places`.
spec fn is_last_in(cut: Int?, places: Int, lists: Entries, event: Size) -> Bool {
  rank = cut else return lists.taken_by_top(lists.players.size, event) < places
  lists.taken_by_top(rank, event) == places and lists.taken_by_top(rank - 1, event) < places
}

spec fn Cut.describes(self, lists: Entries, event: Size, tier: Tier) -> Bool {
  direct = tier.main_draw - tier.qualifiers
  is_last_in(@direct, direct, lists, event)
    and is_last_in(@qualifying, direct + tier.qualifying_draw, lists, event)
}

// Whether a week's cuts describe its lists, and every other week's are as they were `before`.
spec fn Tour.has_published_cuts(self, week: Week, lists: Entries, before: [List<Cut>]) -> Bool {
  slot = number_of(week) - 1
  @cuts == before.with_item_at(slot, @cuts[slot])
    and @cuts[slot].size == events_in(week).size
    and every event, cut in @cuts[slot] { cut.describes(lists, event, events_in(week)[event].tier) }
}

pub fn cut_of(lists: Entries, event: Size, tier: Tier) -> Cut {
  claim result.describes(lists, event, tier)

  list = lists.list(event)
  Cut {
    direct: list.get(tier.direct_places() - 1)?.rank,
    qualifying: list.get(tier.places() - 1)?.rank,
  }
}

fn play_events(
  edit rng: Rng,
  edit people: [Player],
  events: [Event],
  lists: Entries,
) -> List<Tournament> {
  claim are_fair(result, events, lists)

  var tournaments = List<Tournament>(), luck = random.new(rng.next())
  for index, event in events {
    tournament = draws.play_tournament(
      edit rng,
      event.tier,
      lists.players_in(index),
      (a, b, stage) => {
        lead = people[a].strength(event.surface) - people[b].strength(event.surface)
        outcome = tennis.play_match(edit luck, lead, sets_to_win(event.tier, stage))
        people[a].body.play(outcome.score)
        people[b].body.play(outcome.score)
        outcome
      },
    )

    tournaments.push(tournament)
  }

  tournaments
}

fn sets_to_win(tier: Tier, stage: Stage) -> Int {
  if tier == :major and not stage.is_qualifying() { 3 } else { 2 }
}

// Returns what each player earned, or none for those who didn't play.
fn Played.results(self, players: Size) -> List<Result?> {
  claim result.size == players
  claim every player, earned in result { @awards(player, earned) }

  var earned = List<Result?>.filled(players, none)
  for event, tournament in @tournaments {
    // The players of the earlier events have their results, and nobody else has one yet.
    invariant earned.size == players
    invariant every player, each in earned {
      if @entries.event_of(player) is some(own) and own < event {
        @awards(player, each)
      } else {
        each is none
      }
    }

    tier = tier_of(@week, event)
    finishes = tournament.finishes()
    for done, finish in finishes {
      invariant earned.size == players
      invariant every player, each in earned {
        is_done = (@entries.event_of(player) is some(own) and own < event)
          or finishes[..done].count(other => other.player == player) > 0
        if is_done { @awards(player, each) } else { each is none }
      }

      prove finishes.count(other => other.player == finish.player) >= 1
      points = tier.points(finish.stage, has_qualified: tournament.qualifiers.has(finish.player))
      earned[finish.player] = Result { week: @week, event, stage: finish.stage, points }
    }
  }

  earned
}

fn Tour.recover(edit self, played: Played, managed: Instructions?) {
  var matches = List<Size>.filled(@players.size, 0)
  for tournament in played.tournaments {
    for each in tournament.matches {
      matches[each.winner] += 1
      matches[each.loser] += 1
    }
  }

  for id, edit player in @players {
    var effort = Effort.resting_at_home
    if managed is some(told) and told.player == id {
      effort = told.effort
    } else if matches[id] > 0 {
      player.body.tire(rivals_travel_fatigue)
    }

    player.body.end_week(edit @rng, if matches[id] > 0 { :competing } else { effort }, matches[id])
    player.drift_form(edit @rng)
  }
}

// Everyone gets a year older, and newcomers replace the rivals who retire, whose ids are returned.
// The season's first weeks have no events, so no entry list holds those ids.
fn Tour.end_season(edit self, managed: PlayerId?) -> List<PlayerId> {
  claim every id in result { id != managed }

  var retired = List<PlayerId>()
  for id in 0..@players.size {
    @players[id].age += 1
    if @players[id].age >= retirement_age and id != managed {
      @players[id] = new_player(edit @rng, debut_age, @players)
      retired.push(id)
    }
  }

  retired
}
