// What each finish in an event would earn, and what that would do to the ranking.
import unicode
import ./calendar { Week, events_in, tier_of }
import ./career { Career }
import ./defense
import ./money { dollars }
import ./orders { Choice }
import ./prospects { prospect_in }
import ./ranking { PlayerId, Result, Standing }
import ./tiers { Stage, Tier }
import ./tour { Played }
import ./words

// An event that the player might play, starting in the main draw or else in qualifying.
pub data Start { week: Week, event: Size, is_direct: Bool }

fn Start.tier(self) -> Tier { tier_of(@week, @event) }

// Returns each way that it could end, the lowest first.
pub fn Start.finishes(self) -> List<Stage> {
  @tier().stages().filter(stage => not (@is_direct and stage.is_qualifying()))
}

pub fn Start.result_at(self, stage: Stage) -> Result {
  has_qualified = not @is_direct and not stage.is_qualifying()
  Result { week: @week, event: @event, stage, points: @tier().points(stage, has_qualified) }
}

// What a player earns is just what was supposed for that finish, from the draw that they began in.
pub proof fn earns_what_was_supposed(played: Played, player: PlayerId, earned: Result) {
  require played.awards(player, earned)
  claim earned == start_of(played, player, earned.event).result_at(earned.stage)
}

spec fn start_of(played: Played, player: PlayerId, event: Size) -> Start {
  places = events_in(played.week)[event].tier.direct_places()
  is_direct = played.entries.players_in(event).first_items(places).has(player)
  Start { week: played.week, event, is_direct }
}

// Returns the player's line in the rankings on a Monday, if these were their only new results.
pub fn standing_with(career: Career, supposed: [Result], monday: Week) -> Standing {
  ranking.standing(career.id, career.results() + supposed, monday)
}

pub fn worth_page(career: Career, choice: Choice) -> Text {
  week = career.week_of(choice)
  event = choice.wish.event
  is_direct = choice.wish.direct_only or prospect_in(career, week, event) == :direct
  start = Start { week, event, is_direct }
  var rows: List<List<Text>> = [["Round", "Prize", "Earns", "Total", "Change", "Rank"]]
  for stage in start.finishes() {
    earned = start.result_at(stage)
    line = standing_with(career, [earned], week + 1)
    rows.push([
      "{stage.short}",
      dollars(start.tier().prize(stage)),
      "{earned.points}",
      "{line.points}",
      words.signed(line.points - career.points()),
      "{defense.rank_with(career, line)}",
    ])
  }

  draw = if is_direct { "the main draw" } else { "qualifying" }
  "{words.event_name(week, event)}, {words.week_name(week, career.week())}, from {draw}:\n"
    + unicode.format_table(rows, [:left, :right, :right, :right, :right, :right])
    + "Total is your points on the Monday after, if you win nothing before then.\n"
    + "Change is from today's points, and Rank is where that would rank today.\n"
}
