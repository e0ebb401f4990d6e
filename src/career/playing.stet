// Plays a week, and keeps what the bulletin and the history will say of it.
part of career

// What happened in the week just played, and how things stood before it.
pub data Report {
  week: Week,
  engagement: Engagement,
  statement: Statement,
  rank_before: Int,
  points_before: Int,
  best_rank_before: Int,
  condition_before: Condition,

  // The coming week's event, if an injury has just taken the player off its list.
  forced_out_of: Size?,

  // The goal, if its entries have just closed.
  closed_goal: Goal?,
}

fn Career.play_week(edit self) {
  require @checkpoints.is_empty()
  claim @follows_week(old self)

  week = @week()
  rank_before = @rank()
  points_before = @points()
  condition_before = @player().body.condition
  next_event = @accepted_in(week + 1)
  closed_goal = if @goal?.deadline() == week { @goal.take() } else { none }

  itinerary = @itinerary(week, @engagement(week), @location)
  @location = itinerary.location
  @tour.players[@id].body.tire(itinerary.trip.fatigue)
  coaching.fade(edit @tour.players[@id])
  if itinerary.engagement is :off(:train(surface, _)) {
    coaching.train(edit @tour.players[@id], surface, @coach, is_home: @location.town is none)
  }

  wishes = @wishes_for(week + deadline_weeks)
  @tour.play_week(Instructions { player: @id, wishes, effort: itinerary.effort() })
  _ = @plans.swap_remove(week)

  if @result_in(week) is some(result) {
    @account.post(Line { item: :prize, amount: result.prize() })
  }

  for line in itinerary.lines { @account.post(line) }
  forced_out_of = if @accepted_in(week + 1) is none { next_event } else { none }
  @report = Report {
    week,
    engagement: itinerary.engagement,
    statement: @account.issue_statement(),
    rank_before,
    points_before,
    best_rank_before: @best_rank,
    condition_before,
    forced_out_of,
    closed_goal,
  }

  @best_rank = min(@best_rank, @rank())
  if number_of(week) == weeks_in_year { @season_ends.push(@season_end()) }
}

// Whether this career is one week on from `before`.
spec fn Career.follows_week(self, before: Career) -> Bool {
  played = @tour.last_week else return false
  statement = @report?.statement else return false
  closing = before.week() + 2
  lists = @tour.entries_for(closing) else return false

  // The user's entry is decided by their own wishes, and the rankings of the deadline's Monday.
  is_entry_fair = lists.players == before.tour.rankings.lines.map(line => line.player)
    and lists.grants(@id, before.wishes_for(closing), events_in(closing).map(event => event.tier))

  // The statement explains every dollar since the last one.
  is_cash_explained = statement.opening == before.account.opening
    and statement.opening + statement.lines.sum(line => line.amount) == statement.closing
    and statement.closing == @account.balance

  @id == before.id
    and @week() == before.week() + 1
    and is_entry_fair
    and is_cash_explained
    and played.extends(@id, before.results(), @results())
}

fn Itinerary.effort(self) -> Effort {
  match @engagement {
    :tournament(_) | :off(:league) => :competing
    :off(:train(_, _)) => :working
    :off(:rest(_)) => if @location.town is none { :resting_at_home } else { :resting_away }
  }
}

pub data SeasonEnd { rank: Int, points: Int, cash: Int }

pub fn Career.season_end(self) -> SeasonEnd {
  SeasonEnd { rank: @rank(), points: @points(), cash: @account.balance }
}

pub fn Career.has_just_ended_season(self) -> Bool {
  number_of(@week()) == 1 and @week() > first_week
}
