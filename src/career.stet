// The user's player: their plans, their whereabouts and their money.
part career/obeying, career/undo

import ./body { Condition, Effort }
import ./calendar { Week, WeekNumber, events_in, next_week_numbered, number_of, weeks_in_year }
import ./coaching { Coach }
import ./entries { Wish }
import ./money { Account, Line, Statement }
import ./orders { Activity, Base, Choice, Order, Refusal }
import ./players { Player, retirement_age }
import ./ranking { PlayerId, Result }
import ./tennis { Strength }
import ./tour { Instructions, Tour, deadline_weeks }
import ./travel { Location, Style, Trip }

const tour_size = 500
const starting_rank = 200
const starting_age = 24
const starting_cash = 3000
const starting_practice = 25
pub const living_cost = 350
pub const withdrawal_fine = 500
pub const overdraft_limit = 4000

// The tour plays this long before the user arrives, so that every ranking has been earned.
pub const first_week = 2 * weeks_in_year

pub type Plan = enter(List<Wish>) | off(Activity)

// What the player does in a week, once the entry lists and any injury have had their say.
pub type Engagement = tournament(event: Size) | off(Activity)

// A cut that the user is aiming for. It enters nothing.
pub data Goal { week: Week, wish: Wish }

// Returns the week on whose Monday the entries close.
pub fn Goal.deadline(self) -> Week { @week - deadline_weeks }

// What happened in the week just played, and how things stood before it.
pub data Report {
  week: Week,
  engagement: Engagement,
  statement: Statement,
  rank_before: Int,
  points_before: Int,
  best_rank_before: Int,
  condition_before: Condition,

  // The coming week's event, if an injury has just taken the player off its list.
  forced_out_of: Size?,

  // The goal, if its entries have just closed.
  closed_goal: Goal?,
}

pub data SeasonEnd { rank: Int, points: Int, cash: Int }
pub type Ending = broke | retired

pub type Career {
  // The seed and the journal, which has every order that was obeyed and not undone, decide all the
  // rest.
  pub readonly seed: u64,
  pub readonly journal: List<Order> = [],

  // There's one for each order since the last that was final.
  checkpoints: List<Checkpoint> = [],

  pub readonly tour: Tour,
  pub readonly id: PlayerId,
  pub readonly account: Account,
  pub readonly location: Location,
  pub readonly style: Style = :budget,
  pub readonly coach: Coach = :nobody,
  pub readonly plans: Map<Week, Plan> = Map(),
  pub readonly goal: Goal? = none,
  pub readonly report: Report? = none,
  pub readonly best_rank: Int = starting_rank,
  pub readonly season_ends: List<SeasonEnd> = [],
}
  // The next bulletin's statement starts where the last one's ended, so none goes unreported.
  claim @account.opening == (@report?.statement.closing else starting_cash)

  // A goal never outlasts its entries.
  claim if @goal is some(goal) { goal.week >= @tour.week() + 2 }

  // Both will still hold after an undo.
  claim every before in @checkpoints {
    before.account.opening == @account.opening
      and if before.goal is some(goal) { goal.week >= @tour.week() + 2 }
  }

  // Every checkpoint has its order.
  claim @checkpoints.size <= @journal.size

pub fn Career.new(seed: u64) -> Career {
  var world = Tour.new(seed, tour_size)
  for _ in 0..first_week { world.play_week(none) }
  id = world.rankings.lines[starting_rank - 1].player

  // Whoever is ranked there may have been lucky or unlucky. Every career starts with a player who
  // is just as good as the ranking says.
  par = world.players.map(player => player.level()).sorted().reversed()[starting_rank - 1]
  edit player = world.players[id]
  player.age = starting_age
  player.talent += par - starting_practice - player.level()
  player.practice = [100 * starting_practice; 3]
  player.body.condition = :fit
  location = Location { country: player.home, town: none }
  Career { seed, tour: world, id, account: Account.new(starting_cash), location }
}

pub fn Career.week(self) -> Week { @tour.week() }
pub fn Career.player(self) -> read Player { @tour.players[@id] }
pub fn Career.rank(self) -> Int { @tour.rankings.rank_of(@id) }
pub fn Career.results(self) -> [Result] { @tour.rankings.records[@id] }

pub fn Career.points(self) -> Int {
  claim result == ranking.standing(@id, @results(), @week()).points

  @tour.rankings.points_of(@id)
}

pub fn Career.week_numbered(self, number: WeekNumber) -> Week {
  next_week_numbered(number, @week())
}

pub fn Career.is_open(self, week: Week) -> Bool {
  // While a week can still be entered, it has no entry list that a screen could show.
  claim if result { @tour.entries_for(week) is none }

  week >= @week() + deadline_weeks
}

// Returns the event whose entry list the player is on.
pub fn Career.accepted_in(self, week: Week) -> Size? { (try @tour.entries_for(week)).event_of(@id) }

// Returns how many withdrawals would put the player in the main draw of the event that accepted
// them, or 0 if they're in it.
pub fn Career.places_off_main_draw(self, week: Week, event: Size) -> Int {
  // It's how many too many got in, counting down the rankings as far as the player.
  claim @tour.entries_for(week) is some(lists)
    and lists.players.find(@id) is some(above)
    and result
      == max(lists.taken_by_top(above, event) + 1 - events_in(week)[event].tier.direct_places(), 0)

  lists = @tour.entries_for(week) else panic("an accepted player is on a closed list")
  position = lists.players_in(event).find(@id) else panic("the player is on this list")
  max(position + 1 - events_in(week)[event].tier.direct_places(), 0)
}

pub fn Career.wishes_for(self, week: Week) -> List<Wish> {
  if @plans.get(week) is some(:enter(wishes)) { wishes } else { [] }
}

// Returns the week whose entries closed as the last one was played.
pub fn Career.just_closed(self) -> Week { @week() + deadline_weeks - 1 }

// Whether every choice for that week was turned down.
pub fn Career.has_missed_cut(self) -> Bool {
  not @wishes_for(@just_closed()).is_empty() and @accepted_in(@just_closed()) is none
}

// Whether this career is one week on from `before`.
spec fn Career.follows_week(self, before: Career) -> Bool {
  played = @tour.last_week else return false
  statement = @report?.statement else return false
  closing = before.week() + 2
  lists = @tour.entries_for(closing) else return false

  // The user's entry is decided by their own wishes, and the rankings of the deadline's Monday.
  is_entry_fair = lists.players == before.tour.rankings.lines.map(line => line.player)
    and lists.grants(@id, before.wishes_for(closing), events_in(closing).map(event => event.tier))

  // The statement explains every dollar since the last one.
  is_cash_explained = statement.opening == before.account.opening
    and statement.opening + statement.lines.sum(line => line.amount) == statement.closing
    and statement.closing == @account.balance

  @id == before.id
    and @week() == before.week() + 1
    and is_entry_fair
    and is_cash_explained
    and played.extends(@id, before.results(), @results())
}

// A club pays more for a bigger name, as far as its budget goes. For a later week, this supposes
// that the player wins no more points.
pub fn Career.league_fee(self, week: Week) -> Int {
  min(300 + 3 * ranking.standing(@id, @results(), week).points, 1500)
}

pub fn Career.is_injured_in(self, week: Week) -> Bool {
  @player().body.condition is :injured(_, weeks_out) and week < @week() + weeks_out
}

// Returns a week's choices while they wait for its deadline, unless an injury rules the week out.
pub fn Career.pending_wishes(self, week: Week) -> List<Wish> {
  if @is_open(week) and not @is_injured_in(week) { @wishes_for(week) } else { [] }
}

// An entry only counts here once it has been accepted.
pub fn Career.engagement(self, week: Week) -> Engagement {
  if @is_injured_in(week) {
    base = if @plans.get(week) is some(:off(activity)) { base_of(activity) } else { :home }
    return :off(:rest(base))
  }

  if @accepted_in(week) is some(event) { return :tournament(event) }
  :off(if @plans.get(week) is some(:off(activity)) { activity } else { :rest(:home) })
}

pub fn Career.trip(self, from: Location, to: Location) -> Trip {
  alone = travel.trip(from, to, @style)
  Trip { ..alone, fare: if @coach.travels { 2 * alone.fare } else { alone.fare } }
}

table base_of(activity: Activity) -> Base {
  :rest(base) or :train(_, base) => base
  :league                        => :home
}

// Where a week is spent, how the player gets there, and what it all costs, before any prize money.
pub data Itinerary { engagement: Engagement, location: Location, trip: Trip, lines: List<Line> }

pub fn Career.itinerary(self, week: Week, engagement: Engagement, from: Location) -> Itinerary {
  location = match engagement {
    :tournament(event) => travel.venue(events_in(week)[event])
    :off(activity) if base_of(activity) == :away => from
    :off(_) => Location { country: @player().home, town: none }
  }

  trip = @trip(from, location)
  lines = [
    Line { item: :league, amount: if engagement == :off(:league) { @league_fee(week) } else { 0 } },
    Line { item: :fares, amount: -trip.fare },
    Line { item: :hotel, amount: -trip.hotel },
    Line { item: :coach, amount: -@coach.fee },
    Line { item: :living, amount: -living_cost },
  ]

  Itinerary { engagement, location, trip, lines: lines.filter(line => line.amount != 0) }
}

fn Itinerary.effort(self) -> Effort {
  match @engagement {
    :tournament(_) | :off(:league) => :competing
    :off(:train(_, _)) => :working
    :off(:rest(_)) => if @location.town is none { :resting_at_home } else { :resting_away }
  }
}

fn Career.play_week(edit self) {
  require @checkpoints.is_empty()
  claim @follows_week(old self)

  week = @week()
  rank_before = @rank()
  points_before = @points()
  condition_before = @player().body.condition
  next_event = @accepted_in(week + 1)
  closed_goal = if @goal?.deadline() == week { @goal.take() } else { none }

  itinerary = @itinerary(week, @engagement(week), @location)
  @location = itinerary.location
  @tour.players[@id].body.tire(itinerary.trip.fatigue)
  coaching.fade(edit @tour.players[@id])
  if itinerary.engagement is :off(:train(surface, _)) {
    coaching.train(edit @tour.players[@id], surface, @coach, is_home: @location.town is none)
  }

  wishes = @wishes_for(week + deadline_weeks)
  @tour.play_week(Instructions { player: @id, wishes, effort: itinerary.effort() })
  _ = @plans.swap_remove(week)

  if @result_in(week) is some(result) {
    @account.post(Line {
      item: :prize,
      amount: events_in(week)[result.event].tier.prize(result.stage),
    })
  }

  for line in itinerary.lines { @account.post(line) }
  forced_out_of = if @accepted_in(week + 1) is none { next_event } else { none }
  @report = Report {
    week,
    engagement: itinerary.engagement,
    statement: @account.issue_statement(),
    rank_before,
    points_before,
    best_rank_before: @best_rank,
    condition_before,
    forced_out_of,
    closed_goal,
  }

  @best_rank = min(@best_rank, @rank())
  if number_of(week) == weeks_in_year { @season_ends.push(@season_end()) }
}

pub fn Career.result_in(self, week: Week) -> Result? {
  @results().last_where(result => result.week == week)
}

pub fn Career.season_end(self) -> SeasonEnd {
  SeasonEnd { rank: @rank(), points: @points(), cash: @account.balance }
}

pub fn Career.has_just_ended_season(self) -> Bool {
  number_of(@week()) == 1 and @week() > first_week
}

// The bank only looks at the weekly statement, so a fine can still be made good by a prize.
pub fn Career.ending(self) -> Ending? {
  if (try @report).statement.closing < -overdraft_limit { return :broke }
  if @player().age >= retirement_age { :retired } else { none }
}
