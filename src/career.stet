// The user's player: their plans, their whereabouts and their money. This file has a career's
// state, and answers questions about it. Only its parts change it.
part career/obeying, career/undo, career/costs, career/playing, career/ending

import ./body { Condition, Effort }
import ./calendar {
  Week, WeekNumber, event_at, events_in, next_week_numbered, number_of, tier_of, town_of,
  weeks_in_year,
}
import ./coaching { Coach }
import ./entries { Wish }
import ./money { Account, Line, Statement }
import ./orders { Activity, Base, Choice, Order, Refusal }
import ./players { Player, retirement_age }
import ./ranking { PlayerId, Result }
import ./tour { Instructions, Tour, deadline_weeks }
import ./travel { Location, Style, Trip }

const tour_size = 500
const starting_rank = 200
const starting_age = 24
const starting_cash = 3000
const starting_practice = 25

// The tour plays this long before the user arrives, so that every ranking has been earned.
pub const first_week = 2 * weeks_in_year

pub type Plan = enter(List<Wish>) | off(Activity)

// What the player does in a week, once the entry lists and any injury have had their say.
pub type Engagement = tournament(event: Size) | off(Activity)

// A cut that the user is aiming for. It enters nothing.
pub data Goal { week: Week, wish: Wish }

pub fn Goal.town(self) -> Str { town_of(@week, @wish.event) }

// Returns the week on whose Monday the entries close.
pub fn Goal.deadline(self) -> Week { @week - deadline_weeks }

pub type Career {
  // The seed and the journal, which has every order that was obeyed and not undone, decide all the
  // rest.
  pub readonly seed: u64,
  pub readonly journal: List<Order> = [],

  // There's one for each order since the last that was final.
  checkpoints: List<Checkpoint> = [],

  pub readonly tour: Tour,
  pub readonly id: PlayerId,
  pub readonly account: Account,
  pub readonly location: Location,
  pub readonly style: Style = :budget,
  pub readonly coach: Coach = :nobody,
  pub readonly plans: Map<Week, Plan> = Map(),
  pub readonly goal: Goal? = none,
  pub readonly report: Report? = none,
  pub readonly best_rank: Int = starting_rank,
  pub readonly season_ends: List<SeasonEnd> = [],
}
  // The next bulletin's statement starts where the last one's ended, so none goes unreported.
  claim @account.opening == (@report?.statement.closing else starting_cash)

  // The tour knows nothing of coaches, so the player carries the guidance into each match.
  claim @tour.players[@id].guidance == @coach.guidance

  // A goal never outlasts its entries.
  claim if @goal is some(goal) { goal.week >= @tour.week() + 2 }

  // Both will still hold after an undo.
  claim every before in @checkpoints {
    before.account.opening == @account.opening
      and if before.goal is some(goal) { goal.week >= @tour.week() + 2 }
  }

  // Every checkpoint has its order.
  claim @checkpoints.size <= @journal.size

pub fn Career.new(seed: u64) -> Career {
  var world = Tour.new(seed, tour_size)
  for _ in 0..first_week { world.play_week(none) }
  id = world.rankings.lines[starting_rank - 1].player

  // Whoever is ranked there may have been lucky or unlucky. Every career starts with a player who
  // is just as good as the ranking says.
  par = world.players.map(player => player.level()).sorted().reversed()[starting_rank - 1]
  edit player = world.players[id]
  player.age = starting_age
  player.talent += par - starting_practice - player.level()
  player.practice = [100 * starting_practice; 3]
  player.guidance = Coach.nobody.guidance
  player.body.condition = :fit
  location = Location { country: player.home, town: none }
  Career { seed, tour: world, id, account: Account.new(starting_cash), location }
}

pub fn Career.week(self) -> Week { @tour.week() }
pub fn Career.player(self) -> read Player { @tour.players[@id] }
pub fn Career.rank(self) -> Int { @tour.rankings.rank_of(@id) }
pub fn Career.results(self) -> [Result] { @tour.rankings.records[@id] }

pub fn Career.points(self) -> Int {
  claim result == ranking.standing(@id, @results(), @week()).points

  @tour.rankings.points_of(@id)
}

pub fn Career.result_in(self, week: Week) -> Result? {
  @results().last_where(result => result.week == week)
}

pub fn Career.week_numbered(self, number: WeekNumber) -> Week {
  next_week_numbered(number, @week())
}

// Returns a choice's week, or fails if that week has no such event.
pub fn Career.week_of(self, choice: Choice) -> Week fails Refusal {
  week = @week_numbered(choice.week)
  if choice.wish.event >= events_in(week).size { fail Refusal.no_such_event(choice) }
  week
}

pub fn Career.is_open(self, week: Week) -> Bool {
  // While a week can still be entered, it has no entry list that a screen could show.
  claim if result { @tour.entries_for(week) is none }

  week >= @week() + deadline_weeks
}

// Returns the event whose entry list the player is on.
pub fn Career.accepted_in(self, week: Week) -> Size? { (try @tour.entries_for(week)).event_of(@id) }

// Returns how many withdrawals would put the player in the main draw of the event that accepted
// them, or 0 if they're in it.
pub fn Career.places_off_main_draw(self, week: Week, event: Size) -> Int {
  // It's how many too many got in, counting down the rankings as far as the player.
  claim @tour.entries_for(week) is some(lists)
    and lists.players.find(@id) is some(above)
    and result
      == max(lists.taken_by_top(above, event) + 1 - events_in(week)[event].tier.direct_places(), 0)

  lists = @tour.entries_for(week) else panic("an accepted player is on a closed list")
  position = lists.players_in(event).find(@id) else panic("the player is on this list")
  max(position + 1 - tier_of(week, event).direct_places(), 0)
}

pub fn Career.wishes_for(self, week: Week) -> List<Wish> {
  if @plans.get(week) is some(:enter(wishes)) { wishes } else { [] }
}

// Returns the week whose entries closed as the last one was played.
pub fn Career.just_closed(self) -> Week { @week() + deadline_weeks - 1 }

// Whether every choice for that week was turned down.
pub fn Career.has_missed_cut(self) -> Bool {
  not @wishes_for(@just_closed()).is_empty() and @accepted_in(@just_closed()) is none
}

pub fn Career.is_injured_in(self, week: Week) -> Bool {
  @player().body.condition is :injured(_, weeks_out) and week < @week() + weeks_out
}

// Returns a week's choices while they wait for its deadline, unless an injury rules the week out.
pub fn Career.pending_wishes(self, week: Week) -> List<Wish> {
  if @is_open(week) and not @is_injured_in(week) { @wishes_for(week) } else { [] }
}

// An entry only counts here once it has been accepted.
pub fn Career.engagement(self, week: Week) -> Engagement {
  if @is_injured_in(week) {
    base = if @plans.get(week) is some(:off(activity)) { base_of(activity) } else { :home }
    return :off(:rest(base))
  }

  if @accepted_in(week) is some(event) { return :tournament(event) }
  :off(if @plans.get(week) is some(:off(activity)) { activity } else { :rest(:home) })
}

table base_of(activity: Activity) -> Base {
  :rest(base) or :train(_, base) => base
  :league                        => :home
}
