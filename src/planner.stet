// The screens for planning ahead: the calendar, and what the current plans will cost.
import unicode
import ./calendar { Week, WeekNumber, code_of, events_in, number_of, weeks_in_year }
import ./career { Career, Engagement, Itinerary, overdraft_limit }
import ./defense
import ./entries { Wish }
import ./money { dollars }
import ./prospects { latest_cut, prospect_in }
import ./tiers { first_round }
import ./tour { deadline_weeks }
import ./travel { Location }
import ./words

const calendar_weeks = 4
const least_plan_weeks = 8

// Returns where the current plans put the player just before a week.
fn location_before(career: Career, week: Week) -> Location {
  var location = career.location
  for each in career.week()..week {
    location = planned_itinerary(career, each, location).location
  }

  location
}

// With no weeks given, this shows the next few that can still be entered.
pub fn calendar_page(career: Career, numbers: [WeekNumber]) -> Text {
  var weeks = numbers.map(number => career.week_numbered(number))
  if weeks.is_empty() {
    open = List.filled_by(weeks_in_year - deadline_weeks, at => career.week() + deadline_weeks + at)
    weeks = open.filter(week => not events_in(week).is_empty()).first_items(calendar_weeks)
  }

  weeks.map(week => week_page(career, week)).join("") + """

    Cut is the lowest ranking that got into the main draw / into qualifying: last
    year's, until entries close. You is what that would mean at {words.ordinal(career.rank())}, or
    once they have closed, at your ranking on the day of the deadline.

    """
}

fn week_page(career: Career, week: Week) -> Text {
  var title = words.week_name(week, career.week())
  if not career.is_open(week) { title.add(", entries closed") }
  if defense.to_defend(career, week) is some(result) {
    title.add(", defending {result.points} from {events_in(week)[result.event].town}")
  }

  if events_in(week).is_empty() { return "\nNo tournaments in {title}.\n" }

  from = location_before(career, week)
  var rows: List<List<Text>> = [["", "", "", "", "Cut", "You", "Fare"]]
  for index, event in events_in(week) {
    cut = latest_cut(career, week, index)
    is_chosen = if career.is_open(week) {
      career.wishes_for(week).any(wish => wish.event == index)
    } else {
      career.accepted_in(week) == index
    }

    rows.push([
      "{code_of(week, index)}{if is_chosen { "*" } else { "" }}",
      "{event.town}, {event.country.code}",
      "{event.tier.title}",
      "{event.surface.name}",
      "{cut_text(cut.direct)} / {cut_text(cut.qualifying)}",
      "{prospect_in(career, week, index).name}",
      dollars(career.trip(from, travel.venue(event)).fare),
    ])
  }

  "\nIn {title}:\n"
    + unicode.format_table(rows, [:left, :left, :left, :left, :right, :left, :right])
}

pub fn cut_text(rank: Int?) -> Text {
  if rank is some(last) { "{last}" } else { "any" }
}

// Until a week's entries close, the plan supposes the first choice that the calendar allows.
pub fn planned_engagement(career: Career, week: Week) -> Engagement {
  // An event that would mean qualifying is only supposed if the player would play its qualifying.
  claim if result is :tournament(event) and career.is_open(week) {
    prospect_in(career, week, event) == :direct
      or career.wishes_for(week).has(Wish { event, direct_only: false })
  }

  likely = career.pending_wishes(week)
    .first_where(wish => prospect_in(career, week, wish.event).allows(wish))
  if likely is some(wish) { :tournament(wish.event) } else { career.engagement(week) }
}

fn planned_itinerary(career: Career, week: Week, from: Location) -> Itinerary {
  career.itinerary(week, planned_engagement(career, week), from)
}

// Returns what the week leaves in the bank, if the player loses their first match.
fn worst_income(career: Career, week: Week, itinerary: Itinerary) -> Int {
  // No prize is counted from an event that the calendar says is out of reach.
  proved require if itinerary.engagement is :tournament(event) {
    prospect_in(career, week, event) != :out
  }

  // A main draw's prize is only counted where the calendar says "direct".
  claim if itinerary.engagement is :tournament(event)
      and prospect_in(career, week, event) != :direct {
    result
      == itinerary.lines.sum(line => line.amount) + events_in(week)[event].tier.prize(:qualifying_1)
  }

  bills = itinerary.lines.sum(line => line.amount)
  :tournament(event) = itinerary.engagement else return bills
  tier = events_in(week)[event].tier
  is_direct = prospect_in(career, week, event) == :direct
  bills + tier.prize(if is_direct { first_round(tier) } else { :qualifying_1 })
}

// What a week adds to the bank, and the balance that it leaves.
data Forecast { week: Week, net: Int, cash: Int }

fn forecasts_through(career: Career, last: Week) -> List<Forecast> {
  var forecasts = List<Forecast>(), location = career.location, cash = career.account.balance
  for week in career.week()..=last {
    itinerary = planned_itinerary(career, week, location)
    location = itinerary.location
    net = worst_income(career, week, itinerary)
    cash += net
    forecasts.push(Forecast { week, net, cash })
  }

  forecasts
}

// Names the first week that could end the career, if there's one by the end of week `last`.
pub fn money_warning(career: Career, last: Week) -> Text? {
  ruin = try forecasts_through(career, last).first_where(each => each.cash < -overdraft_limit)
  "Week {number_of(ruin.week)} could end the career, at {dollars(ruin.cash)}."
}

// Lists every week up to the last one that has a plan.
pub fn plan_page(career: Career) -> Text {
  last = max(career.plans.keys().max() else career.week(), career.week() + least_plan_weeks - 1)
  var rows: List<List<Text>> = [["Week", "Plan", "Defend", "Net", "Cash"]]
  for forecast in forecasts_through(career, last) {
    at_stake = defense.to_defend(career, forecast.week).map(result => "{result.points}") else ""
    rows.push([
      "{number_of(forecast.week)}",
      short_plan(career, forecast.week),
      at_stake,
      dollars(forecast.net),
      dollars(forecast.cash),
    ])
  }

  unicode.format_table(rows, [:right, :left, :right, :right, :right])
    + "The money supposes that last year's cuts hold, and you lose each first match.\n"
    + if money_warning(career, last) is some(warning) { "{warning}\n" } else { "" }
}

fn short_plan(career: Career, week: Week) -> Text {
  codes = career.pending_wishes(week)
    .map(wish => "{code_of(week, wish.event)}{if wish.direct_only { "!" } else { "" }}")
    .join(" ")
  match planned_engagement(career, week) {
    :off(_) if codes.is_empty() => words.plan_text(career, week)
    :off(activity) => "{words.activity_text(activity)} ({codes} unlikely)"
    :tournament(event) if career.is_open(week) => "entering {events_in(week)[event].town} ({codes})"
    :tournament(event) => {
      draw = if career.places_off_main_draw(week, event) > 0 { "qualifying" } else { "main draw" }
      "{events_in(week)[event].town}, {draw}"
    }
  }
}
