// The screens for planning ahead: the calendar, and what the current plans will cost.
import unicode
import ./calendar { Week, WeekNumber, code_of, events_in, number_of, town_of, weeks_in_year }
import ./career { Career }
import ./defense
import ./forecasts { first_ruin, forecasts_through, location_before, planned_engagement }
import ./money { dollars }
import ./prospects { latest_cut, prospect_in }
import ./tour { deadline_weeks }
import ./travel
import ./words

const calendar_weeks = 4
const least_plan_weeks = 8

// With no weeks given, this shows the next few that can still be entered.
pub fn calendar_page(career: Career, numbers: [WeekNumber]) -> Text {
  var weeks = numbers.map(number => career.week_numbered(number))
  if weeks.is_empty() {
    open = List.filled_by(weeks_in_year - deadline_weeks, at => career.week() + deadline_weeks + at)
    weeks = open.filter(week => not events_in(week).is_empty()).first_items(calendar_weeks)
  }

  weeks.map(week => week_page(career, week)).join("") + """

    Cut is the lowest ranking that got into the main draw / into qualifying: last
    year's, until entries close. You is what that would mean at {words.ordinal(career.rank())}, or
    once they have closed, at your ranking on the day of the deadline.

    """
}

fn week_page(career: Career, week: Week) -> Text {
  var title = words.week_name(week, career.week())
  if not career.is_open(week) { title.add(", entries closed") }
  if defense.to_defend(career, week) is some(result) {
    title.add(", defending {result.points} from {result.town()}")
  }

  if events_in(week).is_empty() { return "\nNo tournaments in {title}.\n" }

  from = location_before(career, week)
  var rows: List<List<Text>> = [["", "", "", "", "Cut", "You", "Fare"]]
  for index, event in events_in(week) {
    cut = latest_cut(career, week, index)
    is_chosen = if career.is_open(week) {
      career.wishes_for(week).any(wish => wish.event == index)
    } else {
      career.accepted_in(week) == index
    }

    rows.push([
      "{code_of(week, index)}{if is_chosen { "*" } else { "" }}",
      "{event.town}, {event.country.code}",
      "{event.tier.title}",
      "{event.surface.name}",
      "{cut_text(cut.direct)} / {cut_text(cut.qualifying)}",
      "{prospect_in(career, week, index).name}",
      dollars(career.trip(from, travel.venue(event)).fare),
    ])
  }

  "\nIn {title}:\n"
    + unicode.format_table(rows, [:left, :left, :left, :left, :right, :left, :right])
}

pub fn cut_text(rank: Int?) -> Text {
  if rank is some(last) { "{last}" } else { "any" }
}

// Lists every week up to the last one that has a plan.
pub fn plan_page(career: Career) -> Text {
  last = max(career.plans.keys().max() else career.week(), career.week() + least_plan_weeks - 1)
  var rows: List<List<Text>> = [["Week", "Plan", "Defend", "Net", "Cash"]]
  for forecast in forecasts_through(career, last) {
    at_stake = defense.to_defend(career, forecast.week).map(result => "{result.points}") else ""
    rows.push([
      "{number_of(forecast.week)}",
      short_plan(career, forecast.week),
      at_stake,
      dollars(forecast.net),
      dollars(forecast.cash),
    ])
  }

  unicode.format_table(rows, [:right, :left, :right, :right, :right])
    + "The money supposes that last year's cuts hold, and you lose each first match.\n"
    + if first_ruin(career, last) is some(ruin) { "{words.money_warning(ruin)}\n" } else { "" }
}

fn short_plan(career: Career, week: Week) -> Text {
  codes = career.pending_wishes(week)
    .map(wish => "{code_of(week, wish.event)}{if wish.direct_only { "!" } else { "" }}")
    .join(" ")
  match planned_engagement(career, week) {
    :off(_) if codes.is_empty() => words.plan_text(career, week)
    :off(activity) => "{words.activity_text(activity)} ({codes} unlikely)"
    :tournament(event) if career.is_open(week) => "entering {town_of(week, event)} ({codes})"
    :tournament(event) => {
      draw = if career.places_off_main_draw(week, event) > 0 { "qualifying" } else { "main draw" }
      "{town_of(week, event)}, {draw}"
    }
  }
}
