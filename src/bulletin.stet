// The bulletin that follows each week.
import ./calendar { Week, events_in, number_of, town_of }
import ./career { Career, Report, overdraft_limit }
import ./defense
import ./forecasts { first_ruin }
import ./goals
import ./money { Statement, dollars }
import ./stops { Stop }
import ./tour { Played, deadline_weeks }
import ./words { entrant_name, event_name, ordinal, points_text, section, signed }

pub fn bulletin(career: Career) -> Text {
  report = career.report else panic("a bulletin follows a week of the career")
  played = career.tour.last_week else panic("the tour has played that week")
  words.heading("Season {words.season_of(report.week)}, week {number_of(report.week)}")
    + section(career.player().surname(), own_week(career, report, played))
    + section("Titles", titles(career, played))
    + section("Ranking", [ranking_change(career, report)])
    + section("Expiring", [defense.warning(career)])
    + section("Goal", goals.news(career, report))
    + section("Body", body_news(career, report))
    + section("Cash", cash_news(report.statement))
    + section("Entries", entry_news(career))
}

fn own_week(career: Career, report: Report, played: Played) -> List<Text> {
  event = match report.engagement {
    :tournament(index) => index
    :off(:train(surface, _)) => return [
      "A week of training on {surface.name}, where skill is now {career.player().skill(surface)}.",
    ]
    :off(activity) => return ["A week to {words.activity_text(activity)}."]
  }

  var lines: List<Text> = ["{event_name(report.week, event)}"]
  for each in played.tournaments[event].matches {
    if each.winner == career.id {
      lines.push(
        "{each.stage.short}: beat {entrant_name(career, played, each.loser)} {each.score.text()}"
      )
    } else if each.loser == career.id {
      lines.push(
        "{each.stage.short}: lost to {entrant_name(career, played, each.winner)} {each.score.flipped().text()}"
      )
    }
  }

  result = career.result_in(report.week) else panic("everyone in a draw gets a result")
  earned = points_text(result.points)
  lines.push(
    if result.stage == :title {
      "*** CHAMPION! *** That's {earned}, to be defended a year from now."
    } else if result.points > 0 {
      "That's {earned}."
    } else {
      "No points."
    }
  )

  lines
}

// The champions of the main tour. The rest are left to the `results` command.
fn titles(career: Career, played: Played) -> List<Text> {
  var lines = List<Text>()
  for index, event in events_in(played.week) {
    if not event.tier.is_main_tour() { continue }
    champion = played.tournaments[index].champion else continue
    lines.push("{event.town} ({event.tier.title}): {entrant_name(career, played, champion)}")
  }

  lines
}

fn ranking_change(career: Career, report: Report) -> Text {
  climb = report.rank_before - career.rank()
  move = if climb > 0 { "up {climb}" } else if climb < 0 { "down {-climb}" } else { "no change" }
  gain = career.points() - report.points_before
  change = if gain == 0 { "" } else { " ({signed(gain)})" }
  var text = "{ordinal(career.rank())}, {move}, with {points_text(career.points())}{change}."
  if career.rank() < report.best_rank_before { text.add(" A new best!") }
  for result in career.results() {
    if result.expires() == career.week() and result.points > 0 {
      text.add(" Expired: {result.points} from last year's {result.town()}.")
    }
  }

  text
}

fn body_news(career: Career, report: Report) -> List<Text> {
  body = career.player().body
  var text = words.body_text(body)
  if report.condition_before != :fit and body.condition == :fit { text.add(" Fully recovered.") }
  if report.forced_out_of is some(event) {
    text.add(" Withdrawn from {town_of(career.week(), event)}, with no fine.")
  }

  var lines: List<Text> = [text]
  if report.engagement == :off(:league) and body.condition is :aching(_, _) {
    lines.push("The league neither heals nor worsens it. Rest or training heals it.")
  }

  lines
}

fn cash_news(statement: Statement) -> List<Text> {
  var lines: List<Text> = [statement_text(statement)]
  if -overdraft_limit <= statement.closing < 0 {
    lines.push("OVERDRAWN. The career is over if a week ends below {dollars(-overdraft_limit)}.")
  }

  lines
}

fn statement_text(statement: Statement) -> Text {
  lines = statement.lines.map(
    line => "{line.item.label} {if line.amount >= 0 { "+" } else { "" }}{dollars(line.amount)}"
  )
  "{dollars(statement.closing)}, after {lines.join(", ")}."
}

fn entry_news(career: Career) -> List<Text> {
  week = career.just_closed()
  accepted = career.accepted_in(week)
  var lines = List<Text>()
  for wish in career.wishes_for(week) {
    is_granted = wish.event == accepted
      and (not wish.direct_only or career.places_off_main_draw(week, wish.event) == 0)
    if is_granted { break }
    cut = career.tour.latest_cut(week, wish.event) else panic("this event's entries have closed")
    last_in = (if wish.direct_only { cut.direct } else { cut.qualifying })
      else panic("an event only turns a player away when it's full")
    draw = if wish.direct_only { "main draw" } else { "list" }
    lines.push(
      "Missed the cut at {town_of(week, wish.event)}, whose {draw} closed at {ordinal(last_in)}."
    )
  }

  if accepted is some(event) {
    lines.push("Accepted for week {number_of(week)}: {words.acceptance_text(career, week, event)}.")
    if career.is_injured_in(week) {
      lines.push(
        "{career.player().surname()} will still be injured, and will be withdrawn with no fine."
      )
    }
  } else if career.has_missed_cut() {
    lines.push("Week {number_of(week)} is now free.")
  }

  lines
}

// Follows the last bulletin of a run that has stopped early.
pub fn stop_notice(career: Career, stop: Stop) -> Text {
  reason: Text = match stop {
    :newly_hurt => "{career.player().surname()} is hurt."
    :turned_down => "An entry was turned down."
    :overdrawn => "The account is overdrawn."
    :money_running_out => "The money is running out."
    :goal_closing(goal) => "Entries for {goal.town()} are about to close."
    :nothing_planned(week) => "Nothing is planned for week {number_of(week)}."
  }

  section("Stopped", [reason])
}

// Ends a run of bulletins, by saying what the next `next` will do.
pub fn outlook(career: Career) -> Text {
  now = career.week()
  closing = now + deadline_weeks
  var lines = List<Text>()
  for week in now..=closing {
    lines.push("Week {number_of(week)}: {words.plan_text(career, week)}")
  }

  if first_ruin(career, closing) is some(ruin) { lines.push(words.money_warning(ruin)) }

  deadline = if events_in(closing).is_empty() {
    ""
  } else {
    " Entries for week {number_of(closing)} close when you type next."
  }

  "{section("Ahead", lines)}\nIt's Monday of week {number_of(now)}.{deadline}\n"
}
