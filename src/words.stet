// Phrases that several screens share.
import unicode/wrapping
import ./body { Body }
import ./calendar { Week, WeekNumber, event_at, number_of, weeks_in_year }
import ./career { Career, first_week }
import ./entries { Wish }
import ./forecasts { Forecast }
import ./money { dollars }
import ./orders { Activity }
import ./ranking { PlayerId }
import ./tour { Played }

const page_width = 80
const label_width = 10

// Lays out paragraphs in a column, with a label to the left of the first.
pub fn section(label: Str, paragraphs: [Text]) -> Text {
  var text = ""
  for paragraph in paragraphs {
    for row in wrapping.at_spaces(
      paragraph,
      F64(page_width - label_width),
      word => F64(word.size),
    ) {
      margin = if text.is_empty() { label } else { "" }
      text.add("{margin.pad_end(label_width)}{row}\n")
    }
  }

  text
}

pub fn heading(title: Str) -> Text { "\n{"== {title} ".pad_end(page_width, '=')}\n" }

pub fn ordinal(n: Int) -> Text {
  suffix = match (n % 100, n % 10) {
    (11..=13, _) => "th"
    (_, 1) => "st"
    (_, 2) => "nd"
    (_, 3) => "rd"
    else => "th"
  }

  "{n}{suffix}"
}

pub fn signed(n: Int) -> Text {
  if n > 0 { "+{n}" } else { "{n}" }
}

pub fn points_text(points: Int) -> Text { points.with_noun("point", "points") }

pub fn season_of(week: Week) -> Int { (week - first_week).floor_div(weeks_in_year) + 1 }

pub fn week_name(week: Week, now: Week) -> Text {
  "week {number_of(week)}{if season_of(week) > season_of(now) { " of next season" } else { "" }}"
}

pub fn event_name(week: Week, index: Size) -> Text {
  event = event_at(week, index)
  "{event.town} ({event.tier.title}, {event.surface.name})"
}

// Returns a player's name, and the ranking with which they entered.
pub fn entrant_name(career: Career, played: Played, id: PlayerId) -> Text {
  player = career.tour.players[id]
  "{player.name} ({player.home.code}, {played.entries.rank_of(id)})"
}

fn wishes_text(week: Week, wishes: [Wish]) -> Text {
  wishes
    .map(wish => {
      "{event_name(week, wish.event)}{if wish.direct_only { " if in the main draw" } else { "" }}"
    })
    .join(", or else ")
}

pub fn activity_text(activity: Activity) -> Text {
  match activity {
    :rest(:home) => "rest at home"
    :rest(:away) => "rest without moving on"
    :train(surface, :home) => "train on {surface.name} at home"
    :train(surface, :away) => "train on {surface.name} without moving on"
    :league => "play club league for a fee"
  }
}

table fatigue_word(fatigue: Int) -> Str {
  0..=19  => "Fresh"
  20..=39 => "A little tired"
  40..=59 => "Tired"
  60..=79 => "Worn out"
  else    => "Exhausted"
}

pub fn body_text(body: Body) -> Text {
  condition = match body.condition {
    :fit => "No aches."
    :aching(part, _) => "The {part.name} aches, and playing on it risks an injury."
    :injured(part, weeks) =>
      "Out for {weeks.with_noun("week", "weeks")} with an injured {part.name}."
  }

  "{fatigue_word(body.fatigue)} (fatigue {body.fatigue} of 100). {condition}"
}

pub fn still_injured(career: Career, number: WeekNumber) -> Text {
  "{career.player().surname()} will still be injured in week {number}."
}

pub fn money_warning(ruin: Forecast) -> Text {
  "Week {number_of(ruin.week)} could end the career, at {dollars(ruin.cash)}."
}

// Says where the player stands on the list that has accepted them.
pub fn acceptance_text(career: Career, week: Week, event: Size) -> Text {
  off = career.places_off_main_draw(week, event)
  draw = if off == 0 { "main draw" } else { "qualifying, missing the main draw by {off}" }
  "{event_name(week, event)}, {draw}"
}

// Says what's arranged for a week.
pub fn plan_text(career: Career, week: Week) -> Text {
  pending = career.pending_wishes(week)
  if not pending.is_empty() { return "entering {wishes_text(week, pending)}" }

  match career.engagement(week) {
    :tournament(event) => acceptance_text(career, week, event)
    :off(activity) if career.is_injured_in(week) => "{activity_text(activity)} (injured)"
    :off(activity) =>
      "{activity_text(activity)}{if career.plans.has(week) { "" } else { " (no plans)" }}"
  }
}

test ordinal {
  1   => "1st"
  112 => "112th"
  122 => "122nd"
  203 => "203rd"
}

test "a section wraps under its label" {
  expect section("Body", ["a".repeat(68) + " b c", "d"])
    == "Body      {"a".repeat(68)} b\n          c\n          d\n"
  expect section("Body", []) == ""
}

test fatigue_word {
  19 => "Fresh"
  20 => "A little tired"
  59 => "Tired"
  60 => "Worn out"
  80 => "Exhausted"
}

test "an ache names its risk, and an injury its length" {
  expect body_text(Body { fatigue: 40, condition: :aching(:knee, 2) })
    == "Tired (fatigue 40 of 100). The knee aches, and playing on it risks an injury."
  expect body_text(Body { condition: :injured(:back, 3) })
    == "Fresh (fatigue 0 of 100). Out for 3 weeks with an injured back."
}
