import ./helpers { injured_career, new_career, reply_to, section_text }
import ./session

// Returns the Goal section of the reply to the last line.
fn goal_after(career: Career, lines: [Str]) -> Text {
  section_text(reply_to(career, lines), "Goal")
}

test "a goal is shown when it's set, and until it's replaced or dropped" {
  expect reply_to(new_career, [each("goal", "goal none")]) == "You have no goal.\n"
  expect goal_after(new_career, ["goal 22a!"])
    .starts_with("Aiming for the main draw at Paris (22a). Entries close in week 20.")
  expect goal_after(new_career, ["goal 22a!", "goal 3g", "goal"])
    .starts_with("Aiming for a place at Cancun (3g). Entries close in week 1.")
  expect reply_to(new_career, ["goal 22a!", "goal none"]) == "You have no goal.\n"
  expect reply_to(new_career, ["goal 22a!", "goal none", "goal"]) == "You have no goal.\n"
}

test "a goal lasts until its entries close" {
  expect goal_after(new_career, ["goal 4d", "next", "goal"]).starts_with("Aiming for")
  expect reply_to(new_career, ["goal 4d", "next", "next", "goal"]) == "You have no goal.\n"
}

test "an event that has been played is next season's goal" {
  expect goal_after(new_career, ["league 1-8", "next 3", "goal 3a!"]).starts_with(
    "Aiming for the main draw at Brisbane (3a). Entries close in week 1 of next season."
  )
}

test "a goal is refused as an entry would be, and the old one is kept" {
  var career = injured_career()
  _ = session.respond(edit career, "goal 22a")
  (goal, journal) = (career.goal, copy career.journal)
  refusals: List<(Str, Str)> = [
    ("goal 9z", "There's no event 9z."),
    ("goal 5z", "There's no event 5z."),
    ("goal 5a", "Entries for week 5 have closed."),
    ("goal 6a!", "Entries for week 6 have closed."),
    ("goal 8a 9a", "Usage: goal [EVENT|none] (aim for an event's cut, or see what it takes)"),
    ("goal none 9a", "Usage: goal [EVENT|none] (aim for an event's cut, or see what it takes)"),
  ]

  for (line, reason) in refusals {
    expect session.respond(edit career, line).text == "{reason}\n"
  }

  expect career.goal == goal and career.journal == journal
}

test "a finished career shows its goal, but can't change it" {
  var career = new_career
  _ = session.respond(edit career, "goal 36a")
  while career.ending() is none { career.obey(:play_week) }
  line = each("goal 27a", "goal 27z", "goal none")
  expect reply_to(career, [line]).starts_with("This career is over.")
  expect goal_after(career, [line, "goal"]).starts_with("Aiming for a place at New York")
}

test "a goal is entered if its event is any of that week's choices" {
  (plan, is_in) =
    each(("enter 4c 4d", true), ("enter 4d!", true), ("enter 4c 5d", false), ("league 4", false))

  text = goal_after(new_career, [plan, each("goal 4d", "goal 4d!")])
  expect text.ends_with("You haven't entered it yet.") == not is_in
}

test "an injury doesn't refuse a goal, but has the last word if it rules out the week" {
  career = injured_career()
  expect goal_after(career, ["goal 7c"]).ends_with(". Aoki will still be injured in week 7.")
  expect goal_after(career, ["goal 9a"]).ends_with(". Aoki will still be injured in week 9.")
  expect not goal_after(career, ["goal 9a"]).contains("entered")
  expect goal_after(career, ["goal 10a"]).ends_with(". You haven't entered it yet.")
}
