import ./entries { Wish }
import ./helpers { for_each_week, injured_career, new_career, reply_to, section_text }
import ./session

// Returns the Goal section of the reply to the last line.
fn goal_after(career: Career, lines: [Str]) -> Text {
  section_text(reply_to(career, lines), "Goal")
}

test "a goal is shown when it's set, and until it's replaced or dropped" {
  expect reply_to(new_career, [each("goal", "goal none")]) == "You have no goal.\n"
  expect goal_after(new_career, ["goal 22a!"])
    .starts_with("Aiming for the main draw at Paris (22a). Entries close in week 20.")
  expect goal_after(new_career, ["goal 22a!", "goal 3g", "goal"])
    .starts_with("Aiming for a place at Cancun (3g). Entries close in week 1.")
  expect reply_to(new_career, ["goal 22a!", "goal none"]) == "You have no goal.\n"
  expect reply_to(new_career, ["goal 22a!", "goal none", "goal"]) == "You have no goal.\n"
}

test "a goal lasts until its entries close" {
  expect goal_after(new_career, ["goal 4d", "next", "goal"]).starts_with("Aiming for")
  expect reply_to(new_career, ["goal 4d", "next", "next", "goal"]) == "You have no goal.\n"
}

test "an event that has been played is next season's goal" {
  expect goal_after(new_career, ["league 1-8", "next 3", "goal 3a!"]).starts_with(
    "Aiming for the main draw at Brisbane (3a). Entries close in week 1 of next season."
  )
}

test "a goal is refused as an entry would be, and the old one is kept" {
  var career = injured_career()
  _ = session.respond(edit career, "goal 22a")
  (goal, journal) = (career.goal, copy career.journal)
  refusals: List<(Str, Str)> = [
    ("goal 9z", "There's no event 9z."),
    ("goal 5z", "There's no event 5z."),
    ("goal 5a", "Entries for week 5 have closed."),
    ("goal 6a!", "Entries for week 6 have closed."),
    ("goal 8a 9a", "Usage: goal [EVENT|none] (aim for an event's cut, or see what it takes)"),
    ("goal none 9a", "Usage: goal [EVENT|none] (aim for an event's cut, or see what it takes)"),
  ]

  for (line, reason) in refusals {
    expect session.respond(edit career, line).text == "{reason}\n"
  }

  expect career.goal == goal and career.journal == journal
}

test "a finished career shows its goal, but can't change it" {
  var career = new_career
  _ = session.respond(edit career, "goal 36a")
  while career.ending() is none { career.obey(:play_week) }
  line = each("goal 27a", "goal 27z", "goal none")
  expect reply_to(career, [line]).starts_with("This career is over.")
  expect goal_after(career, [line, "goal"]).starts_with("Aiming for a place at New York")
}

test "a goal is entered if its event is any of that week's choices" {
  (plan, is_in) =
    each(("enter 4c 4d", true), ("enter 4d!", true), ("enter 4c 5d", false), ("league 4", false))

  text = goal_after(new_career, [plan, each("goal 4d", "goal 4d!")])
  expect text.ends_with("You haven't entered it yet.") == not is_in
}

test "an injury doesn't refuse a goal, but has the last word if it rules out the week" {
  career = injured_career()
  expect goal_after(career, ["goal 7c"]).ends_with(". Aoki will still be injured in week 7.")
  expect goal_after(career, ["goal 9a"]).ends_with(". Aoki will still be injured in week 9.")
  expect not goal_after(career, ["goal 9a"]).contains("entered")
  expect goal_after(career, ["goal 10a"]).ends_with(". You haven't entered it yet.")
}

test "a goal says what last year's cut takes today, and what will be left at the deadline" {
  expect reply_to(new_career, ["goal 22a"]) == """
    Goal      Aiming for a place at Paris (22a). Entries close in week 20.
              Last year's cut was 264th, which takes 131 today. You'll have 143
              left, which is enough.
              You haven't entered it yet.

    """
  expect goal_after(new_career, ["goal 22a!"]).contains(
    "Last year's cut was 121st, which takes 368 today. You'll have 143 left, or 225 too few."
  )

  // Week 3's 13 points are still there on its Monday.
  expect goal_after(new_career, ["goal 5a"]).contains("takes 158 today. You'll have 206 left")
  expect goal_after(new_career, ["league 1-8", "next 3", "goal 3a!"])
    .contains("which takes 368 today. You'll have 0 left, or 368 too few.")
  expect goal_after(new_career, ["goal 3g"])
    .ends_with("in week 1. Everyone got in last year. You haven't entered it yet.")
}

// Every goal that could be set today.
fn open_goals(career: Career) -> List<Goal> {
  var goals = List<Goal>()
  for week in career.week() + 2..career.week() + 52 {
    for event in 0..events_in(week).size {
      for direct_only in [false, true] {
        goals.push(Goal { week, wish: Wish { event, direct_only } })
      }
    }
  }

  goals
}

// Adds up the best 18 of these new points and the results that are left on a Monday.
fn plain_total(career: Career, monday: Int, new: [Int]) -> Int {
  kept = career.results().filter(result => monday - result.week <= 52)
  (kept.map(result => Int(result.points)) + new).sorted().last_items(18).sum()
}

test "every goal of a season has its own cut, and says enough from the very point that it takes" {
  set_time_limit(120s)
  var gaps = Set<Int>(), cuts = Set<Int?>()
  for_each_week((_, career) => {
    others = career.tour.rankings.lines.filter(line => line.player != career.id)
    for goal in open_goals(career) {
      both = career.tour.latest_cut(goal.week, goal.wish.event) else panic("it has been played")
      cut = if goal.wish.direct_only { both.direct } else { both.qualifying }
      cuts.add(cut)
      lines = cut_lines(career, goal)
      rank = cut else 500
      if rank == 500 {
        expect lines == ["Everyone got in last year."]
        continue
      }

      (takes, left) = (others[rank - 1].points + 1, plain_total(career, goal.week - 2, []))
      ending = if left < takes { "or {takes - left} too few" } else { "which is enough" }
      expect lines[0]
        == "Last year's cut was {ordinal(rank)}, which takes {takes} today. You'll have {left} left, {ending}."
      gaps.add(takes - left)
    }
  })

  expect gaps.has(0) and gaps.has(1)
  expect cuts.has(none) and cuts.has(499)
}

test "a cut of 500th let everyone in" {
  career = injured_career()
  expect reply_to(career, ["calendar 19"]).contains("439 / 500")
  expect goal_after(career, ["goal 19d"])
    .contains("week 17. Everyone got in last year. You haven't")
  expect goal_after(career, ["goal 19d!"]).contains("Last year's cut was 439th")
}
