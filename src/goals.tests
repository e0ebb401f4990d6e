import ./calendar { events_in }
import ./helpers {
  career_after, choice, finished, flat, for_each_week, injured_career, league_career, new_career,
  overworked_career, play_weeks, reply_to, section_text, started_direct,
}
import ./orders { Choice }
import ./session

// Returns the Goal section of the reply to the last line.
fn goal_after(career: Career, lines: [Str]) -> Text {
  section_text(reply_to(career, lines), "Goal")
}

test "a goal is shown when it's set, and until it's replaced or dropped" {
  expect reply_to(new_career, [each("goal", "goal none")]) == "You have no goal.\n"
  expect goal_after(new_career, ["goal 22a!"])
    .starts_with("Aiming for the main draw at Paris (22a). Entries close in week 20.")
  expect goal_after(new_career, ["goal 22a!", "goal 3g", "goal"])
    .starts_with("Aiming for a place at Cancun (3g). Entries close in week 1.")
  expect reply_to(new_career, ["goal 22a!", "goal none"]) == "You have no goal.\n"
  expect reply_to(new_career, ["goal 22a!", "goal none", "goal"]) == "You have no goal.\n"
}

test "a goal lasts until its entries close" {
  expect goal_after(new_career, ["goal 4d", "next", "goal"]).starts_with("Aiming for")
  expect reply_to(new_career, ["goal 4d", "next", "next", "goal"]) == "You have no goal.\n"
}

test "an event that has been played is next season's goal" {
  expect goal_after(new_career, ["league 1-8", "next 3", "goal 3a!"]).starts_with(
    "Aiming for the main draw at Brisbane (3a). Entries close in week 1 of next season."
  )
}

test "a goal is refused as an entry would be, and the old one is kept" {
  var career = career_after(injured_career(), ["goal 22a"])
  (goal, journal) = (career.goal, copy career.journal)
  refusals: List<(Str, Str)> = [
    ("goal 9z", "There's no event 9z."),
    ("goal 5z", "There's no event 5z."),
    ("goal 5a", "Entries for week 5 have closed."),
    ("goal 6a!", "Entries for week 6 have closed."),
    ("goal 8a 9a", "Usage: goal [EVENT|none] (aim for an event's cut, or see what it takes)"),
    ("goal none 9a", "Usage: goal [EVENT|none] (aim for an event's cut, or see what it takes)"),
  ]

  for (line, reason) in refusals {
    expect session.respond(edit career, line).text == "{reason}\n"
  }

  expect career.goal == goal and career.journal == journal
}

test "a finished career shows its goal, but can't change it" {
  career = finished(career_after(new_career, ["goal 36a"]))
  line = each("goal 27a", "goal 27z", "goal none")
  expect reply_to(career, [line]).starts_with("This career is over.")
  expect goal_after(career, [line, "goal"]).starts_with("Aiming for a place at New York")
}

test "a goal only says that it hasn't been entered if no choice names its event" {
  (plan, is_in) =
    each(("enter 4c 4d", true), ("enter 4d!", true), ("enter 4c 5d", false), ("league 4", false))

  text = goal_after(new_career, [plan, each("goal 4d", "goal 4d!")])
  expect text.ends_with("You haven't entered it yet.") == not is_in
}

// Returns the last line of a goal, after one entry in a new career.
fn last_line(entry: Str, goal: Str) -> Text {
  flat(reply_to(new_career, [entry, goal]).lines().last() else "")
}

test last_line {
  "enter 5d 5a", "goal 5a"      => "You've put Burnie ahead of it."
  "enter 5a!", "goal 5a"        => "You've entered only its main draw."
  "enter 5d 5a!", "goal 5a"     => "You've entered only its main draw."
  "enter 5a! 5d 5a", "goal 5a"  => "You've put Burnie ahead of it."
  "enter 5a! 5d 5a", "goal 5a!" => "Your plans can't make that up."
  "enter 5a! 5a", "goal 5a"     => "left, which is enough."
  "enter 6a 6b 6d", "goal 6d"   => "You've put Montpellier ahead of it."
}

test "a goal that's reached says so if the player isn't on its list" {
  entry = each("enter 5d 5a", "enter 5a!")
  expect reply_to(new_career, [entry, "goal 5a", "next", "next", "next"]).contains("""
    Goal      Reached: 200th was good enough for a place at Melbourne.
              But you aren't on its list.
    Body
    """)
}

test "an injury doesn't refuse a goal, but has the last word if it rules out the week" {
  career = injured_career()
  expect goal_after(career, ["goal 7c"]).ends_with(". Aoki will still be injured in week 7.")
  expect goal_after(career, ["goal 9a"]).ends_with(". Aoki will still be injured in week 9.")
  expect not goal_after(career, ["goal 9a"]).contains("entered")
  expect goal_after(career, ["goal 10a"]).ends_with(". You haven't entered it yet.")
}

test "a goal says what last year's cut takes today, and what will be left at the deadline" {
  expect reply_to(new_career, ["goal 22a"]) == """
    Goal      Aiming for a place at Paris (22a). Entries close in week 20.
              Last year's cut was 264th, which takes 131 today. You'll have 143
              left, which is enough.
              You haven't entered it yet.

    """
  expect goal_after(new_career, ["goal 22a!"]).contains(
    "Last year's cut was 121st, which takes 368 today. You'll have 143 left, or 225 too few."
  )

  // Week 3's 13 points are still there on its Monday.
  expect goal_after(new_career, ["goal 5a"]).contains("takes 158 today. You'll have 206 left")
  expect goal_after(new_career, ["league 1-8", "next 3", "goal 3a!"])
    .contains("which takes 368 today. You'll have 0 left, or 368 too few.")
  expect goal_after(new_career, ["goal 3g"])
    .ends_with("in week 1. Everyone got in last year. You haven't entered it yet.")
}

// Every goal that could be set today.
fn open_goals(career: Career) -> List<Goal> {
  var goals = List<Goal>()
  for week in career.week() + 2..career.week() + 52 {
    for event in 0..events_in(week).size {
      for direct_only in [false, true] {
        goals.push(Goal { week, wish: Wish { event, direct_only } })
      }
    }
  }

  goals
}

// Adds up the best 18 of these new points and the results that are left on a Monday.
fn plain_total(career: Career, monday: Int, new: [Int]) -> Int {
  kept = career.results().filter(result => monday - result.week <= 52)
  (kept.map(result => Int(result.points)) + new).sorted().last_items(18).sum()
}

test "every goal of a season has its own cut, and says enough from the very point that it takes" {
  set_time_limit(120s)
  var gaps = Set<Int>(), cuts = Set<Int?>()
  for_each_week((_, career) => {
    others = career.tour.rankings.lines.filter(line => line.player != career.id)
    for goal in open_goals(career) {
      both = career.tour.latest_cut(goal.week, goal.wish.event) else panic("it has been played")
      cut = if goal.wish.direct_only { both.direct } else { both.qualifying }
      cuts.add(cut)
      lines = cut_lines(career, goal)
      rank = cut else 500
      if rank == 500 {
        expect lines == ["Everyone got in last year."]
        continue
      }

      (takes, left) = (others[rank - 1].points + 1, plain_total(career, goal.week - 2, []))
      ending = if left < takes { "or {takes - left} too few" } else { "which is enough" }
      expect lines[0]
        == "Last year's cut was {ordinal(rank)}, which takes {takes} today. You'll have {left} left, {ending}."
      gaps.add(takes - left)
    }
  })

  expect gaps.has(0) and gaps.has(1)
  expect cuts.has(none) and cuts.has(499)
}

test "a cut of 500th let everyone in" {
  career = injured_career()
  expect reply_to(career, ["calendar 19"]).contains("439 / 500")
  expect goal_after(career, ["goal 19d"])
    .contains("week 17. Everyone got in last year. You haven't")
  expect goal_after(career, ["goal 19d!"]).contains("Last year's cut was 439th")
}

test "a goal that's short gives each event's lowest finish, and the lowest for them all" {
  expect reply_to(new_career, ["goal 22a!", "enter 3e 4d 5a 9a 11a", "goal"]) == """
    Goal      Aiming for the main draw at Paris (22a). Entries close in week 20.
              Last year's cut was 121st, which takes 368 today. You'll have 143
              left, or 225 too few.
              Enough alone: R16 at Melbourne.
              Enough together: R16 in each of your 3 events.
              You haven't entered it yet.

    """
}

// Returns what the reply to the last line says could make up the shortfall.
fn ways_after(career: Career, lines: [Str]) -> Text {
  rest = goal_after(career, lines).cut_text("too few. ").1 else ""
  rest.trim_suffix(" You haven't entered it yet.")
}

test "an entry with a ! has to look direct, and one in the deadline's week is too late" {
  entries = each("enter 3e 4d 5a 9a! 11a 20a", "enter 3e! 4d 5a 6b! 20e")
  expect ways_after(new_career, [entries, "goal 22a!"])
    == "Enough alone: R16 at Melbourne. Enough together: R16 in each of your 3 events."
}

test "either line is left out if it has no answer" {
  career = career_after(Career.new(5), ["enter 3c 4d"])
  expect ways_after(career, ["goal 6c!"]) == "Enough alone: F at Quimper."
  expect ways_after(career, ["goal 7a!"]) == "Your plans can't make that up."
  expect ways_after(career, ["goal 8a"]) == "Enough together: W in each of your 2 events."
  expect ways_after(career, ["goal 8b!"])
    == "Enough alone: QF at Quimper, QF at Bendigo. Enough together: QF in each of your 2 events."
}

test "only a week's first likely choice counts, or once it's closed, the one that took the player" {
  expect ways_after(new_career, ["enter 5d 5a", "goal 22a!"]) == "Your plans can't make that up."
  expect ways_after(new_career, ["enter 3a 3e", "goal 6b!"]).ends_with(" at Brisbane.")
  expect ways_after(new_career, ["enter 3a 3e", "next", "goal 6b!"]).ends_with(" at Canberra.")
  expect ways_after(new_career, ["enter 3a", "next", "goal 6b!"])
    == "Your plans can't make that up."
}

test "an event that the calendar says is out of reach can't help" {
  expect ways_after(new_career, ["enter 11a", "goal 22a!"]) == "Your plans can't make that up."
  expect ways_after(new_career, ["enter 5a! 5a 11a 11c", "goal 22a!"])
    == "Enough alone: R16 at Melbourne. Enough together: R16 in each of your 2 events."
}

test "an event that an injury rules out can't help" {
  expect ways_after(Career.new(4), ["enter 3e 4d 5a 6b 7c", "next 3", "goal 9a"])
    == "Enough alone: R32 at Melbourne, W at Launceston. Enough together: R32 in each of your 3 events."
  expect ways_after(injured_career(), ["goal 9a"])
    == "Your plans can't make that up. Aoki will still be injured in week 9."
}

test "a goal that has enough gives no ways to get more" {
  expect not goal_after(new_career, ["enter 3e 4d", "goal 22a"]).contains("Enough")
}

test "of more than 18 new results, only the best 18 help" {
  var career = new_career
  for number in 3..=40 {
    career.obey(:enter([choice(number, events_in(number - 1).size - 1)]))
  }

  career.obey(:play_week)

  // Nothing is left by then, and a Futures is worth 16 to its runner-up and 25 to its champion.
  goal = Goal { week: career.week() + 53, wish: Wish { event: 0 } }
  expect [18 * 16, 18 * 16 + 1, 18 * 25 + 1].flat_map(
    needed => ways_to_make_up(career, goal, needed)
  )
    == [
      "Enough together: F in each of your 38 events.",
      "Enough together: W in each of your 38 events.",
      "Your plans can't make that up.",
    ]
}

// Reads the number that follows some words.
fn number_after(text: Str, lead: Str) -> Int? { (try text.cut_text(lead).1).cut(' ').0.to_int() }

// Reads the finish that follows some words.
fn finish_after(text: Str, lead: Str) -> Stage? {
  short = (try text.cut_text(lead).1).cut(' ').0
  Stage.all.first_where(stage => stage.short == short)
}

test "an event that's played out makes a goal's points just if it goes as far as the goal said" {
  set_time_limit(120s)
  var today = league_career(), seen = Set<(Stage, Bool)>()
  for _ in 0..43 {
    week = today.week() + 2
    for event in 0..events_in(week).size {
      var planned = copy today
      planned.obey(:enter([choice(number_of(week), event)]))
      var later = copy planned
      play_weeks(edit later, 3)
      result = later.result_in(week) else continue
      prospect = prospect_in(planned, week, event)
      if started_direct(later, result) != (prospect == :direct) { continue }

      for goal in open_goals(today).filter(each => each.week == later.week() + 2) {
        text = progress(planned, goal).join(" ")
        takes = number_after(text, "takes ") else continue
        if result.points == 0 { expect number_after(text, "You'll have ") == later.points() }
        has_enough = later.points() >= takes
        if prospect == :out {
          expect cut_lines(planned, goal) == cut_lines(today, goal)
        } else if finish_after(text, "Enough alone: ") is some(lowest) {
          expect has_enough == (Int(result.stage) <= Int(lowest))
          seen.add((lowest, has_enough))
        } else {
          expect has_enough == text.contains("which is enough")
        }
      }
    }

    today.obey(:play_week)
  }

  expect seen.has((:qualifying_2, true))
    and seen.has((:last_16, true))
    and seen.has((:last_16, false))
}

test "each bulletin shows the goal after Expiring, until it gives just the verdict" {
  var career = career_after(new_career, ["league 1-8", "goal 5a"])
  for _ in 0..2 {
    bulletin = session.respond(edit career, "next").text
    expect bulletin.contains("about 242nd.\n{goal_page(career)}Body ")
  }

  expect session.respond(edit career, "next").text.contains(
    "about 243rd.\nGoal      Reached: 200th was good enough for a place at Melbourne.\n"
      + "          But you aren't on its list.\nBody "
  )
  expect not session.respond(edit career, "next").text.contains("Goal")
}

test "the verdict is about the ranking, wherever the player was accepted" {
  expect goal_after(new_career, ["enter 5a", "goal 5a!", "next", "next", "next"])
    == "Missed: 200th wasn't good enough for the main draw at Melbourne."
  expect goal_after(new_career, ["goal 4d", "next", "enter 4c 4d", "next"])
    == "Reached: 200th was good enough for a place at Bendigo. But you aren't on its list."
}

test "every verdict of a season follows the calendar, and has the ranking at the deadline" {
  set_time_limit(120s)
  var seen = Set<Text>()
  for_each_week((before, after) => {
    for goal in open_goals(before).filter(each => each.week == before.week() + 2) {
      code = code_of(goal.week, goal.wish.event)
      page = reply_to(after, ["calendar {number_of(goal.week)}"])
      row = page.lines().first_where(each => each.starts_with(code)) else panic("it's listed")
      you = "{row.words().list().last_items(2)[0]}"
      seen.add(you)

      is_reached = if goal.wish.direct_only { you == "direct" } else { you != "out" }
      rank = ordinal(before.rank())
      start = if is_reached { "Reached: {rank} was" } else { "Missed: {rank} wasn't" }
      is_left_off = is_reached and after.accepted_in(goal.week) != goal.wish.event
      end = if is_left_off { " But you aren't on its list." } else { "" }
      expect goal_after(before, [
        "goal {code}{if goal.wish.direct_only { "!" } else { "" }}",
        "next",
      ]) == "{start} good enough for {aim_text(goal)}.{end}"
    }
  })

  expect seen.size == 3
}

// With only three events, the choices often name the goal's.
type FewWishes = List<Wish> where it.size <= 4 and it.all(wish => wish.event < 3)

test "whatever is entered, a goal that's reached has its place, or else warned and then says so" (
  drawn: FewWishes,
  direct_only: Bool,
) {
  set_time_limit(120s)
  for_each_week((today, _) => {
    week = today.week() + 2
    if events_in(week).is_empty() or today.is_injured_in(week) { return }

    var career = copy today
    (number, event) = (number_of(week), week % 3)
    career.obey(:schedule([number], :league))
    career.obey(:enter(Set.of(drawn).map(wish => Choice { week: number, wish })))
    career.obey(:set_goal(Choice { week: number, wish: Wish { event, direct_only } }))
    page = flat(goal_page(career))
    is_warned =
      ["entered it yet.", "its main draw.", "ahead of it."].any(end => page.ends_with(end))
    expect career.goal is some(goal) and is_last_call(career, goal) == is_warned

    told = section_text(session.respond(edit career, "next").text, "Goal")
    is_listed = reply_to(career, ["list {code_of(week, event)}"]).contains("<- you")
    is_let_down = told.starts_with("Reached") and not is_listed
    expect told.ends_with(" But you aren't on its list.") == is_let_down
    expect is_warned or not is_let_down
  })
}

test "a season goes just the same with worth and goal typed every week" {
  var career = overworked_career()
  for_each_week((_, plain) => {
    code = code_of(career.week() + 2 + career.week() % 2, 0)
    career = career_after(career, ["worth {code}", "goal none", "goal {code}", "goal", "next"])
    expect career.tour.rankings == plain.tour.rankings
      and career.tour.last_week == plain.tour.last_week
    expect career.plans == plain.plans and career.account == plain.account
  })
}
