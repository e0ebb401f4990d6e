import ./body { Condition }
import ./calendar { Week, code_of }
import ./steps { Ahead, Letter, Step, typed }
import ./helpers {
  after, career_after, finished, flat, for_each_week, injured_career, league_career, new_career,
  overworked_career, play_weeks, printed_money, reply_to, run_of, section_text,
}
import ./welcome { welcome }

test "an order is confirmed, or refused with its reason" {
  expect flat(after(["enter 5a! 5d"]))
    == "Week 5 entering Melbourne (Major, hard) if in the main draw, or else Burnie (Challenger 75, hard)"
  expect after(["enter 5z"]) == "There's no event 5z.\n"
  expect after(["enter 5a 5d 5d"]) == "5d is listed twice.\n"
  expect after(["next", "enter 3a"]) == "Entries for week 3 have closed.\n"
  expect after(["next", "rest 1"]) == "Week 1    Next season: rest at home\n"
  expect after(["enter 3e", "next", "withdraw 3"])
    .ends_with("That cost $500, which leaves $2,150.\n")
  expect after(["withdraw"]).starts_with("Usage: withdraw WEEK") and after([""]) == ""
}

test "a range that's typed backwards is refused, and the plans are kept" {
  expect after(["enter 5a", "rest 9-7", "plan"]) == after(["enter 5a", "plan"])
  expect after(["train 1-2 hard", "rest 50-2", "plan"]) == after(["train 1-2 hard", "plan"])
  expect after(["rest 9-7"]) == "Weeks 9-7 run backwards. If you mean it, type 9-52 1-7.\n"
}

test "the first range that runs backwards is named, and the whole command is refused" {
  var career = new_career
  career.obey(:play_week)
  expect respond(edit career, "train 4 52-1 8-6 30-20 clay away").text
    == "Weeks 8-6 run backwards. If you mean it, type 8-52 1-6.\n"
  expect career.plans.is_empty() and career.journal == [:play_week]
}

test "a backward range is refused ahead of an entry list, but after a mistake of usage" {
  expect after(["enter 3e", "next", "rest 3 9-7"]).starts_with("Weeks 9-7 run backwards.")
  expect after([each("rest 9-7 53", "train 9-7")]).starts_with("Usage: ")
}

test "every range plans just its own weeks, or else runs backwards and changes nothing" {
  set_time_limit(120s)
  var career = league_career()
  played = each(0, 1, 2, 12, 13, 51)
  play_weeks(edit career, played)
  verbs: List<(Str, Str, Activity)> = [
    ("rest", "", :rest(:home)),
    ("train", "clay", :train(:clay, :home)),
    ("league", "", :league),
  ]

  for first in 1..=52 {
    for last in 1..=52 {
      var numbers: List<Int> = [first]
      while numbers.last() != last { numbers.push(numbers[numbers.size - 1] % 52 + 1) }

      (verb, surface, activity) = verbs[last % 3]
      var plans = copy career.plans, orders = career.journal.size
      reply = respond(edit career, "{verb} {first}-{last} {surface}").text
      if first <= last or (numbers.size <= 13 and last <= played) {
        orders += 1
        for number in numbers {
          plans[new_career.week() + number - 1 + if number <= played { 52 } else { 0 }] =
            :off(activity)
        }
      } else {
        expect reply
          == "Weeks {first}-{last} run backwards. If you mean it, type {first}-52 1-{last}.\n"
      }

      expect career.plans == plans and career.journal.size == orders
    }
  }
}

test "the calendar takes any range" {
  expect after(["calendar 52-1 9-7"]) == after(["calendar 52 1 9-52 1-7"])
}

test "an entry is refused whole for the first week typed that the injury rules out" {
  var career = injured_career()
  (plans, journal) = (copy career.plans, copy career.journal)
  refusals: List<(Str, Str)> = [
    ("enter 8c", "Aoki will still be injured in week 8."),
    ("enter 10c 9c 8c", "Aoki will still be injured in week 9."),

    // Any other reason comes first, wherever it's typed.
    ("enter 8c 6c", "Entries for week 6 have closed."),
    ("enter 8c 8c", "8c is listed twice."),
    ("enter 8c 10z", "There's no event 10z."),
  ]

  for (line, reason) in refusals { expect respond(edit career, line).text == "{reason}\n" }
  expect career.plans == plans and career.journal == journal
  expect respond(edit career, "enter 10c").text
    == "Week 10   entering Alicante (Challenger 75, hard)\n"
  expect respond(edit career, "enter 4d").text.starts_with("Week 4    Next season: entering")
}

test "a run of weeks stops before a deadline passes with nothing planned" {
  reply = after(["rest 3-5", "next 20"])
  expect reply.count("== Season 1") == 3 and reply.contains("Nothing is planned for week 6.")
  expect reply.ends_with("It's Monday of week 4. Entries for week 6 close when you type next.\n")
}

test "a run of weeks stops at a missed cut" {
  expect after(["rest 3-20", "enter 5a!", "next 20"])
    .contains("Stopped   An entry was turned down.")
}

test "the status and the price lists follow the user's choices" {
  expect after(["coach club"])
    == "{new_career.player().surname()} now has a club coach.\nThat cost $1,000, which leaves $2,000.\n"
  expect after(["coach elite"]) == "It takes $14,000 in hand to sign an elite coach.\n"
  expect after(["coach club", "coach"]).contains("club*") and after(["travel"]).contains("budget*")
  expect after(["coach club", "status"]).contains("A week at home costs $600")
}

type Steps = List<Step> where it.size <= 30

test "whatever is typed, the bulletins account for every dollar and only entries are played" (
  steps: Steps,
) {
  set_time_limit(120s)
  var career = new_career, cash = 3000, asked = Set<Text>()
  for step in steps + [Step.next, :next, :next] {
    if career.ending() is not none { break }
    week = career.week()
    line = typed(step, calendar.number_of(week))
    reply = respond(edit career, line).text
    if step is :enter(ahead, _, _) and ahead >= 2 {
      for code in line.words() { asked.add("{code.trim_suffix("!")}") }
    }

    if step == :next {
      // The statement is the first sentence, which has the balance and then each line.
      amounts = printed_money(section_text(reply, "Cash").cut('.').0)
      cash += amounts[1..].sum()
      expect amounts[0] == cash and career.account.balance == cash
      if career.result_in(week) is some(result) { expect asked.has(code_of(week, result.event)) }
    }

    for view in ["plan", "calendar", "status"] {
      expect not respond(edit career, view).text.is_empty()
    }
  }
}

test "no operand makes a command panic" (verb: Verb, week: Ahead, letter: Letter, rest: Text) {
  var career = new_career
  _ = respond(edit career, "{verb.name} {week}{each("", "{Char(letter)}")}{each("", rest)}")
  expect career.week() - new_career.week() <= 52
}

table severity(condition: Condition) -> Int {
  :fit           => 0
  :aching(_, _)  => 1
  :injured(_, _) => 2
}

test "a run of weeks stops at each new ache or injury, and plays on through an old one" {
  var expected = List<(Week, Text)>(), worst = 0
  for_each_week((before, after) => {
    now = severity(after.player().body.condition)
    is_worse = now > severity(before.player().body.condition)
    if is_worse { expected.push((after.week(), "Finch is hurt.")) }
    worst = max(worst, now)
  })

  var career = overworked_career(), stops = List<(Week, Text)>()
  while not career.has_just_ended_season() {
    reason = section_text(respond(edit career, "next 99").text, "Stopped")
    if reason != "" { stops.push((career.week(), reason)) }
  }

  expect stops == expected and worst == 2
  expect career.week() == new_career.week() + 52
}

test "a run of weeks stops at a season's end, with its review" {
  reply = after(["league 1-52", "next 99"])
  expect reply.count("== Season 1") == 52 and reply.contains("== End of season 1")
  expect not reply.contains("== Season 2")
}

test "each command shows its own screen" {
  expect after(["points"]) == defense.points_table(new_career)
  expect after(["plan"]) == planner.plan_page(new_career)
  expect after(["history"]) == history.history_page(new_career)
  expect after(["rules"]) == rulebook.rules_page()
  expect after(["rankings 30"]) == listings.rankings_page(new_career, 30)
  expect after(["calendar 9"]) == planner.calendar_page(new_career, [9])
  expect after(["next", "list 3b"]).starts_with("Pune (Tour 250, hard), by the rankings")
  expect after(["next", "next", "next", "results 3b"]).starts_with("3b Pune")
  expect Verb.all.all(verb => after(["help"]).contains(verb.usage))
}

test "a signing fee and a fine are on the next bulletin, and only on that one" {
  orders: List<Str> = ["enter 3e", "next", "withdraw 3", "coach club", "next"]
  expect section_text(after(orders), "Cash")
    == "$550, after late withdrawal -$500, signing fee -$1,000, coach -$250, rent and kit -$350."
  expect section_text(after(orders + ["coach nobody", "next"]), "Cash")
    == "$200, after rent and kit -$350."
}

test "a run that has played all of its weeks gives no reason to stop" {
  expect not after(["next 1"]).contains("Stopped") and after(["next 1"]) == after(["next"])
  expect after(["next 2"]).contains("Stopped")
}

test "a finished career plays no more weeks, and opens at its verdict" {
  var career = finished(new_career)
  expect respond(edit career, "next 5").text
    == "This career is over. You can still look around, or quit.\n"
  expect welcome(career, is_saved: true).starts_with("\n== The end =")
}

test "a run of weeks stops once at the deadline of a goal that hasn't been entered" {
  closing = "Entries for Melbourne are about to close."
  expect run_of(new_career, ["league 1-8", "goal 5a", "next 6"]) == (2, closing)
  expect run_of(new_career, ["league 1-8", "enter 5d", "goal 5a", "next 6"]) == (2, closing)
  expect run_of(new_career, ["league 1-8", "goal 5a", "next 2"]) == (2, "")
  expect run_of(new_career, ["league 1-8", "goal 5a", "next 6", "next 3"]) == (3, "")
  expect run_of(new_career, ["league 1-8", "enter 5d 5a", "goal 5a!", "next 4"]) == (2, closing)
  expect run_of(new_career, ["league 1-8", "enter 5a 5d", "goal 5a!", "next 4"]) == (4, "")
}

test "a run of weeks stops at the deadline of a goal that the entry doesn't put first" {
  entry = each("enter 5d 5a", "enter 5a!")
  expect run_of(new_career, [entry, "goal 5a", "rest 3-4", "next 3"])
    == (2, "Entries for Melbourne are about to close.")
}

test "a run of weeks doesn't stop for a goal that an injury rules out" {
  career = injured_career()
  expect run_of(career, ["rest 8-12", "goal 9a", "next 5"]) == (5, "")
  expect run_of(career, ["rest 8-12", "goal 10a", "next 5"])
    == (3, "Entries for Acapulco are about to close.")
}

test "a goal's deadline comes after every other reason to stop, except that nothing is planned" {
  expect run_of(new_career, ["goal 4d", "next 3"]) == (1, "Entries for Bendigo are about to close.")
  expect run_of(new_career, ["enter 3a", "goal 4d", "next 3"]) == (1, "An entry was turned down.")
  expect run_of(new_career, ["rest 1-20", "goal 12a", "next 20"])
    == (9, "The account is overdrawn.")
  expect run_of(new_career, ["league 1-52", "next 50", "goal 3a", "next 9"]) == (2, "")
}
