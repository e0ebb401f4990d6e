import ./calendar { code_of }
import ./steps { Ahead, Letter, Step, typed }
import ./helpers {
  after, finished, flat, league_career, new_career, play_weeks, printed_money, section_text,
}
import ./welcome { welcome }

test "an order is confirmed, or refused with its reason" {
  expect flat(after(["enter 5a! 5d"]))
    == "Week 5 entering Melbourne (Major, hard) if in the main draw, or else Burnie (Challenger 75, hard)"
  expect after(["enter 5z"]) == "There's no event 5z.\n"
  expect after(["enter 5a 5d 5d"]) == "5d is listed twice.\n"
  expect after(["next", "enter 3a"]) == "Entries for week 3 have closed.\n"
  expect after(["next", "rest 1"]) == "Week 1    Next season: rest at home\n"
  expect after(["enter 3e", "next", "withdraw 3"])
    .ends_with("That cost $500, which leaves $2,150.\n")
  expect after(["withdraw"]).starts_with("Usage: withdraw WEEK") and after([""]) == ""
}

test "a range that's typed backwards is refused, and the plans are kept" {
  expect after(["enter 5a", "rest 9-7", "plan"]) == after(["enter 5a", "plan"])
  expect after(["train 1-2 hard", "rest 50-2", "plan"]) == after(["train 1-2 hard", "plan"])
  expect after(["rest 9-7"]) == "Weeks 9-7 run backwards. If you mean it, type 9-52 1-7.\n"
}

test "the first range that runs backwards is named, and the whole command is refused" {
  var career = new_career
  career.obey(:play_week)
  expect respond(edit career, "train 4 52-1 8-6 30-20 clay away").text
    == "Weeks 8-6 run backwards. If you mean it, type 8-52 1-6.\n"
  expect career.plans.is_empty() and career.journal == [:play_week]
}

test "a backward range is refused ahead of an entry list, but after a mistake of usage" {
  expect after(["enter 3e", "next", "rest 3 9-7"]).starts_with("Weeks 9-7 run backwards.")
  expect after([each("rest 9-7 53", "train 9-7")]).starts_with("Usage: ")
}

test "every range plans just its own weeks, or else runs backwards and changes nothing" {
  set_time_limit(120s)
  var career = league_career()
  played = each(0, 1, 2, 12, 13, 51)
  play_weeks(edit career, played)
  verbs: List<(Str, Str, Activity)> = [
    ("rest", "", :rest(:home)),
    ("train", "clay", :train(:clay, :home)),
    ("league", "", :league),
  ]

  for first in 1..=52 {
    for last in 1..=52 {
      var numbers: List<Int> = [first]
      while numbers.last() != last { numbers.push(numbers[numbers.size - 1] % 52 + 1) }

      (verb, surface, activity) = verbs[last % 3]
      var plans = copy career.plans, orders = career.journal.size
      reply = respond(edit career, "{verb} {first}-{last} {surface}").text
      if first <= last or (numbers.size <= 13 and last <= played) {
        orders += 1
        for number in numbers {
          plans[new_career.week() + number - 1 + if number <= played { 52 } else { 0 }] =
            :off(activity)
        }
      } else {
        expect reply
          == "Weeks {first}-{last} run backwards. If you mean it, type {first}-52 1-{last}.\n"
      }

      expect career.plans == plans and career.journal.size == orders
    }
  }
}

test "the calendar takes any range" {
  expect after(["calendar 52-1 9-7"]) == after(["calendar 52 1 9-52 1-7"])
}

test "the status and the price lists follow the user's choices" {
  expect after(["coach club"])
    == "{new_career.player().surname()} now has a club coach.\nThat cost $1,000, which leaves $2,000.\n"
  expect after(["coach elite"]) == "It takes $14,000 in hand to sign an elite coach.\n"
  expect after(["coach club", "coach"]).contains("club*") and after(["travel"]).contains("budget*")
  expect after(["coach club", "status"]).contains("A week at home costs $600")
}

type Steps = List<Step> where it.size <= 30

test "whatever is typed, the bulletins account for every dollar and only entries are played" (
  steps: Steps,
) {
  set_time_limit(120s)
  var career = new_career, cash = 3000, asked = Set<Text>()
  for step in steps + [Step.next, :next, :next] {
    if career.ending() is not none { break }
    week = career.week()
    line = typed(step, calendar.number_of(week))
    reply = respond(edit career, line).text
    if step is :enter(ahead, _, _) and ahead >= 2 {
      for code in line.words() { asked.add("{code.trim_suffix("!")}") }
    }

    if step == :next {
      // The statement is the first sentence, which has the balance and then each line.
      amounts = printed_money(section_text(reply, "Cash").cut('.').0)
      cash += amounts[1..].sum()
      expect amounts[0] == cash and career.account.balance == cash
      if career.result_in(week) is some(result) { expect asked.has(code_of(week, result.event)) }
    }

    for view in ["plan", "calendar", "status"] {
      expect not respond(edit career, view).text.is_empty()
    }
  }
}

test "no operand makes a command panic" (verb: Verb, week: Ahead, letter: Letter, rest: Text) {
  var career = new_career
  _ = respond(edit career, "{verb.name} {week}{each("", "{Char(letter)}")}{each("", rest)}")
  expect career.week() - new_career.week() <= 52
}

test "each command shows its own screen" {
  expect after(["points"]) == defense.points_table(new_career)
  expect after(["plan"]) == planner.plan_page(new_career)
  expect after(["history"]) == history.history_page(new_career)
  expect after(["rules"]) == rulebook.rules_page()
  expect after(["rankings 30"]) == listings.rankings_page(new_career, 30)
  expect after(["calendar 9"]) == planner.calendar_page(new_career, [9])
  expect after(["next", "list 3b"]).starts_with("Pune (Tour 250, hard), by the rankings")
  expect after(["next", "next", "next", "results 3b"]).starts_with("3b Pune")
  expect Verb.all.all(verb => after(["help"]).contains(verb.usage))
}

test "a signing fee and a fine are on the next bulletin, and only on that one" {
  orders: List<Str> = ["enter 3e", "next", "withdraw 3", "coach club", "next"]
  expect section_text(after(orders), "Cash")
    == "$550, after late withdrawal -$500, signing fee -$1,000, coach -$250, rent and kit -$350."
  expect section_text(after(orders + ["coach nobody", "next"]), "Cash")
    == "$200, after rent and kit -$350."
}

test "a finished career plays no more weeks, and opens at its verdict" {
  var career = finished(new_career)
  expect respond(edit career, "next 5").text
    == "This career is over. You can still look around, or quit.\n"
  expect welcome(career, is_saved: true).starts_with("\n== The end =")
}
