// Running out of money: the overdraft, the warnings that come first, and the end of the career.
import ./calendar { events_in, number_of }
import ./career { set_cash }
import ./coaching { Coach }
import ./entries { Wish }
import ./helpers {
  after, career_after, enter_even_if_injured, flat, for_each_week, new_career, play_weeks,
  printed_money, reply_to, run_of, section_text,
}
import ./orders { Activity }
import ./planner
import ./session { respond }
import ./travel { Style }
import ./welcome { welcome }

test "the career ends when a week closes more than $4,000 overdrawn, and not before" {
  var career = new_career
  debt = each(4000, 4001)
  set_cash(edit career, 350 - debt)
  play_weeks(edit career, 1)
  expect career.account.balance == -debt and (career.ending() == :broke) == (debt == 4001)
}

test "an idle player goes broke, after a warning, and then takes no more orders" {
  var career = career_after(new_career, ["rest 1-52"])
  expect respond(edit career, "next 52").text.contains("OVERDRAWN")
    and career.account.balance == -150
  for _ in 0..11 {
    expect not respond(edit career, "next").text.contains("The end")
  }

  expect flat(respond(edit career, "next").text).contains("the bank has stopped the card")
  expect respond(edit career, each("next", "league 30", "rest 9-7")).text
    .starts_with("This career is over.")
  expect career.account.balance == -4350
}

test "an empty account isn't overdrawn, so a run of weeks goes on" {
  var career = new_career
  career.obey(:schedule([3, 4, 5], :rest(:home)))
  set_cash(edit career, 350)
  _ = respond(edit career, "next 3")
  expect career.account.balance == -350
}

test "a run of weeks plays as many as were asked for, and stops at an overdraft" {
  var career = career_after(new_career, ["rest 1-52"])
  reply = respond(edit career, "next 3").text
  expect reply.count("== Season 1") == 3 and not reply.contains("Stopped")
  expect section_text(respond(edit career, "next 99").text, "Stopped")
    == "The account is overdrawn."
  expect career.account.balance == 3000 - 9 * 350
}

const extravagance: List<Str> = ["travel luxury", "enter 3e 4d", "rest 5"]

test "a run of weeks stops before one that could end the career, unless that's its first" {
  expect run_of(new_career, extravagance + ["next 3"]) == (2, "The money is running out.")
  expect run_of(new_career, extravagance + ["next 2"]) == (2, "")
  expect after(extravagance + ["next 3", "next 3"]).contains("== The end")
  expect section_text(after(extravagance + ["next 3", "travel budget", "next"]), "Cash")
    .starts_with("$1,162, after")
}

test "the plan ends with the first week that could end the career" {
  expect after(extravagance + ["plan"])
    .ends_with("first match.\nWeek 3 could end the career, at -$5,810.\n")
  expect after(["coach club", "train 1-12 hard", "plan"])
    .ends_with("first match.\nWeek 11 could end the career, at -$4,600.\n")
}

test "Ahead ends with the week that could end the career, once that's among its three" {
  expect section_text(after(extravagance + ["next 3"]), "Ahead")
    .ends_with("Week 5: rest at home Week 3 could end the career, at -$5,810.")

  var career = career_after(new_career, ["coach club", "train 1-12 hard"])
  for played in 1..=10 {
    for page in [respond(edit career, "next").text, welcome(career, is_saved: true)] {
      expect page.contains("\n          Week 11 could end the career, at -$4,600.\n\nIt's Monday")
        == (played >= 8)
    }
  }
}

test "running out of money comes just after an overdraft, as a reason to stop" {
  expect run_of(new_career, extravagance + ["enter 4a", "next 3"])
    == (2, "An entry was turned down.")
  expect run_of(new_career, ["rest 1-20", "travel luxury", "enter 10f", "next 20"])
    == (9, "The account is overdrawn.")
  expect after(["rest 1-20", "travel luxury", "enter 10f", "next 20"]).contains("Week 10 could end")
  expect run_of(new_career, extravagance + ["goal 5a", "next 3"])
    == (2, "The money is running out.")
  expect run_of(new_career, ["travel luxury", "enter 3e 4d", "next 3"])
    == (2, "The money is running out.")
}

test "the money only runs out below -$4,000" {
  var career = career_after(new_career, ["travel luxury", "enter 3e", "rest 4-5"])
  debt = each(4000, 4001)
  set_cash(edit career, 350 + 350 + 8110 - debt)

  // Week 4 has the flight home.
  first = if debt == 4001 { 3 } else { 4 }
  expect reply_to(career, [each("plan", "next")]).contains("Week {first} could end the career")
  run = reply_to(career, ["next 3"])
  expect run.contains("running out") == (debt == 4001) and not run.contains("The end")
}

type Hundreds = Int where 0 <= it <= 200
type EventIndex = Int where 0 <= it < 5

test "whatever is spent, only the first week of a run can end the career, and only if foretold" (
  savings: Hundreds,
  style: Style,
  coach: Coach,
  event: EventIndex,
  then: Activity,
) {
  set_time_limit(120s)
  for_each_week((today, _) => {
    var career = copy today
    closing = career.week() + 2
    set_cash(edit career, coach.signing_fee() + 100 * savings)
    career.obey(:hire(coach))
    career.obey(:travel(style))
    career.obey(:schedule([number_of(closing + 1)], then))
    if not events_in(closing).is_empty() {
      enter_even_if_injured(edit career, closing, [Wish { event }])
    }

    run = reply_to(career, ["next 4"])
    if run.contains("== The end") { expect run.count("== Season") == 1 }

    plan = planner.plan_page(career)
    career.obey(:play_week)
    expect career.account.balance >= printed_money(plan.lines()[1])[1]
    if career.ending() == :broke {
      expect plan.contains("\nWeek {number_of(today.week())} could end the career")
    }
  })
}
