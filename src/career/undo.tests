// Taking back an order: first in the career itself, and then as the user types it. What it does to
// a save is in main.tests.
import ../helpers {
  accepted_in_canberra, after, career_after, choice, finished, league_career, new_career,
  play_weeks, replies_to, reply_to, screens, section_text,
}
import ../session { respond }
import ../steps { Ahead, Letter, Step, typed }

test "undoing orders one by one passes back through the same careers" {
  var career = accepted_in_canberra(), earlier = List<Career>()
  set_cash(edit career, career.account.balance + 2000)
  given: List<Order> = [
    :enter([choice(4, 3), choice(5, 0)]),
    :hire(:club),
    :set_goal(choice(22, 0)),
    :withdraw(4),
    :hire(:touring),
    :schedule([5, 6], :league),
    :travel(:luxury),
    :travel(:luxury),
    :drop_goal,
    :hire(:nobody),
  ]

  for order in given {
    earlier.push(career)
    career.obey(order)
  }

  for at, order in reverse given {
    expect career.undo() == order
    expect screens(career) == screens(earlier[at])
    expect career.journal == earlier[at].journal and career.account == earlier[at].account
  }
}

test "a week that's been played can't be undone, and nor can an order from before it" {
  var career = league_career()
  for _ in 0..52 {
    career.obey(:travel(:standard))
    career.obey(:play_week)
    expect career.undo() fails :nothing_to_undo
  }
}

test "a withdrawal from an entry list can't be undone, even if it was free" {
  var career = accepted_in_canberra()
  play_weeks(edit career, each(0, 1))
  set_condition(edit career, each(:fit, :aching(:knee, 2)))
  career.obey(:travel(:standard))
  career.obey(:withdraw(3))
  withdrawn = screens(career)
  career.obey(:schedule([3], :league))
  expect career.undo() == :schedule([3], :league)
  expect career.undo() fails :nothing_to_undo
  expect screens(career) == withdrawn and career.accepted_in(first_week + 2) is none
}

test "undo brings back an entry from before an injury, though it can't be typed again" {
  var career = new_career
  career.obey(:enter([choice(3, 4)]))
  set_condition(edit career, :injured(:knee, 4))
  expect reply_to(career, ["league 3", "undo"]) == "Undone.\nWeek 3    rest at home (injured)\n"
  expect reply_to(career, ["league 3", "undo", "next"]) == reply_to(career, ["next"])
}

// Types the lines into a new career, and returns the replies to all but the first `unseen`.
fn transcript(lines: [Str], unseen: Size) -> Text {
  replies_to(new_career, lines)[unseen..].join("")
}

test "undo brings back the entries that a slip wiped out" {
  expect after(["enter 3e 4d 5a 5d", "league 3-9", "undo"]) == """
    Undone.
    Week 3    entering Canberra (Challenger 75, hard)
    Week 4    entering Bendigo (Challenger 75, hard)
    Week 5    entering Melbourne (Major, hard), or else Burnie (Challenger 75, hard)
    Week 6    rest at home (no plans)
    Week 7    rest at home (no plans)
    Week 8    rest at home (no plans)
    Week 9    rest at home (no plans)

    """
  expect after(["enter 3e 4d 5a 5d", "league 3-9", "undo", "league 8-9", "plan"])
    == after(["enter 3e 4d 5a 5d", "league 8-9", "plan"])
}

test "undo passes over screens and refusals, and returns a fee that no bulletin then lists" {
  expect after(["undo"]) == "There's nothing to undo.\n"
  lines: List<Str> = ["coach club", "plan", "enter 5z", "coach elite", "undo 2", "undo", "undo"]
  expect transcript(lines, unseen: 2) == """
    There's no event 5z.
    It takes $14,000 in hand to sign an elite coach.
    Usage: undo (take back your last command)
    Undone.
    Finch now has no coach.
    That returns $1,000, which leaves $3,000.
    There's nothing to undo.

    """
  expect section_text(after(lines + ["next"]), "Cash") == "$2,650, after rent and kit -$350."
}

test "undo counts a command that left things as they were" {
  lines: List<Str> = ["goal 22a!", "travel standard", "travel standard", "goal none"]
  expect transcript(lines + ["undo", "undo", "undo", "undo", "undo"], unseen: 4) == """
    Undone.
    Goal      Aiming for the main draw at Paris (22a). Entries close in week 20.
              Last year's cut was 121st, which takes 368 today. You'll have 143
              left, or 225 too few.
              Your plans can't make that up.
              You haven't entered it yet.
    Undone.
    From now on you travel standard.
    Undone.
    From now on you travel budget.
    Undone.
    You have no goal.
    There's nothing to undo.

    """
  expect after(["coach club", "coach club", "undo"]) == "Undone.\nFinch now has a club coach.\n"
}

test "undo takes back this week's commands, and rehires a coach for nothing" {
  start: List<Str> = ["coach club", "enter 3e 5a", "next"]
  lines = start + ["coach nobody", "withdraw 5", "train 1 clay", "undo", "undo", "undo"]
  expect transcript(lines, unseen: 6) == """
    Undone.
    Week 1    Next season: rest at home (no plans)
    Undone.
    Week 5    entering Melbourne (Major, hard)
    Undone.
    Finch now has a club coach.

    """
  expect after(lines + ["next"]) == after(start + ["next"])
}

test "undo can't change an entry once its list has been seen, or get back on a list" {
  lines: List<Str> = each(["enter 3e", "next"], ["enter 3e", "next", "withdraw 3"])
  expect after(lines + ["undo"]) == "There's nothing to undo.\n"
  expect after(lines + ["undo", "list 3e"]) == after(lines + ["list 3e"])
}

test "a finished career refuses undo" {
  var career = finished(new_career)
  expect respond(edit career, "undo").text
    == "This career is over. You can still look around, or quit.\n"
  expect respond(edit career, "undo 2").text.starts_with("Usage: undo")
}

test "help lists undo after next" {
  expect after(["help"])
    .contains("you're needed\nundo                        take back your last command\nstatus ")
}

type Move = step(Step) | goal(Ahead, Letter) | drop_goal | travel(Style) | undo
type Moves = List<Move> where it.size <= 30

test "whatever is typed and undone, the game goes on as if only the rest had been typed" (
  moves: Moves,
) {
  set_time_limit(120s)
  start = career_after(new_career, ["enter 3e 4d 5a", "next"])

  // `kept` has the accepted lines that haven't been undone, and the first `settled` can't be.
  var career = copy start, kept = List<Text>(), settled = 0
  for move in moves + [Move.undo] {
    if career.ending() is not none { break }
    now = number_of(career.week())
    line = match move {
      :step(step) => typed(step, now)
      :goal(ahead, letter) => "goal {now + ahead}{Char(letter)}"
      :drop_goal => "goal none"
      :travel(style) => "travel {style.name}"
      :undo => "undo"
    }

    orders_before = career.journal.size
    reply = respond(edit career, line).text
    if move == :undo {
      expect reply.starts_with("Undone.\n") == (kept.size > settled)
      if kept.size > settled { _ = kept.pop() }
    } else if career.journal.size > orders_before {
      kept.push(line)
      if move is :step(:next | :withdraw(0 | 1)) { settled = kept.size }
    }
  }

  var plain = career_after(start, kept.map(line => line[..]))
  expect career.journal == plain.journal and screens(career) == screens(plain)
  for _ in 0..3 {
    expect respond(edit career, "next").text == respond(edit plain, "next").text
  }
}
