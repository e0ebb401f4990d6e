// The stops for lack of money are in going_broke.tests.
import ./body { Condition }
import ./helpers {
  after, for_each_week, injured_career, new_career, overworked_career, run_of, section_text,
}
import ./session { respond }

test "a run of weeks stops before a deadline passes with nothing planned" {
  reply = after(["rest 3-5", "next 20"])
  expect reply.count("== Season 1") == 3 and reply.contains("Nothing is planned for week 6.")
  expect reply.ends_with("It's Monday of week 4. Entries for week 6 close when you type next.\n")
}

test "a run of weeks stops at a missed cut" {
  expect after(["rest 3-20", "enter 5a!", "next 20"])
    .contains("Stopped   An entry was turned down.")
}

table severity(condition: Condition) -> Int {
  :fit           => 0
  :aching(_, _)  => 1
  :injured(_, _) => 2
}

test "a run of weeks stops at each new ache or injury, and plays on through an old one" {
  var expected = List<(Week, Text)>(), worst = 0
  for_each_week((before, after) => {
    now = severity(after.player().body.condition)
    is_worse = now > severity(before.player().body.condition)
    if is_worse { expected.push((after.week(), "Finch is hurt.")) }
    worst = max(worst, now)
  })

  var career = overworked_career(), stops = List<(Week, Text)>()
  while not career.has_just_ended_season() {
    reason = section_text(respond(edit career, "next 99").text, "Stopped")
    if reason != "" { stops.push((career.week(), reason)) }
  }

  expect stops == expected and worst == 2
  expect career.week() == new_career.week() + 52
}

test "a run of weeks stops at a season's end, with its review" {
  reply = after(["league 1-52", "next 99"])
  expect reply.count("== Season 1") == 52 and reply.contains("== End of season 1")
  expect not reply.contains("== Season 2")
}

test "a run that has played all of its weeks gives no reason to stop" {
  expect not after(["next 1"]).contains("Stopped") and after(["next 1"]) == after(["next"])
  expect after(["next 2"]).contains("Stopped")
}

test "a run of weeks stops once at the deadline of a goal that hasn't been entered" {
  closing = "Entries for Melbourne are about to close."
  expect run_of(new_career, ["league 1-8", "goal 5a", "next 6"]) == (2, closing)
  expect run_of(new_career, ["league 1-8", "enter 5d", "goal 5a", "next 6"]) == (2, closing)
  expect run_of(new_career, ["league 1-8", "goal 5a", "next 2"]) == (2, "")
  expect run_of(new_career, ["league 1-8", "goal 5a", "next 6", "next 3"]) == (3, "")
  expect run_of(new_career, ["league 1-8", "enter 5d 5a", "goal 5a!", "next 4"]) == (2, closing)
  expect run_of(new_career, ["league 1-8", "enter 5a 5d", "goal 5a!", "next 4"]) == (4, "")
}

test "a run of weeks stops at the deadline of a goal that the entry doesn't put first" {
  entry = each("enter 5d 5a", "enter 5a!")
  expect run_of(new_career, [entry, "goal 5a", "rest 3-4", "next 3"])
    == (2, "Entries for Melbourne are about to close.")
}

test "a run of weeks doesn't stop for a goal that an injury rules out" {
  career = injured_career()
  expect run_of(career, ["rest 8-12", "goal 9a", "next 5"]) == (5, "")
  expect run_of(career, ["rest 8-12", "goal 10a", "next 5"])
    == (3, "Entries for Acapulco are about to close.")
}

test "a goal's deadline comes after every other reason to stop, except that nothing is planned" {
  expect run_of(new_career, ["goal 4d", "next 3"]) == (1, "Entries for Bendigo are about to close.")
  expect run_of(new_career, ["enter 3a", "goal 4d", "next 3"]) == (1, "An entry was turned down.")
  expect run_of(new_career, ["rest 1-20", "goal 12a", "next 20"])
    == (9, "The account is overdrawn.")
  expect run_of(new_career, ["league 1-52", "next 50", "goal 3a", "next 9"]) == (2, "")
}
