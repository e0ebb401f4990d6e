// What an ache or an injury does to a career. How they come about is in body.tests.
import ./calendar { events_in, number_of }
import ./career { Career, first_week, set_condition }
import ./helpers {
  accepted_in_canberra, choice, injured_career, league_career, new_career, play_weeks, reply_to,
}
import ./money { Line }
import ./orders { Activity }
import ./session { respond }
import ./words

test "an ache excuses a late withdrawal" {
  var career = accepted_in_canberra()
  set_condition(edit career, :aching(:knee, 2))
  career.obey(:withdraw(3))
  expect career.account.lines == []
}

test "an injury takes the player off the list, at no cost" {
  var career = accepted_in_canberra()
  set_condition(edit career, :injured(:knee, 2))
  play_weeks(edit career, 1)
  expect career.report?.forced_out_of == 4
  play_weeks(edit career, 1)
  expect career.report?.statement.lines == [Line { item: :living, amount: -350 }]
}

test "an injury rules out just the weeks that it lasts" {
  var career = new_career
  career.obey(:schedule([1, 2, 3], :league))
  set_condition(edit career, :injured(:knee, 2))
  expect [0, 1, 2].map(ahead => words.plan_text(career, first_week + ahead))
    == ["rest at home (injured)", "rest at home (injured)", "play club league for a fee"]
}

test "an entry is refused whole for the first week typed that the injury rules out" {
  var career = injured_career()
  (plans, journal) = (copy career.plans, copy career.journal)
  refusals: List<(Str, Str)> = [
    ("enter 8c", "Aoki will still be injured in week 8."),
    ("enter 10c 9c 8c", "Aoki will still be injured in week 9."),

    // Any other reason comes first, wherever it's typed.
    ("enter 8c 6c", "Entries for week 6 have closed."),
    ("enter 8c 8c", "8c is listed twice."),
    ("enter 8c 10z", "There's no event 10z."),
  ]

  for (line, reason) in refusals { expect respond(edit career, line).text == "{reason}\n" }
  expect career.plans == plans and career.journal == journal
  expect respond(edit career, "enter 10c").text
    == "Week 10   entering Alicante (Challenger 75, hard)\n"
  expect respond(edit career, "enter 4d").text.starts_with("Week 4    Next season: entering")
}

// The test runs once for each length of ache and of injury.
fn Career.hurt_each_way(edit self) {
  length = each(1..=8)
  set_condition(edit self, each(:aching(:knee, length), :injured(:knee, length)))
}

test "any week off helps an ache or an injury, or else leaves it alone and says so" {
  var career = new_career
  activity: Activity =
    each(:rest(:home), :rest(:away), :train(:clay, :home), :train(:clay, :away), :league)
  career.obey(:schedule([1], activity))
  expect not reply_to(career, ["next"]).contains("neither heals")

  career.hurt_each_way()
  before = career.player().body.condition
  is_told = respond(edit career, "next").text.contains("neither heals nor worsens it")
  after = career.player().body.condition
  has_helped = match (before, after) {
    (:aching(_, was), :aching(_, now)) | (:injured(_, was), :injured(_, now)) => now < was
    else => after == :fit
  }

  expect is_told == not has_helped
  if is_told { expect activity == :league and after == before }
}

test "a player who is accepted goes on to play, or else was warned, and isn't fined" {
  var career = new_career
  career.obey(:enter([choice(3, 4)]))
  career.hurt_each_way()
  told = respond(edit career, "next").text
  expect told.contains("Accepted for week 3")

  play_weeks(edit career, 2)
  has_played = career.result_in(first_week + 2) is not none
  expect told.contains("will still be injured") == not has_played
  if not has_played { expect career.account.balance == 3000 - 3 * 350 }
}

test "a week can be entered unless the player turns out to be still injured when it comes" {
  set_time_limit(120s)
  var career = league_career()
  play_weeks(edit career, each(0, 48))  // From week 49, an injury can last into next season.
  career.hurt_each_way()

  var later = copy career
  play_weeks(edit later, 1)
  for _ in 2..=9 {
    play_weeks(edit later, 1)
    if events_in(later.week()).is_empty() { continue }
    number = number_of(later.week())
    reply = respond(edit career, "enter {number}a").text
    is_out = later.player().body.is_injured()
    expect (reply == "Finch will still be injured in week {number}.\n") == is_out
    expect career.wishes_for(later.week()).is_empty() == is_out
  }
}
