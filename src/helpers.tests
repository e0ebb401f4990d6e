// What the tests of a career share.
import ./calendar { Week, events_in, number_of }
import ./career { Career, first_week }
import ./entries { Wish }
import ./orders { Choice }
import ./ranking { Result }
import ./session
import ./welcome { welcome }

// Every test starts from a copy of this, since simulating its first two seasons takes a while.
pub const new_career: Career = Career.new(1)

pub fn choice(week: Int, event: Size) -> Choice { Choice { week, wish: Wish { event } } }

pub fn play_weeks(edit career: Career, weeks: Int) {
  for _ in 0..weeks { career.obey(:play_week) }
}

// A replayed entry isn't refused for an injury, so it also stands for one that was made before it.
pub fn enter_even_if_injured(edit career: Career, week: Week, wishes: [Wish]) {
  career.obey(:enter(wishes.map(wish => Choice { week: number_of(week), wish })), is_replay: true)
}

// Types the lines into a career, and returns the reply to each.
fn type_lines(edit career: Career, lines: [Str]) -> List<Text> {
  lines.map(line => session.respond(edit career, line).text)
}

// Types the lines into a copy of a career, and returns the reply to each.
pub fn replies_to(start: Career, lines: [Str]) -> List<Text> {
  var career = copy start
  type_lines(edit career, lines)
}

// Returns just the reply to the last.
pub fn reply_to(start: Career, lines: [Str]) -> Text { replies_to(start, lines)[lines.size - 1] }

// Does the same for a new career.
pub fn after(lines: [Str]) -> Text { reply_to(new_career, lines) }

// Returns how many weeks the last line played, and why it stopped.
pub fn run_of(career: Career, lines: [Str]) -> (Int, Text) {
  reply = reply_to(career, lines)
  (reply.count("== Season"), section_text(reply, "Stopped"))
}

pub fn career_after(take career: Career, lines: [Str]) -> Career {
  _ = type_lines(edit career, lines)
  career
}

// Returns every screen that shows something about the career.
pub fn screens(career: Career) -> Text {
  coming = number_of(career.week() + 1)
  own = ["status", "plan", "calendar", "points", "goal", "coach", "travel", "history"]
  welcome(career, is_saved: true)
    + replies_to(career, own).join("")
    + replies_to(career, ["rankings", "results", "list {coming}e", "worth {coming}e"]).join("")
}

// Plans the league for every week of the first season, which is enough to live on.
pub fn league_career() -> Career { career_after(new_career, ["league 1-52"]) }

// Week 3's fifth event is the Challenger in Canberra, and it's now the Monday of week 2.
pub fn accepted_in_canberra() -> Career {
  var career = new_career
  career.obey(:enter([choice(3, 4)]))
  play_weeks(edit career, 1)
  expect events_in(first_week + 2)[4].town == "Canberra" and career.accepted_in(first_week + 2) == 4
  career
}

// Plays on until the career is over.
pub fn finished(take career: Career) -> Career {
  while career.ending() is none { career.obey(:play_week) }
  career
}

// It's the Monday of week 5, and Aoki, who was hurt in the week just played, is out until week 10.
pub fn injured_career() -> Career {
  var career = Career.new(4)
  career.obey(:enter([choice(3, 4), choice(4, 3), choice(5, 0), choice(6, 1), choice(7, 2)]))
  play_weeks(edit career, 4)
  career
}

// Enters every major, and Monastir in each other week. With no rest, that season has titles, aches,
// injuries and recoveries, and the ranking moves both ways.
pub fn overworked_career() -> Career {
  var career = new_career
  for number in 3..=49 {
    events = events_in(number - 1)
    monastir = choice(number, events.size - 2)
    career.obey(
      :enter(if events[0].tier == :major { [choice(number, 0), monastir] } else { [monastir] })
    )
  }

  career
}

// Plays that season, and passes on the career from before and after each week.
pub fn for_each_week(check: fn(Career, Career)) {
  var career = overworked_career()
  for _ in 0..52 {
    before = copy career
    career.obey(:play_week)
    check(before, career)
  }
}

// Whether the player skipped qualifying on the way to last week's result.
pub fn started_direct(career: Career, result: Result) -> Bool {
  tournament = career.tour.last_week?.tournaments[result.event] else panic("it was played")
  not result.stage.is_qualifying() and not tournament.qualifiers.has(career.id)
}

// Undoes a screen's wrapping and padding.
pub fn flat(text: Str) -> Text { text.words().list().join(" ") }

// Reads each amount of dollars in some text. In a row of `plan`, those are Net and Cash.
pub fn printed_money(text: Str) -> List<Int> {
  text.words().filter(word => word.has('$')).map(word => {
    word.replace("$", "").replace(",", "").to_int() else panic("an amount is a number")
  })
}

// Returns what's printed beside a label, or "" if there's no such section.
pub fn section_text(page: Str, label: Str) -> Text {
  var text = "", is_inside = false
  for line in page.lines() {
    if not line.starts_with(" ") { is_inside = line.starts_with(label.pad_end(10)) }
    if is_inside { text.add(" {line[10..]}") }
  }

  flat(text)
}
