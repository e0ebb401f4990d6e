// What the tests of a career share.
import ./calendar { events_in, number_of }
import ./career { Career }
import ./entries { Wish }
import ./orders { Choice, Order }
import ./ranking { Result }
import ./session
import ./welcome { welcome }

// Every test starts from a copy of this, since simulating its first two seasons takes a while.
pub const new_career: Career = Career.new(1)

pub fn choice(week: Int, event: Size) -> Choice { Choice { week, wish: Wish { event } } }

pub fn play_weeks(edit career: Career, weeks: Int) {
  for _ in 0..weeks { career.obey(:play_week) }
}

// Types the lines into a copy of a career, and returns the reply to the last.
pub fn reply_to(start: Career, lines: [Str]) -> Text {
  var career = copy start, reply = ""
  for line in lines { reply = session.respond(edit career, line).text }
  reply
}

// Returns every screen that shows something about the career.
pub fn screens(start: Career) -> Text {
  var career = copy start, text = welcome(start, is_saved: true)
  coming = number_of(career.week() + 1)
  for view in ["status", "plan", "calendar", "points", "goal", "coach", "travel", "history"] {
    text.add(session.respond(edit career, view).text)
  }

  for view in ["rankings", "results", "list {coming}e", "worth {coming}e"] {
    text.add(session.respond(edit career, view).text)
  }

  text
}

// It's the Monday of week 5, and Aoki, who was hurt in the week just played, is out until week 10.
pub fn injured_career() -> Career {
  var career = Career.new(4)
  career.obey(:enter([choice(3, 4), choice(4, 3), choice(5, 0), choice(6, 1), choice(7, 2)]))
  play_weeks(edit career, 4)
  career
}

// Enters every major, and Monastir in each other week. With no rest, that season has titles, aches,
// injuries and recoveries, and the ranking moves both ways.
pub fn overworked_career() -> Career {
  var career = new_career
  for number in 3..=49 {
    events = events_in(number - 1)
    monastir = choice(number, events.size - 2)
    career.obey(
      :enter(if events[0].tier == :major { [choice(number, 0), monastir] } else { [monastir] })
    )
  }

  career
}

// Plays that season, and passes on the career from before and after each week.
pub fn for_each_week(check: fn(Career, Career)) {
  var career = overworked_career()
  for _ in 0..52 {
    before = copy career
    career.obey(:play_week)
    check(before, career)
  }
}

// Whether the player skipped qualifying on the way to last week's result.
pub fn started_direct(career: Career, result: Result) -> Bool {
  tournament = career.tour.last_week?.tournaments[result.event] else panic("it was played")
  not result.stage.is_qualifying() and not tournament.qualifiers.has(career.id)
}

// Undoes a screen's wrapping and padding.
pub fn flat(text: Str) -> Text { text.words().list().join(" ") }

// Reads the last two columns of a row of `plan`, which are Net and Cash.
pub fn printed_money(row: Str) -> List<Int> {
  row.words().list().last_items(2).map(word => {
    word.replace("$", "").replace(",", "").to_int() else panic("an amount is a number")
  })
}

// Returns what's printed beside a label, or "" if there's no such section.
pub fn section_text(page: Str, label: Str) -> Text {
  var text = "", is_inside = false
  for line in page.lines() {
    if not line.starts_with(" ") { is_inside = line.starts_with(label.pad_end(10)) }
    if is_inside { text.add(" {line[10..]}") }
  }

  flat(text)
}
