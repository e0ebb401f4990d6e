const two_events: List<Tier> = [:tour_250, :challenger_75]
const both: List<Wish> = [Wish { event: 0 }, Wish { event: 1 }]

// `wishes` is in ranking order. The ids run the other way, so that a test can't confuse the two.
fn close_for(wishes: [List<Wish>]) -> Entries {
  rankings = List.filled_by(wishes.size, at => Standing {
    player: 199 - at,
    points: 0,
    best_result: 0,
    events_played: 0,
  })

  close(rankings, List.filled(200 - wishes.size, List<Wish>()) + wishes.reversed(), two_events)
}

fn ranks(entries: Entries, event: Size) -> List<Int> { entries.list(event).map(each => each.rank) }

fn from_to(first: Int, last: Int) -> List<Int> {
  List.filled_by(last - first + 1, at => first + at)
}

test "the best ranked get their first choice, the next their fallback, and the rest nothing" {
  entries = close_for(List.filled(100, both))
  expect ranks(entries, 0) == from_to(1, 44) and ranks(entries, 1) == from_to(45, 88)
  expect entries.event_of(199 - 87) == 1 and entries.event_of(199 - 88) is none
}

test "a player who won't qualify falls back as soon as the main draw is full" {
  choosy: List<Wish> = [Wish { event: 0, direct_only: true }, Wish { event: 1 }]
  entries = close_for(List.filled(29, choosy) + [both])
  expect ranks(entries, 0) == from_to(1, 28) + [30] and ranks(entries, 1) == [29]
}

test "a withdrawal moves the first qualifier into the main draw, and lets nobody new in" {
  var entries = close_for(List.filled(50, both))
  entries.withdraw(199)
  expect ranks(entries, 0) == from_to(2, 44) and ranks(entries, 1) == from_to(45, 50)
  expect entries.event_of(199) is none
}

type EventIndex = Size where it <= 1

test "nobody ranked lower takes a place that a player preferred" (
  habits: List<List<(EventIndex, Bool)>>,
) {
  if habits.is_empty() { return }
  wishes = List.filled_by(120, at => {
    habits[at % habits.size].map(((event, direct_only)) => Wish { event, direct_only })
  })

  entries = close_for(wishes)
  for at, asked in wishes {
    got = entries.event_of(199 - at)
    expect got is none or asked.any(wish => wish.event == got)
    for wish in asked {
      if wish.event == got { break }
      wanted = ranks(entries, wish.event)
      places = if wish.direct_only { 28 } else { 44 }
      expect wanted.size >= places and wanted[places - 1] < at + 1
    }
  }
}

test "a withdrawal promotes a qualifier over a better player who only asked for the main draw" {
  choosy: List<Wish> = [Wish { event: 0, direct_only: true }]
  var entries = close_for(List.filled(29, choosy) + [both])
  entries.withdraw(199)
  expect ranks(entries, 0) == from_to(2, 28) + [30]
}
