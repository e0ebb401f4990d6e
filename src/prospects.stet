// Whether the player's ranking gets them into an event. It's the word under You in the calendar.
import ./calendar { Week }
import ./career { Career }
import ./entries { Wish }
import ./tour { Cut }

pub type Prospect = direct | qualify | out

pub fn Prospect.allows(self, wish: Wish) -> Bool {
  match self {
    :direct => true
    :qualify => not wish.direct_only
    :out => false
  }
}

fn prospect(cut: Cut, rank: Int) -> Prospect {
  if rank <= (cut.direct else rank) { return :direct }
  if rank <= (cut.qualifying else rank) { :qualify } else { :out }
}

// Returns the place that the player holds in an event, or else the one that their ranking is worth.
pub fn prospect_in(career: Career, week: Week, event: Size) -> Prospect {
  if career.accepted_in(week) == event {
    return if career.places_off_main_draw(week, event) == 0 { :direct } else { :qualify }
  }

  rank = career.tour.entries_for(week)?.rank_of(career.id) else career.rank()
  prospect(latest_cut(career, week, event), rank)
}

pub fn latest_cut(career: Career, week: Week, event: Size) -> Cut {
  career.tour.latest_cut(week, event) else panic("every event was played last year")
}
