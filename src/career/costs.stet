// Prices a week. Playing and forecasting both use this, so that they agree.
part of career

pub const living_cost = 350

// Where a week is spent, how the player gets there, and what it all costs, before any prize money.
pub data Itinerary { engagement: Engagement, location: Location, trip: Trip, lines: List<Line> }

pub fn Career.itinerary(self, week: Week, engagement: Engagement, from: Location) -> Itinerary {
  location = match engagement {
    :tournament(event) => travel.venue(event_at(week, event))
    :off(activity) if base_of(activity) == :away => from
    :off(_) => Location { country: @player().home, town: none }
  }

  trip = @trip(from, location)
  lines = [
    Line { item: :league, amount: if engagement == :off(:league) { @league_fee(week) } else { 0 } },
    Line { item: :fares, amount: -trip.fare },
    Line { item: :hotel, amount: -trip.hotel },
    Line { item: :coach, amount: -@coach.fee },
    Line { item: :living, amount: -living_cost },
  ]

  Itinerary { engagement, location, trip, lines: lines.filter(line => line.amount != 0) }
}

pub fn Career.trip(self, from: Location, to: Location) -> Trip {
  alone = travel.trip(from, to, @style)
  Trip { ..alone, fare: if @coach.travels { 2 * alone.fare } else { alone.fare } }
}

// A club pays more for a bigger name, as far as its budget goes. For a later week, this supposes
// that the player wins no more points.
pub fn Career.league_fee(self, week: Week) -> Int {
  min(300 + 3 * ranking.standing(@id, @results(), week).points, 1500)
}
