// What it costs, in money and in fatigue, to be somewhere for a week.
import ./calendar { Event }
import ./countries { Country, distance_km }

// `town` is none at the player's own home.
pub data Location { country: Country, town: Text? }

pub fn venue(event: Event) -> Location { Location { country: event.country, town: event.town } }

// `hotel_fatigue` is what a week in that class of hotel adds, or takes away.
pub table Style | cents_per_km: Int | hotel: Int | km_per_fatigue: Int | hotel_fatigue: Int {
  budget        | 6                 | 400        | 700                 | 5
  standard      | 11                | 850        | 1400                | 0
  luxury        | 35                | 2500       | 4000                | -5
}

// Baggage and transfers, however short the journey is.
const fare_minimum = 80

pub fn Style.fare(self, km: Int) -> Int { fare_minimum + km * @cents_per_km / 100 }

pub data Trip { km: Int, fare: Int, hotel: Int, fatigue: Int }

// Returns what it takes to go to a place and spend the week there.
pub fn trip(from: Location, to: Location, style: Style) -> Trip {
  km = if from == to { 0 } else { distance_km(from.country, to.country) }
  is_away = to.town is not none
  Trip {
    km,
    fare: if km == 0 { 0 } else { style.fare(km) },
    hotel: if is_away { style.hotel } else { 0 },
    fatigue: km / style.km_per_fatigue + if is_away { style.hotel_fatigue } else { 0 },
  }
}
