// The tour's calendar, which is the same every season.
import ./countries { Country }
import ./tiers { Tier }

pub const weeks_in_year = 52

// Weeks are counted from 0 at the start of the simulation, and run on from one season to the next.
pub type Week = Int

// A week's number within its season, as the user sees it.
pub type WeekNumber = Int where 1 <= it <= weeks_in_year

pub fn number_of(week: Week) -> WeekNumber { week.floor_mod(weeks_in_year) + 1 }

// Returns the number of a later week. After 52 comes 1.
pub fn number_after(number: WeekNumber, weeks: Int) -> WeekNumber {
  (number - 1 + weeks).floor_mod(weeks_in_year) + 1
}

// Returns the first week with this number, counting from `now` itself.
pub fn next_week_numbered(number: WeekNumber, now: Week) -> Week {
  claim now <= result < now + 52 and number_of(result) == number

  now + (number - number_of(now)).floor_mod(weeks_in_year)
}

pub type Surface = hard | clay | grass

pub data Event { town: Text, country: Country, tier: Tier, surface: Surface }

// Returns a week's tournaments, the biggest first. An event is known by its position here.
pub fn events_in(week: Week) -> [Event] { season[number_of(week) - 1] }

pub fn event_at(week: Week, event: Size) -> read Event { events_in(week)[event] }
pub fn town_of(week: Week, event: Size) -> Str { event_at(week, event).town }
pub fn tier_of(week: Week, event: Size) -> Tier { event_at(week, event).tier }

// Returns the name by which the user enters an event, such as "12b".
pub fn event_code(number: WeekNumber, event: Size) -> Text { "{number}{Char(u8('a' + event))}" }

pub fn code_of(week: Week, event: Size) -> Text { event_code(number_of(week), event) }

// A run of tournaments in one country: its first week, and a town for each week.
type Swing = (WeekNumber, Tier, Surface, Country, Text)

const main_tour: List<Swing> = [
  (3, :tour_250, :hard, :australia, "Brisbane, Adelaide"),
  (3, :tour_250, :hard, :india, "Pune"),
  (5, :major, :hard, :australia, "Melbourne"),
  (6, :tour_250, :hard, :france, "Montpellier, Marseille"),
  (7, :tour_250, :clay, :argentina, "Cordoba, Buenos Aires"),
  (8, :tour_500, :hard, :usa, "Dallas"),
  (9, :tour_500, :clay, :brazil, "Rio de Janeiro"),
  (9, :tour_250, :hard, :usa, "Delray Beach"),
  (10, :tour_500, :hard, :mexico, "Acapulco"),
  (11, :masters, :hard, :usa, "Indian Wells"),
  (13, :masters, :hard, :usa, "Miami"),
  (14, :tour_250, :clay, :usa, "Houston"),
  (14, :tour_250, :clay, :tunisia, "Tunis"),
  (15, :masters, :clay, :france, "Nice"),
  (16, :tour_500, :clay, :spain, "Barcelona"),
  (16, :tour_250, :clay, :germany, "Munich"),
  (17, :tour_250, :clay, :czechia, "Prague"),
  (18, :masters, :clay, :spain, "Madrid"),
  (20, :masters, :clay, :italy, "Rome"),
  (21, :tour_250, :clay, :france, "Lyon"),
  (22, :major, :clay, :france, "Paris"),
  (24, :tour_250, :grass, :germany, "Stuttgart"),
  (25, :tour_500, :grass, :germany, "Halle"),
  (25, :tour_250, :grass, :spain, "Mallorca"),
  (26, :tour_250, :grass, :britain, "Eastbourne"),
  (27, :major, :grass, :britain, "London"),
  (29, :tour_250, :clay, :sweden, "Bastad"),
  (29, :tour_250, :grass, :usa, "Newport"),
  (30, :tour_500, :clay, :germany, "Hamburg"),
  (30, :tour_250, :hard, :mexico, "Los Cabos"),
  (31, :tour_500, :hard, :usa, "Washington"),
  (31, :tour_250, :clay, :italy, "Palermo"),
  (32, :masters, :hard, :canada, "Toronto"),
  (34, :masters, :hard, :usa, "Cincinnati"),
  (35, :tour_250, :hard, :usa, "Winston-Salem"),
  (36, :major, :hard, :usa, "New York"),
  (38, :tour_250, :hard, :china, "Chengdu, Hangzhou"),
  (40, :tour_500, :hard, :china, "Beijing"),
  (40, :tour_500, :hard, :japan, "Tokyo"),
  (41, :masters, :hard, :china, "Shanghai"),
  (43, :tour_250, :hard, :sweden, "Stockholm"),
  (43, :tour_250, :hard, :italy, "Florence"),
  (44, :tour_500, :hard, :germany, "Cologne"),
  (45, :masters, :hard, :france, "Bercy"),
  (46, :tour_250, :hard, :france, "Metz"),
]

// These three circuits each have a Challenger every week of the season.
const europe: List<Swing> = [
  (3, :challenger_75, :hard, :france, "Quimper, Rennes, Cherbourg, Pau, Lille"),
  (8, :challenger_75, :hard, :spain, "Tenerife, Las Palmas, Alicante"),
  (11, :challenger_75, :clay, :spain, "Murcia, Girona, Marbella"),
  (14, :challenger_75, :clay, :italy, "Naples, Barletta, Monza, Cagliari, Turin"),
  (19, :challenger_75, :clay, :czechia, "Ostrava, Brno, Prostejov, Pilsen"),
  (23, :challenger_75, :grass, :britain, "Surbiton, Nottingham, Ilkley, Manchester"),
  (27, :challenger_75, :clay, :germany, "Karlsruhe, Brunswick, Marburg, Bonn, Augsburg"),
  (32, :challenger_75, :clay, :italy, "Cordenons, Todi, Como, Genoa, Trieste"),
  (37, :challenger_75, :clay, :spain, "Seville, Valencia, Vigo"),
  (40, :challenger_75, :hard, :france, "Orleans, Roanne, Brest, Nantes"),
  (44, :challenger_75, :hard, :sweden, "Malmo, Gothenburg, Uppsala"),
  (47, :challenger_75, :hard, :italy, "Bergamo, Rovereto, Andria"),
]

const americas: List<Swing> = [
  (3, :challenger_75, :clay, :argentina, "Tigre, Rosario, Santa Fe, Mendoza"),
  (7, :challenger_75, :clay, :brazil, "Piracicaba, Santos, Curitiba"),
  (10, :challenger_75, :hard, :mexico, "Monterrey, Puebla, Merida, Morelos, Leon"),
  (15, :challenger_75, :clay, :usa, "Sarasota, Tallahassee, Savannah, Pensacola"),
  (19, :challenger_75, :clay, :brazil, "Porto Alegre, Recife, Salvador, Belem"),
  (23, :challenger_75, :hard, :usa, "Little Rock, Tyler, Wichita, Tulsa, Cary"),
  (28, :challenger_75, :hard, :canada, "Winnipeg, Granby, Gatineau, Halifax"),
  (32, :challenger_75, :hard, :usa, "Lexington, Lincoln, Aptos, Columbus, Tiburon, Fairfield"),
  (38, :challenger_75, :clay, :argentina, "Salta, Tucuman, La Plata, Neuquen"),
  (42, :challenger_75, :clay, :brazil, "Campinas, Sao Paulo, Brasilia, Florianopolis"),
  (46, :challenger_75, :hard, :usa, "Knoxville, Champaign, Austin, Phoenix"),
]

const asia_pacific: List<Swing> = [
  (3, :challenger_75, :hard, :australia, "Canberra, Bendigo, Burnie, Launceston"),
  (7, :challenger_75, :hard, :india, "Chennai, Bengaluru, Delhi, Kolkata"),
  (11, :challenger_75, :hard, :japan, "Kyoto, Yokohama, Nagoya, Fukuoka"),
  (15, :challenger_75, :hard, :china, "Shenzhen, Guangzhou, Wuxi, Nanjing, Wuhan"),
  (20, :challenger_75, :clay, :china, "Anning, Kunming, Qingdao, Dalian"),
  (24, :challenger_75, :grass, :japan, "Karuizawa, Gifu, Kurume"),
  (27, :challenger_75, :hard, :japan, "Sapporo, Sendai, Niigata, Osaka, Okayama"),
  (32, :challenger_75, :hard, :china, "Jinan, Tianjin, Suzhou, Ningbo, Xiamen, Zhuhai"),
  (38, :challenger_75, :hard, :india, "Mumbai, Hyderabad, Jaipur, Indore"),
  (42, :challenger_75, :hard, :australia, "Darwin, Cairns, Playford, Sydney"),
  (46, :challenger_75, :hard, :japan, "Matsuyama, Kobe, Toyota, Chiba"),
]

// These resorts each hold a Futures every week of the season.
const resorts: List<Event> = [
  Event { town: "Monastir", country: :tunisia, tier: :futures, surface: :hard },
  Event { town: "Cancun", country: :mexico, tier: :futures, surface: :clay },
]

const first_playing_week = 3
const last_playing_week = 49

const season: List<List<Event>> = build_season()

fn build_season() -> List<List<Event>> {
  var weeks = List.filled(weeks_in_year, List<Event>())
  for (number, event) in main_tour.flat_map(stops) { weeks[number - 1].push(event) }
  for turn, circuit in [europe, americas, asia_pacific] {
    for (number, event) in circuit.flat_map(stops) {
      // The circuits take turns to hold a big one.
      weeks[number - 1].push(
        if number % 4 == turn { Event { ..event, tier: :challenger_125 } } else { event }
      )
    }
  }

  for number in first_playing_week..=last_playing_week { weeks[number - 1].extend(resorts) }
  for edit events in weeks { events.sort_by(event => Int(event.tier)) }
  weeks
}

fn stops(swing: Swing) -> List<(Int, Event)> {
  (first_week, tier, surface, country, names) = swing
  towns = names.split_text(", ").list()
  List.filled_by(
    towns.size,
    at => (first_week + at, Event { town: towns[at], country, tier, surface }),
  )
}
