// The countries that the tour visits and that its players come from.

// Each position is roughly where the country's tournaments are, in degrees north and east.
pub table Country | code: Str | title: Str  | latitude: F64 | longitude: F64 {
  argentina       | "ARG"     | "Argentina" | -34.0         | -60.0
  australia       | "AUS"     | "Australia" | -35.0         | 146.0
  brazil          | "BRA"     | "Brazil"    | -23.0         | -46.0
  britain         | "GBR"     | "Britain"   | 52.0          | -1.0
  canada          | "CAN"     | "Canada"    | 45.0          | -76.0
  china           | "CHN"     | "China"     | 31.0          | 117.0
  czechia         | "CZE"     | "Czechia"   | 50.0          | 15.0
  france          | "FRA"     | "France"    | 47.0          | 2.0
  germany         | "GER"     | "Germany"   | 51.0          | 10.0
  india           | "IND"     | "India"     | 17.0          | 77.0
  italy           | "ITA"     | "Italy"     | 43.0          | 12.0
  japan           | "JPN"     | "Japan"     | 35.0          | 138.0
  mexico          | "MEX"     | "Mexico"    | 20.0          | -100.0
  spain           | "ESP"     | "Spain"     | 40.0          | -3.0
  sweden          | "SWE"     | "Sweden"    | 58.0          | 15.0
  tunisia         | "TUN"     | "Tunisia"   | 36.0          | 10.0
  usa             | "USA"     | "the USA"   | 37.0          | -92.0
}

const earth_radius_km = 6371.0
const domestic_km = 400

// Returns the length of a journey between two towns in these countries, to the nearest 100 km.
pub fn distance_km(from: Country, to: Country) -> Int {
  if from == to { return domestic_km }
  a = from.latitude.to_radians()
  b = to.latitude.to_radians()
  apart = (from.longitude - to.longitude).to_radians()
  angle = (a.sin() * b.sin() + a.cos() * b.cos() * apart.cos()).acos()
  hundreds = (angle * earth_radius_km / 100.0).round().to_int(0, 201)
  100 * (hundreds else panic("no two countries are more than half the world apart"))
}

test distance_km {
  :france, :france     => 400
  :france, :germany    => 700
  :britain, :australia => 16_800
}

test "a journey is as long in both directions, and never shorter than one at home" {
  from = each(Country.all)
  to = each(Country.all)
  expect distance_km(from, to) == distance_km(to, from) and distance_km(from, to) >= 400
}
