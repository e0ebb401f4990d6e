// The levels of tournament: how large their draws are, and what they pay.

// The biggest comes first, and a week's events are sorted in this order.
// `qualifiers` of the main draw's places go to the survivors of the qualifying draw.
pub table Tier   | title: Str       | main_draw: Size | qualifiers: Size | qualifying_draw: Size {
  major          | "Major"          | 128             | 16               | 128
  masters        | "Masters 1000"   | 64              | 8                | 32
  tour_500       | "Tour 500"       | 32              | 4                | 16
  tour_250       | "Tour 250"       | 32              | 4                | 16
  challenger_125 | "Challenger 125" | 32              | 4                | 16
  challenger_75  | "Challenger 75"  | 32              | 4                | 16
  futures        | "Futures 25"     | 32              | 4                | 16
}

pub fn Tier.is_main_tour(self) -> Bool { self is :major | :masters | :tour_500 | :tour_250 }

// How many players get into the main draw on their ranking.
pub fn Tier.direct_places(self) -> Size { @main_draw - @qualifiers }

// How many players get in at all.
pub fn Tier.places(self) -> Size { @direct_places() + @qualifying_draw }

// How far a player got: the title, or the round in which they lost. The best finish comes first.
pub table Stage | short: Str {
  title         | "W"
  final         | "F"
  semifinal     | "SF"
  quarterfinal  | "QF"
  last_16       | "R16"
  last_32       | "R32"
  last_64       | "R64"
  last_128      | "R128"
  qualifying_3  | "Q3"
  qualifying_2  | "Q2"
  qualifying_1  | "Q1"
}

pub fn Stage.is_qualifying(self) -> Bool { self is :qualifying_1 | :qualifying_2 | :qualifying_3 }

// Whether this is as far into a tournament as `other`, or further.
pub fn Stage.reaches(self, other: Stage) -> Bool { Int(self) <= Int(other) }

// Each row has a column for each Stage, in order, with 0 for a round that the tier doesn't have.
table points_by_stage(tier: Tier) -> [u16; 11] {
  :major          => [2000, 1300, 800, 400, 200, 100, 50, 10, 16, 8, 0]
  :masters        => [1000, 650, 400, 200, 100, 50, 10, 0, 0, 10, 0]
  :tour_500       => [500, 330, 200, 100, 50, 0, 0, 0, 0, 13, 0]
  :tour_250       => [250, 165, 100, 50, 25, 0, 0, 0, 0, 7, 0]
  :challenger_125 => [125, 64, 35, 16, 8, 0, 0, 0, 0, 3, 0]
  :challenger_75  => [75, 44, 22, 12, 6, 0, 0, 0, 0, 2, 0]
  :futures        => [25, 16, 8, 3, 1, 0, 0, 0, 0, 0, 0]
}

// In hundreds of dollars, after tax.
table prizes_by_stage(tier: Tier) -> [u16; 11] {
  :major          => [12_000, 6000, 3200, 1800, 1000, 600, 380, 240, 120, 80, 55]
  :masters        => [5000, 2700, 1500, 800, 420, 230, 130, 0, 0, 60, 32]
  :tour_500       => [2200, 1200, 640, 330, 170, 90, 0, 0, 0, 42, 24]
  :tour_250       => [600, 350, 200, 120, 70, 42, 0, 0, 0, 21, 11]
  :challenger_125 => [170, 100, 58, 34, 20, 12, 0, 0, 0, 6, 3]
  :challenger_75  => [90, 54, 32, 19, 11, 7, 0, 0, 0, 3, 2]
  :futures        => [32, 19, 11, 7, 4, 2, 0, 0, 0, 0, 0]
}

// The extra points for coming through qualifying.
table qualifier_bonus(tier: Tier) -> u16 {
  :major          => 30
  :masters        => 20
  :tour_500       => 25
  :tour_250       => 13
  :challenger_125 => 5
  :challenger_75  => 4
  :futures        => 1
}

pub fn Tier.points(self, stage: Stage, has_qualified: Bool) -> u16 {
  points_by_stage(self)[Int(stage)] + if has_qualified { qualifier_bonus(self) } else { 0 }
}

pub fn Tier.prize(self, stage: Stage) -> Int { Int(prizes_by_stage(self)[Int(stage)]) * 100 }

// The first round that a player in the main draw has to play, if the draw is full.
pub table first_round(tier: Tier) -> Stage {
  :major   => :last_128
  :masters => :last_64
  else     => :last_32
}

// The rounds that a tier has, from the first of qualifying to the title.
pub fn Tier.stages(self) -> List<Stage> {
  Stage.all.reversed().filter(stage => match stage {
    :qualifying_1 | :qualifying_2 => true
    :qualifying_3 => self == :major
    else => stage.reaches(first_round(self))
  })
}

test "winning a match never costs points or money" {
  tier = each(Tier.all)
  stages = tier.stages()
  expect stages.map(stage => tier.points(stage, not stage.is_qualifying())).is_sorted()
  expect stages.map(stage => tier.prize(stage)).is_sorted()
}

test "a qualifier's bonus is added to the round's points" {
  expect Tier.challenger_75.points(:title, has_qualified: false) == 75
  expect Tier.challenger_75.points(:title, has_qualified: true) == 79
}
