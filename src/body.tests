import random

fn after(take body: Body, weeks: [Effort]) -> Body {
  var rng = random.new(1)
  for effort in weeks { body.end_week(edit rng, effort, matches: 0) }
  body
}

test "home is the best place to recover" {
  sore = Body { fatigue: 60, condition: :aching(:knee, 2) }
  expect after(sore, [:resting_at_home]) == Body { fatigue: 25 }
  expect after(sore, [:resting_away]) == Body { fatigue: 38, condition: :aching(:knee, 1) }
  expect after(sore, [:competing]) == Body { fatigue: 52, condition: :aching(:knee, 2) }
}

test "an injury lasts exactly as long as it said" {
  hurt = Body { condition: :injured(:back, 2) }
  expect after(hurt, [:resting_at_home]).is_injured()
  expect after(hurt, [:resting_at_home, :resting_at_home]) == Body {}
}

fn setbacks_in_1000_weeks(start: Body) -> Int {
  var rng = random.new(1), setbacks = 0
  for _ in 0..1000 {
    var body = start
    body.end_week(edit rng, :competing, matches: 3)
    if body.condition != start.condition { setbacks += 1 }
  }

  setbacks
}

test "fatigue brings aches, and aches bring injuries" {
  expect 15 <= setbacks_in_1000_weeks(Body {}) <= 45
  expect 200 <= setbacks_in_1000_weeks(Body { fatigue: 70 }) <= 280
  expect 260 <= setbacks_in_1000_weeks(Body { fatigue: 20, condition: :aching(:wrist, 1) }) <= 340
}
