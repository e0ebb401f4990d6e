import random

test "every score is one that tennis allows, and the winner takes the last set" (
  seed: Int,
  lead: i16,
  is_best_of_five: Bool,
) {
  var rng = random.new(seed)
  needed = if is_best_of_five { 3 } else { 2 }
  sets = play_match(edit rng, lead, needed).score.sets
  expect sets.all(((a, b)) => (max(a, b), min(a, b)) is (6, 0..=4) | (7, 5 | 6))
  expect sets.count(((a, b)) => a > b) == needed and sets.size < 2 * needed
  expect sets.last() is some((a, b)) and a > b
}

fn percent_won(lead: Strength) -> Int {
  var rng = random.new(1), wins = 0
  for _ in 0..2000 {
    if play_match(edit rng, lead, 2).first_won { wins += 1 }
  }

  wins / 20
}

test "the stronger player usually wins, but not always" {
  expect 47 <= percent_won(0) <= 53
  expect 62 <= percent_won(100) <= 70
  expect 30 <= percent_won(-100) <= 38
  expect 90 <= percent_won(400) <= 98
}

expect Score { sets: [(6, 4), (7, 6)] }.flipped().text() == "4-6 6-7"
