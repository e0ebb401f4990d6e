import ./helpers { new_career }

fn file_with(orders: List<Order>, cash: Int) -> SaveFile {
  SaveFile {
    path: "career",
    contents: bytes.encode(Saved { seed: 1, orders, points: new_career.points(), cash }),
  }
}

test "a career only loads if its orders lead to what was saved" {
  set_time_limit(120s)
  expect file_with([:play_week], cash: 2650).load(none)?.account.balance == 2650
  expect file_with([:play_week], cash: 99_000).load(none) fails Problem.different_rules
  expect file_with([:withdraw(9)], cash: 3000).load(none) fails Problem.different_rules
}
