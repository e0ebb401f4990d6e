const novice = Player {
  name: "Ivo Sosa",
  home: :argentina,
  age: 27,
  talent: 1600,
  knack: [0, 0, 0],
}

fn gains(coach: Coach, is_home: Bool, weeks: Int) -> List<Strength> {
  var player = novice
  for _ in 0..weeks { train(edit player, :clay, coach, is_home) }
  Surface.all.map(surface => player.strength(surface) - 1600)
}

test gains {
  :nobody, true, 1 => [3, 6, 3]
  :club, true, 1   => [7, 15, 7]
  :club, false, 1  => [3, 6, 3]
  :elite, false, 1 => [15, 30, 15]
  :club, true, 500 => [149, 149, 149]
}

test "a worse coach doesn't undo a better one's work, but time does" {
  var player = Player { ..novice, practice: [20_000, 20_000, 20_000] }
  train(edit player, :hard, :club, is_home: true)
  expect player.strength(:hard) == 1800
  for _ in 0..41 { fade(edit player) }
  expect player.strength(:hard) == 1700
}
