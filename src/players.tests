import random

test "a tour's players all have different names, and few of them are stars" {
  var rng = random.new(1), players = List<Player>()
  for _ in 0..500 { players.push(new_player(edit rng, 27, players)) }
  expect Set.of(players.map(player => player.name)).size == 500
  expect 2 <= players.count(player => player.level() > 2000) <= 25
}

test "strength depends on age, surface, form and fatigue" {
  player = Player { name: "Ivo Sosa", home: :argentina, age: 27, talent: 1700, knack: [-25, 50, 0] }
  expect player.strength(:clay) == 1750 and player.strength(:hard) == 1675
  expect Player { ..player, age: 18 }.level() == 1444
    and Player { ..player, age: 33 }.level() == 1600
  expect Player { ..player, form: 10, body: Body { fatigue: 50 } }.strength(:grass) == 1660
  expect player.surname() == "Sosa"
}
