// Simulates two seasons, and prints the rankings.
import ./tour { Tour }

fn main() -> u8 {
  var world = Tour.new(1, 500)
  for _ in 0..104 { world.play_week(none) }
  for at, line in world.rankings.lines {
    Console.print("{at + 1} {world.players[line.player].name} {line.points}")
  }

  0
}
