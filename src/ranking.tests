fn earned(week: Week, points: u16) -> Result { Result { week, event: 0, stage: :final, points } }

fn points_on(monday: Week, results: [Result]) -> Int { standing(0, results, monday).points }

fn order_of(records: [List<Result>]) -> List<PlayerId> {
  rank(records, 20).map(line => line.player)
}

test "a result counts from the next Monday until its tournament has been played again" {
  expect [10, 11, 62, 63].map(monday => points_on(monday, [earned(10, 75)])) == [0, 75, 75, 0]
}

test "only the best 18 count, and the 19th steps in when one expires" {
  results = [earned(0, 125)] + List.filled_by(17, i => earned(1 + i, 10)) + [earned(30, 6)]
  expect points_on(52, results) == 125 + 170
  expect points_on(53, results) == 170 + 6
}

test "a tie goes to the best single result, then to fewer events, then to the lower id" {
  expect order_of([[earned(1, 10), earned(2, 10)], [earned(1, 14), earned(2, 6)]]) == [1, 0]
  expect order_of([[earned(1, 10), earned(2, 0)], [earned(1, 10)]]) == [1, 0]
  expect order_of([[], [earned(2, 10)], [earned(1, 10)]]) == [1, 2, 0]
  expect order_of([]) == []
}

type NearbyWeek = Int where 0 <= it <= 70

test "points agree with picking the best result 18 times" (
  played: List<(NearbyWeek, u16)>,
  monday: NearbyWeek,
) {
  // Each result is there three times, so that there are often more than 18.
  results = (played + played + played).map(((week, points)) => earned(week, points))
  var left = List<Int>(), total = 0
  for result in results {
    if monday - 52 <= result.week <= monday - 1 { left.push(result.points) }
  }

  for _ in 0..18 {
    if left.find_max_by(points => points) is some(best) { total += left.remove(best) }
  }

  expect points_on(monday, results) == total
}

test "playing one more tournament never costs points" (points: List<u16>, extra: u16) {
  results = (points + points + points).map(each => earned(5, each))
  expect points_on(9, results + [earned(6, extra)]) >= points_on(9, results)
}

test "a place takes one point more than the rival who would hold it, and the last takes none" {
  var rankings = Rankings.new(5)
  rankings.advance([earned(0, 50), earned(0, 40), earned(0, 30), earned(0, 30), none], [])
  expect [1, 2, 3, 4, 5].map(place => rankings.points_to_reach(place, 1)) == [51, 31, 31, 1, none]
}
