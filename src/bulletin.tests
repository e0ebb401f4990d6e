import ./helpers { choice, new_career, play_weeks }
import ./money { Line }

test "a statement lists each line with its sign" {
  lines: List<Line> = [Line { item: :prize, amount: 1100 }, Line { item: :hotel, amount: -400 }]
  expect statement_text(Statement { opening: -1000, lines, closing: -300 })
    == "-$300, after prize money +$1,100, hotel -$400."
}

test "the bulletin says which cut was missed, and where the player got in" {
  var career = new_career
  career.obey(:enter([choice(11, 0), choice(11, 3), choice(13, 0)]))
  play_weeks(edit career, 9)
  expect not has_missed_cut(career)
  [missed, accepted] = entry_news(career) else panic("each wish has a line")
  expect missed.starts_with("Missed the cut at Indian Wells, whose list closed at ")
  expect accepted == "Accepted for week 11: Kyoto (Challenger 75, hard), main draw."

  play_weeks(edit career, 2)
  expect bulletin(career)
    .contains("{career.player().surname().pad_end(10)}Kyoto (Challenger 75, hard)\n          R32: ")
  expect has_missed_cut(career) and entry_news(career).last() == "Week 13 is now free."
}
