import ./helpers { flat, for_each_week, league_career, play_weeks, section_text }

test "a season that's spent in the league ends with no points, and is listed once" {
  var career = league_career()
  expect flat(history_page(career).lines()[1]) == "1 200 {career.points()} 0 0 $0 $3,000"
  play_weeks(edit career, 52)
  expect career.season_ends.map(end => end.points) == [0] and career.player().age == 25
  expect history_page(career).lines().size == 3
  play_weeks(edit career, 1)
  expect history_page(career).lines().size == 4
}

test "a season's review adds up the events, titles and prizes that its bulletins reported" {
  var events = 0, titles = 0, prizes = 0, best = 200, reviews = 0
  for_each_week((before, career) => {
    best = min(best, career.rank())
    for line in career.report?.statement.lines else [] {
      if line.item == :prize { prizes += line.amount }
    }

    if career.result_in(before.week()) is some(result) {
      events += 1
      if result.stage == :title { titles += 1 }
    }

    expect flat(history_page(career).lines()[1])
      == "1 {career.rank()} {career.points()} {events} {titles} {dollars(prizes)} {dollars(career.account.balance)}"
    expect section_text(history_page(career), "Best") == "Ranked {ordinal(best)}."
    if career.has_just_ended_season() {
      review = season_review(career)
      expect review.starts_with("\n== End of season 1 =")
      expect section_text(review, "Titles") == "Monastir (25), Monastir (25)."
      expect section_text(review, "Next year")
        == "Finch is 25, with {career.points()} points to defend."
      reviews += 1
    }
  })

  expect reviews == 1 and best < 200
}

test "the verdict changes at 10th, 50th, 100th and 150th" {
  expect List.filled_by(199, at => at + 1).filter(rank => verdict(rank) != verdict(rank + 1))
    == [10, 50, 100, 150]
}
