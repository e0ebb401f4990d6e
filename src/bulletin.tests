import ./helpers {
  choice, for_each_week, injured_career, new_career, play_weeks, reply_to, section_text,
}
import ./money { Line }
import ./entries { Wish }
import ./orders { Choice }
import ./ranking { PlayerId }

test "a statement lists each line with its sign" {
  lines: List<Line> = [Line { item: :prize, amount: 1100 }, Line { item: :hotel, amount: -400 }]
  expect statement_text(Statement { opening: -1000, lines, closing: -300 })
    == "-$300, after prize money +$1,100, hotel -$400."
}

test "the bulletin says which cut was missed, and where the player got in" {
  var career = new_career
  career.obey(:enter([choice(11, 0), choice(11, 3), choice(13, 0)]))
  play_weeks(edit career, 9)
  expect not career.has_missed_cut()
  [missed, accepted] = entry_news(career) else panic("each wish has a line")
  expect missed.starts_with("Missed the cut at Indian Wells, whose list closed at ")
  expect accepted == "Accepted for week 11: Kyoto (Challenger 75, hard), main draw."

  play_weeks(edit career, 2)
  expect bulletin(career)
    .contains("{career.player().surname().pad_end(10)}Kyoto (Challenger 75, hard)\n          R32: ")
  expect career.has_missed_cut() and entry_news(career).last() == "Week 13 is now free."
}

test "an entry from before an injury takes its place, with a warning that it won't be played" {
  var career = injured_career()
  warning = "Aoki will still be injured, and will be withdrawn with no fine."
  expect entry_news(career) == [
    "Accepted for week 6: Launceston (Challenger 125, hard), qualifying, missing the main draw by 8.",
    warning,
  ]

  play_weeks(edit career, 1)
  expect entry_news(career)
    == ["Accepted for week 7: Lille (Challenger 75, hard), main draw.", warning]
}

test "over a season, an acceptance has a warning just when its week is shown as injured" {
  var warnings = 0
  for_each_week((_, after) => {
    news = section_text(bulletin(after), "Entries")
    is_warned = news.ends_with(". Finch will still be injured, and will be withdrawn with no fine.")
    is_out = words.plan_text(after, after.week() + 1).ends_with("(injured)")
    expect is_warned == (news.contains("Accepted") and is_out)
    warnings += Int(is_warned)
  })

  expect warnings > 0
}

test "the ranking line gives the move, any new best, and the points that have just expired" {
  var best = 200, all = ""
  for_each_week((before, after) => {
    (was, now) = (before.rank(), after.rank())
    move = if now < was {
      "up {was - now}"
    } else if now > was {
      "down {now - was}"
    } else {
      "no change"
    }

    gain = after.points() - before.points()
    change = if gain > 0 { " (+{gain})" } else if gain < 0 { " (-{-gain})" } else { "" }
    var expected = "{ordinal(now)}, {move}, with {after.points()} points{change}."
    if now < best { expected.add(" A new best!") }
    best = min(best, now)
    if before.result_in(before.week() - 52) is some(last_year) and last_year.points > 0 {
      town = events_in(before.week())[last_year.event].town
      expected.add(" Expired: {last_year.points} from last year's {town}.")
    }

    expect section_text(bulletin(after), "Ranking") == expected
    all.add(expected)
  })

  expect [", up ", ", down ", "no change", "new best", "Expired"].all(news => all.contains(news))
}

// Names a player, with the ranking that they had on the Monday of `deadline`.
fn named_at(deadline: Career, id: PlayerId) -> Text {
  player = deadline.tour.players[id]
  "{player.name} ({player.home.code}, {deadline.tour.rankings.rank_of(id)})"
}

test "each match is told from the player's side, and each opponent has their deadline ranking" {
  var mondays = List<Career>(), all = ""
  for_each_week((before, after) => {
    mondays.push(before)
    told = section_text(bulletin(after), "Finch")
    all.add(told)
    result = after.result_in(before.week()) else {
      expect told == "A week to rest at home."
      return
    }

    var expected = event_name(before.week(), result.event)
    for each in after.tour.last_week?.tournaments[result.event].matches else [] {
      has_won = each.winner == after.id
      if not has_won and each.loser != after.id { continue }
      opponent = named_at(mondays[mondays.size - 3], if has_won { each.loser } else { each.winner })
      expected.add(" {each.stage.short}: {if has_won { "beat" } else { "lost to" }} {opponent}")
      for (winners, losers) in each.score.sets {
        expected.add(if has_won { " {winners}-{losers}" } else { " {losers}-{winners}" })
      }
    }

    expect told
      == expected + match (result.stage, result.points) {
        (:title, n) => " *** CHAMPION! *** That's {n} points, to be defended a year from now."
        (_, 0) => " No points."
        (_, 1) => " That's 1 point."
        (_, n) => " That's {n} points."
      }
  })

  expect ["beat", "lost to", "CHAMPION", "No points", "1 point."].all(news => all.contains(news))
}

test "the titles are those of the main tour, each with the winner of its final" {
  var mondays = List<Career>()
  for_each_week((before, after) => {
    mondays.push(before)
    var expected = List<Text>()
    for index, event in events_in(before.week()) {
      if event.tier is :challenger_125 | :challenger_75 | :futures { continue }
      final = after.tour.last_week?.tournaments[index].matches.last() else panic("it was played")
      champion = named_at(mondays[mondays.size - 3], final.winner)
      expected.push("{event.town} ({event.tier.title}): {champion}")
    }

    expect section_text(bulletin(after), "Titles") == expected.join(" ")
  })
}

test "the body's news has each ache, injury, recovery and forced withdrawal" {
  var all = ""
  for_each_week((before, after) => {
    (body, news) = (after.player().body, section_text(bulletin(after), "Body"))
    expect news.starts_with(words.body_text(body))
    expect news.contains("Fully recovered.")
      == (before.player().body.condition != :fit and body.condition == :fit)
    if body.is_injured() and before.accepted_in(after.week()) is some(event) {
      expect news.ends_with("Withdrawn from {events_in(after.week())[event].town}, with no fine.")
    } else {
      expect not news.contains("Withdrawn")
    }

    all.add(news)
  })

  expect ["aches, and", "Out for", "recovered", "Withdrawn"].all(news => all.contains(news))
}

test "a league week that ends with an ache says why it hasn't healed" {
  lines: List<Str> = ["league 1-20", "enter 6d 7d", "next 20", "next"]
  expect reply_to(new_career, lines).contains("""
              risks an injury.
              The league neither heals nor worsens it. Rest or training heals it.
    Cash      $4,574
    """)
  expect not reply_to(new_career, lines + ["status"]).contains("neither heals")
  expect not reply_to(new_career, lines + ["rest 9-10", "next 2"]).contains("neither heals")
  expect reply_to(new_career, ["league 1-52", "enter 6d 7d 8d", "next 20", "next 40"])
      .count("neither heals")
    == 39
}

test "the overdraft warning comes below $0, until the bank's limit is passed" {
  warned = [0, -1, -4000, -4001].map(closing => {
    cash_news(Statement { opening: closing, lines: [], closing }).get(1) else ""
  })

  warning = "OVERDRAWN. The career is over if a week ends below -$4,000."
  expect warned == ["", warning, warning, ""]
}

test "a missed cut is the ranking of the last player into the draw that was asked for" {
  var career = new_career
  career.obey(:enter([
    choice(3, 0),
    Choice { week: 3, wish: Wish { event: 1, direct_only: true } },
    choice(3, 4),
    choice(3, 5),
  ]))

  play_weeks(edit career, 1)
  lists = career.tour.entries_for(career.week() + 1) else panic("week 3's entries have closed")
  expect entry_news(career) == [
    "Missed the cut at Brisbane, whose list closed at {ordinal(lists.list(0)[43].rank)}.",
    "Missed the cut at Pune, whose main draw closed at {ordinal(lists.list(1)[27].rank)}.",
    "Accepted for week 3: Canberra (Challenger 75, hard), main draw.",
  ]
}

test "a player who falls back on their first event's qualifying is told of each cut on the way" {
  var career = new_career
  main_draw = Choice { week: 6, wish: Wish { event: 1, direct_only: true } }
  career.obey(:enter([main_draw, choice(6, 0), choice(6, 1)]))
  play_weeks(edit career, 4)
  expect entry_news(career).map(line => "{line.cut(',').0}") == [
    "Missed the cut at Launceston",
    "Missed the cut at Montpellier",
    "Accepted for week 6: Launceston (Challenger 125",
  ]
}

// Returns the career after the coming deadline, for which it had these wishes.
fn after_asking(deadline: Career, wishes: [Wish]) -> Career {
  var career = copy deadline
  career.obey(:enter(wishes.map(wish => Choice { week: number_of(deadline.week() + 2), wish })))
  career.obey(:play_week)
  career
}

test "the news of any two choices is the first's, and then the second's if the first missed" {
  set_time_limit(120s)
  var career = new_career
  play_weeks(edit career, each(0..4))
  wishes = List.filled_by(2 * events_in(career.week() + 2).size, at => Wish {
    event: at / 2,
    direct_only: at % 2 == 0,
  })

  alone = wishes.map(wish => entry_news(after_asking(career, [wish])))
  for first, news in alone {
    for second in 0..wishes.size {
      if second == first { continue }
      expected = if news[0].starts_with("Missed") { news[..1] + alone[second] } else { news }
      expect entry_news(after_asking(career, [wishes[first], wishes[second]])) == expected
    }
  }
}
