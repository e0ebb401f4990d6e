// A career's seasons, and the verdict at its end.
import unicode
import ./career { Career, Ending, SeasonEnd, overdraft_limit }
import ./money { dollars }
import ./words { ordinal, section }

pub fn history_page(career: Career) -> Text {
  var rows: List<List<Text>> = [["Season", "Rank", "Points", "Events", "Titles", "Prizes", "Cash"]]
  for at, end in career.season_ends + unfinished_season(career) {
    played = career.results().filter(result => words.season_of(result.week) == at + 1)
    rows.push([
      "{at + 1}",
      "{end.rank}",
      "{end.points}",
      "{played.size}",
      "{played.count(result => result.stage == :title)}",
      dollars(played.sum(result => result.prize())),
      dollars(end.cash),
    ])
  }

  unicode.format_table(rows, List.filled(7, unicode.Align.right))
    + section("Best", ["Ranked {ordinal(career.best_rank)}."])
    + section("Titles", titles(career))
}

fn unfinished_season(career: Career) -> List<SeasonEnd> {
  if career.has_just_ended_season() { [] } else { [career.season_end()] }
}

// The biggest come first.
fn titles(career: Career) -> List<Text> {
  won = career.results()
    .filter(result => result.stage == :title and words.season_of(result.week) >= 1)
  if won.is_empty() { return [] }
  names =
    won.sorted_by(result => -Int(result.points)).map(result => "{result.town()} ({result.points})")
  ["{names.join(", ")}."]
}

// Follows the bulletin of a season's last week.
pub fn season_review(career: Career) -> Text {
  words.heading("End of season {career.season_ends.size}")
    + history_page(career)
    + section("Next year", [
      "{career.player().surname()} is {career.player().age}, with {words.points_text(career.points())} to defend.",
    ])
}

pub fn farewell(career: Career, ending: Ending) -> Text {
  name = career.player().name
  why = match ending {
    :broke => "The account is more than {dollars(overdraft_limit)} overdrawn, and the bank has stopped the card. {name} leaves the tour."
    :retired => "At {career.player().age}, {name} retires with {dollars(career.account.balance)}."
  }

  words.heading("The end")
    + history_page(career)
    + section("Verdict", ["{why} {verdict(career.best_rank)}"])
}

table verdict(best_rank: Int) -> Str {
  1..=10    => "From 200th to the top ten: they'll name a court after you."
  11..=50   => "A top-50 career, with a name that the crowds knew."
  51..=100  => "The top 100, and a place in the majors by right. Most never get there."
  101..=150 => "A force in the Challengers, and a few good weeks short of the top 100."
  else      => "The breakthrough never came."
}
