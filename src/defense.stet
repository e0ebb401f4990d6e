// The points that are about to fall off the record, and what that would do to the ranking.
import unicode
import ./calendar { Week, number_of }
import ./career { Career }
import ./ranking { Result, Standing, best_first, is_ahead, results_counted }
import ./words { ordinal, points_text }

const warning_weeks = 8

// Returns the week in which a result's tournament is played again. It expires as that week ends.
fn defended_in(result: Result) -> Week { result.expires() - 1 }

// Returns last year's result from the same week, if it won any points and hasn't expired.
pub fn to_defend(career: Career, week: Week) -> Result? {
  career.results().first_where(result => defended_in(result) == week and result.points > 0)
}

// Returns the player's line in the rankings after a week, if they won nothing more.
fn standing_after(career: Career, week: Week) -> Standing {
  ranking.standing(career.id, career.results(), week + 1)
}

// Returns where a line of the player's would be among the other players' lines of today.
pub fn rank_with(career: Career, own: Standing) -> Int {
  1 + career.tour.rankings.lines.count(line => line.player != career.id and is_ahead(line, own))
}

// The bulletin's warning about the next few weeks.
pub fn warning(career: Career) -> Text {
  last = career.week() + warning_weeks - 1
  var falling = List<Text>()
  for week in career.week()..=last {
    result = to_defend(career, week) else continue
    falling.push("{result.points} in week {number_of(week)} ({result.town()})")
  }

  if falling.is_empty() { return "Nothing expires in the next {warning_weeks} weeks." }
  left = standing_after(career, last)
  outcome = if left.points == career.points() {
    "Other results will take their place."
  } else {
    "With no new points, that leaves {left.points}, or about {ordinal(rank_with(career, left))}."
  }

  "{falling.join(", ")}. {outcome}"
}

// Lists the past year's results, in the order in which they expire.
pub fn points_table(career: Career) -> Text {
  eligible = best_first(career.results(), career.week())
  counted = eligible.first_items(results_counted)
  var rows: List<List<Text>> = [["Week", "Event", "Round", "Points", "Leaves", "Rank"]]
  for result in eligible.sorted_by(result => result.week) {
    left = standing_after(career, defended_in(result))
    rows.push([
      "{number_of(result.week)}",
      words.event_name(result.week, result.event),
      "{result.stage.short}",
      if counted.has(result) { "{result.points}" } else { "({result.points})" },
      "{left.points}",
      "{rank_with(career, left)}",
    ])
  }

  """
    {ordinal(career.rank())} with {points_text(career.points())}. The best {results_counted} results count, and those in brackets don't.
    {unicode.format_table(rows, [:right, :left, :left, :right, :right, :right])}
    Each result expires once its week has been played again. The last two columns
    are what's left then if you win nothing more, and where that would rank today.

    """
}
