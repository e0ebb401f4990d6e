// The screens about the rest of the tour: rankings, entry lists and results.
import unicode
import ./calendar { code_of, event_at, number_of }
import ./career { Career }
import ./orders { Choice }
import ./ranking { PlayerId }
import ./tiers { Stage }
import ./tour { Played }
import ./words { entrant_name, event_name }

const rows_around = 7

fn marker(career: Career, id: PlayerId) -> Text {
  if id == career.id { "<- you" } else { "" }
}

// Shows the players around a ranking, which is the user's own if none is given.
pub fn rankings_page(career: Career, around: Int?) -> Text {
  lines = career.tour.rankings.lines
  middle = around else career.rank()
  if middle > lines.size { return "Only {lines.size} players are ranked.\n" }

  first = (middle - rows_around).clamp(1, lines.size - 2 * rows_around)
  var rows: List<List<Text>> = [["Rank", "Player", "", "Age", "Points", "Best", "Events"]]
  for rank in first..=first + 2 * rows_around {
    line = lines[rank - 1]
    player = career.tour.players[line.player]
    rows.push([
      "{rank}",
      player.name,
      "{player.home.code}",
      "{player.age}",
      "{line.points}",
      "{line.best_result}",
      "{line.events_played}",
      marker(career, line.player),
    ])
  }

  unicode.format_table(rows, [:right, :left, :left, :right, :right, :right, :right])
}

pub fn entry_list_page(career: Career, choice: Choice) -> Text {
  week = career.week_of(choice)
  index = choice.wish.event
  event = event_at(week, index)
  lists = career.tour.entries_for(week)
    else return "Nobody knows who will enter {event.town} until its deadline has passed.\n"

  var rows: List<List<Text>> = [["", "Rank", "Player"]]
  for at, entrant in lists.list(index) {
    player = career.tour.players[entrant.player]
    draw = if at == 0 {
      "Main draw"
    } else if at == event.tier.direct_places() {
      "Qualifying"
    } else {
      ""
    }

    rows.push([
      draw,
      "{entrant.rank}",
      player.name,
      "{player.home.code}",
      marker(career, entrant.player),
    ])
  }

  "{event_name(week, index)}, by the rankings at the deadline:\n"
    + unicode.format_table(rows, [:left, :right])
}

// Shows all of last week's finals, or the whole of one of its draws.
pub fn results_page(career: Career, choice: Choice?) -> Text {
  played = career.tour.last_week else panic("the tour was running before the career began")
  if played.tournaments.is_empty() { return "There were no tournaments last week.\n" }
  chosen = choice
    else return List
      .filled_by(played.tournaments.size, event => draw_text(career, played, event, :final))
      .join("")

  if chosen.week != number_of(played.week) or chosen.wish.event >= played.tournaments.size {
    return "That isn't one of last week's events. Type results to see them.\n"
  }

  draw_text(career, played, chosen.wish.event, :qualifying_1)
}

// Lists an event's matches, from the round `first` on.
fn draw_text(career: Career, played: Played, event: Size, first: Stage) -> Text {
  var text = "{code_of(played.week, event)} {event_name(played.week, event)}\n"
  for each in played.tournaments[event].matches {
    if not each.stage.reaches(first) { continue }
    winner = entrant_name(career, played, each.winner)
    loser = entrant_name(career, played, each.loser)
    text.add("{each.stage.short.pad_start(4)} {winner} d. {loser} {each.score.text()}\n")
  }

  text
}
