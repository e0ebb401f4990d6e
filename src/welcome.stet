// The first screen of a game, whether it's new or resumed.
import ./bulletin
import ./career { Career }
import ./defense
import ./history
import ./money { dollars }
import ./office
import ./tour { Tour }
import ./words { section }

pub fn welcome(career: Career, is_saved: Bool) -> Text {
  claim Tour.play_week never called

  if career.ending() is some(ending) { return history.farewell(career, ending) }

  saving = if is_saved {
    "It's saved after every command."
  } else {
    "It isn't being saved: for that, start with a file's name."
  }

  words.heading("Defending the Points")
    + (if career.journal.is_empty() { introduction(career) } else { office.status_page(career) })
    + section("This game", [
      "Season {words.season_of(career.week())}, seed {career.seed}. {saving}",
    ])
    + bulletin.outlook(career)
}

fn introduction(career: Career) -> Text {
  player = career.player()
  story = "{player.name} of {player.home.title} is {player.age}, ranked {words.ordinal(career.rank())} in the world, "
    + "and down to the last {dollars(career.account.balance)}. Every one of those {career.points()} points "
    + "expires a year after it was won. You plan the calendar."
  section("Your job", [story])
    + section("Expiring", [defense.warning(career)])
    + section("To begin", [
      "Type calendar to see what's on, enter to sign up (as in enter 5a), and next to play a week.",
      "There's also help, and rules.",
    ])
}
