// What it would take to make the cut that the user is aiming for.
import ./calendar { code_of, events_in, number_of }
import ./career { Career, Goal }
import ./words { section }

pub fn goal_page(career: Career) -> Text {
  goal = career.goal else return "You have no goal.\n"
  section("Goal", progress(career, goal))
}

fn progress(career: Career, goal: Goal) -> List<Text> {
  deadline = words.week_name(goal.deadline(), career.week())
  var lines: List<Text> = [
    "Aiming for {aim_text(goal)} ({code_of(goal.week, goal.wish.event)}). Entries close in {deadline}.",
  ]

  if career.is_injured_in(goal.week) {
    lines.push(words.still_injured(career, number_of(goal.week)))
  } else if not is_entered(career, goal) {
    lines.push("You haven't entered it yet.")
  }

  lines
}

fn town_of(goal: Goal) -> Text { events_in(goal.week)[goal.wish.event].town }

fn aim_text(goal: Goal) -> Text {
  "{if goal.wish.direct_only { "the main draw" } else { "a place" }} at {town_of(goal)}"
}

fn is_entered(career: Career, goal: Goal) -> Bool {
  career.wishes_for(goal.week).any(wish => wish.event == goal.wish.event)
}
