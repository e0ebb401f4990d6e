// What it would take to make the cut that the user is aiming for.
import ./calendar { code_of, number_of, town_of }
import ./career { Career, Goal, Report }
import ./entries { Wish }
import ./forecasts { planned_engagement }
import ./prospects { latest_cut, prospect_in }
import ./ranking { Result }
import ./tiers { Stage }
import ./words { ordinal, section }
import ./worth { Start, standing_with }

// The finishes that every main draw has, the lowest first.
const common_finishes: List<Stage> = [:last_32, :last_16, :quarterfinal, :semifinal, :final, :title]

pub fn goal_page(career: Career) -> Text {
  goal = career.goal else return "You have no goal.\n"
  section("Goal", progress(career, goal))
}

// The bulletin's section, which is empty if there's no goal.
pub fn news(career: Career, report: Report) -> List<Text> {
  if report.closed_goal is some(goal) { return verdict(career, goal) }
  if career.goal is some(goal) { progress(career, goal) } else { [] }
}

// Whether a goal's entries are about to close, and there's still something to mend in the entry.
pub fn is_last_call(career: Career, goal: Goal) -> Bool {
  goal.deadline() == career.week()
    and not career.is_injured_in(goal.week)
    and entry_flaw(career, goal) is not none
}

fn verdict(career: Career, goal: Goal) -> List<Text> {
  lists = career.tour.entries_for(goal.week) else panic("the goal's entries have just closed")
  rank = ordinal(lists.rank_of(career.id))
  if not prospect_in(career, goal.week, goal.wish.event).allows(goal.wish) {
    return ["Missed: {rank} wasn't good enough for {aim_text(goal)}."]
  }

  var lines: List<Text> = ["Reached: {rank} was good enough for {aim_text(goal)}."]
  if career.accepted_in(goal.week) != goal.wish.event { lines.push("But you aren't on its list.") }
  lines
}

fn progress(career: Career, goal: Goal) -> List<Text> {
  deadline = words.week_name(goal.deadline(), career.week())
  var lines: List<Text> = [
    "Aiming for {aim_text(goal)} ({code_of(goal.week, goal.wish.event)}). Entries close in {deadline}.",
  ]

  lines.append(cut_lines(career, goal))
  if career.is_injured_in(goal.week) {
    lines.push(words.still_injured(career, number_of(goal.week)))
  } else if entry_flaw(career, goal) is some(flaw) {
    lines.push(flaw_text(goal, flaw))
  }

  lines
}

fn aim_text(goal: Goal) -> Text {
  "{if goal.wish.direct_only { "the main draw" } else { "a place" }} at {goal.town()}"
}

fn serves(wish: Wish, goal: Goal) -> Bool {
  wish.event == goal.wish.event and (goal.wish.direct_only or not wish.direct_only)
}

// Why the week's choices might not get the player to the goal, even with the ranking for it.
type EntryFlaw = not_entered | main_draw_only | behind(event: Size)

fn entry_flaw(career: Career, goal: Goal) -> EntryFlaw? {
  wishes = career.wishes_for(goal.week)
  if not wishes.any(wish => wish.event == goal.wish.event) { return :not_entered }
  at = wishes.find_where(wish => serves(wish, goal)) else return :main_draw_only
  ahead = try wishes[..at].first_where(wish => wish.event != goal.wish.event)
  :behind(ahead.event)
}

fn flaw_text(goal: Goal, flaw: EntryFlaw) -> Text {
  match flaw {
    :not_entered => "You haven't entered it yet."
    :main_draw_only => "You've entered only its main draw."
    :behind(event) => "You've put {town_of(goal.week, event)} ahead of it."
  }
}

fn cut_lines(career: Career, goal: Goal) -> List<Text> {
  target = target_of(career, goal) else return ["Everyone got in last year."]
  left = standing_with(career, [], goal.deadline()).points
  figures = "Last year's cut was {ordinal(target.rank)}, which takes {target.points} today. "
    + "You'll have {left} left"
  if left >= target.points { return ["{figures}, which is enough."] }
  ["{figures}, or {target.points - left} too few."] + ways_to_make_up(career, goal, target.points)
}

// Last year's cut, and the points that it takes today.
data Target { rank: Int, points: Int }

// Returns none if any ranking would have done.
fn target_of(career: Career, goal: Goal) -> Target? {
  cut = latest_cut(career, goal.week, goal.wish.event)
  rank = try if goal.wish.direct_only { cut.direct } else { cut.qualifying }
  Target { rank, points: try career.tour.rankings.points_to_reach(rank, career.id) }
}

// Returns the tournaments in the plan whose points would arrive in time.
fn planned_starts(career: Career, goal: Goal) -> List<Start> {
  // A goal only counts on a place that the calendar gives, and in the draw that it gives.
  claim every start in result {
    if prospect_in(career, start.week, start.event) returns prospect {
      prospect == if start.is_direct { :direct } else { :qualify }
    }
  }

  var starts = List<Start>()
  for week in career.week()..goal.deadline() {
    :tournament(event) = planned_engagement(career, week) else continue
    starts.push(Start { week, event, is_direct: prospect_in(career, week, event) == :direct })
  }

  starts
}

fn is_enough(career: Career, goal: Goal, supposed: [Result], needed: Int) -> Bool {
  standing_with(career, supposed, goal.deadline()).points >= needed
}

fn ways_to_make_up(career: Career, goal: Goal, needed: Int) -> List<Text> {
  starts = planned_starts(career, goal)
  alone = starts.filter_map(start => {
    lowest = try start.finishes()
      .first_where(stage => is_enough(career, goal, [start.result_at(stage)], needed))
    "{lowest.short} at {town_of(start.week, start.event)}"
  })

  together = common_finishes.first_where(
    stage => is_enough(career, goal, starts.map(start => start.result_at(stage)), needed)
  )

  var lines = List<Text>()
  if not alone.is_empty() { lines.push("Enough alone: {alone.join(", ")}.") }
  if starts.size >= 2 and together is some(stage) {
    lines.push("Enough together: {stage.short} in each of your {starts.size} events.")
  }

  if lines.is_empty() { ["Your plans can't make that up."] } else { lines }
}
