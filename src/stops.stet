// When `next N` stops early, so that the user can look before another week is played.
import ./calendar { Week, events_in }
import ./career { Career, Goal }
import ./forecasts { first_ruin }
import ./goals { is_last_call }
import ./tour { deadline_weeks }

pub type Stop =
  | newly_hurt
  | turned_down
  | overdrawn
  | money_running_out
  | goal_closing(Goal)
  | nothing_planned(Week)

// If there are several reasons, the user is given only the first.
pub fn reason_to_stop(career: Career) -> Stop? {
  report = try career.report
  is_newly_hurt = match (report.condition_before, career.player().body.condition) {
    (:fit, :aching(_, _)) | (:aching(_, _), :injured(_, _)) => true
    else => false
  }

  if is_newly_hurt { return :newly_hurt }
  if career.has_missed_cut() { return :turned_down }
  if report.statement.closing < 0 { return :overdrawn }
  if first_ruin(career, career.week()) is not none { return :money_running_out }
  if career.goal is some(goal) and is_last_call(career, goal) { return :goal_closing(goal) }

  closing = career.week() + deadline_weeks
  if events_in(closing).is_empty() or career.plans.has(closing) { return none }
  :nothing_planned(closing)
}
