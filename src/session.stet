// Answers each line that the user types.
import unicode
import ./bulletin
import ./calendar { WeekNumber, weeks_in_year }
import ./career { Career }
import ./commands { Command, Mistake, Verb, View }
import ./defense
import ./goals
import ./history
import ./listings
import ./money { dollars }
import ./office
import ./orders { Activity, Order, Refusal }
import ./planner
import ./rulebook
import ./stops { reason_to_stop }
import ./tour { Tour }
import ./week_ranges { WeekRange, weeks_in }
import ./words { section }
import ./worth

pub data Reply { text: Text, is_last: Bool = false }

pub fn respond(edit career: Career, line: Str) -> Reply {
  // No reply can learn who will enter by playing ahead on a copy of the tour.
  claim Tour.play_week.calls.size == career.week() - (old career).week()

  // Nothing that's typed is let off a rule, as an order from a save is.
  claim before Career.obey(_, _, is_replay) { not is_replay }

  parsed = commands.parse(line) catch mistake { return Reply { text: mistake_text(mistake) } }
  command = parsed else return Reply { text: "" }
  text = answer(edit career, command) catch refusal { "{refusal_text(career, refusal)}\n" }
  Reply { text, is_last: command == :quit }
}

fn answer(edit career: Career, command: Command) -> Text fails Refusal {
  // A command that's refused changes nothing, so a refusal never hides a week that was played.
  claim if fails { identical(career, old career) }

  match command {
    :order(order) => carry_out(edit career, order)
    :schedule(ranges, activity) => schedule(edit career, ranges, activity)
    :next(weeks) => play_on(edit career, weeks)
    :undo => take_back(edit career)
    :show(view) => show(career, view)
    :quit => ""
  }
}

fn show(career: Career, view: View) -> Text {
  match view {
    :calendar(weeks) => planner.calendar_page(career, weeks)
    :plan => planner.plan_page(career)
    :points => defense.points_table(career)
    :worth(event) => worth.worth_page(career, event)
    :goal => goals.goal_page(career)
    :rankings(around) => listings.rankings_page(career, around)
    :entry_list(event) => listings.entry_list_page(career, event)
    :results(event) => listings.results_page(career, event)
    :coaches => office.coaches_page(career)
    :styles => office.styles_page(career)
    :status => office.status_page(career)
    :history => history.history_page(career)
    :rules => rulebook.rules_page()
    :help => help()
  }
}

fn help() -> Text {
  unicode.format_table(Verb.all.map(verb => ["{verb.usage}", "{verb.purpose}"]), [])
    + "\nWEEKS is like 7 or 7-9. A ! after an event means the main draw only.\n"
}

fn schedule(edit career: Career, ranges: [WeekRange], activity: Activity) -> Text {
  // A command only changes anything if each range that goes round the end of the year has at most
  // 13 weeks, and ends on a week that's been played this season.
  claim identical(career, old career) or every range in ranges {
    if range.last < range.first {
      (53 - range.first) + range.last <= 13 and range.last <= (old career).week().floor_mod(52)
    }
  }

  // `obey` would check this only after the ranges, and a finished career is the first reason given.
  career.refuse_if_over()
  if ranges.first_where(range => range.runs_backwards(career.week())) is some(slip) {
    fail Refusal.runs_backwards(slip)
  }

  carry_out(edit career, :schedule(weeks_in(ranges), activity))
}

fn carry_out(edit career: Career, order: Order) -> Text {
  // This is most of the proof of `respond`'s claim, which is slow without it.
  claim Tour.play_week.calls.size == career.week() - (old career).week()

  cash_before = career.account.balance
  career.obey(order)
  confirmation(career, order, cash_before)
}

fn take_back(edit career: Career) -> Text {
  cash_before = career.account.balance
  order = career.undo()
  "Undone.\n{confirmation(career, order, cash_before)}"
}

// Says how the things that an order is about now stand, and what that has cost or returned.
fn confirmation(career: Career, order: Order, cash_before: Int) -> Text {
  text = match order {
    :enter(choices) => plans_text(career, Set.of(choices.map(choice => choice.week)).keys())
    :withdraw(week) => plans_text(career, [week])
    :schedule(weeks, _) => plans_text(career, weeks)
    :travel(_) => "From now on you travel {career.style.name}.\n"
    :hire(_) => "{career.player().surname()} now has {career.coach.title}.\n"
    :play_week => return bulletin.bulletin(career)  // It has its own account of the cash.
    :set_goal(_) | :drop_goal => goals.goal_page(career)
  }

  paid = cash_before - career.account.balance
  if paid == 0 { return text }
  change = if paid > 0 { "cost {dollars(paid)}" } else { "returns {dollars(-paid)}" }
  "{text}That {change}, which leaves {dollars(career.account.balance)}.\n"
}

fn plans_text(career: Career, numbers: [WeekNumber]) -> Text {
  numbers
    .map(number => {
      week = career.week_numbered(number)
      season = if words.season_of(week) > words.season_of(career.week()) {
        "Next season: "
      } else {
        ""
      }

      section("Week {number}", ["{season}{words.plan_text(career, week)}"])
    })
    .join("")
}

fn play_on(edit career: Career, weeks: Int) -> Text {
  var text = ""
  for week in 1..=weeks {
    invariant identical(career, old career) or career.ending() is none

    text.add(carry_out(edit career, :play_week))
    if career.ending() is some(ending) { return text + history.farewell(career, ending) }
    if career.has_just_ended_season() {
      text.add(history.season_review(career))
      break
    }

    if week < weeks and reason_to_stop(career) is some(reason) {
      text.add(bulletin.stop_notice(career, reason))
      break
    }
  }

  text + bulletin.outlook(career)
}

fn mistake_text(mistake: Mistake) -> Text {
  match mistake {
    :unknown_verb => "That isn't a command. Type help for the list.\n"
    :usage(verb) => "Usage: {verb.usage} ({verb.purpose})\n"
  }
}

fn refusal_text(career: Career, refusal: Refusal) -> Text {
  match refusal {
    :no_such_event(choice) => "There's no event {choice.code()}."
    :listed_twice(choice) => "{choice.code()} is listed twice."
    :entries_closed(week) => "Entries for week {week} have closed."
    :still_injured(week) => words.still_injured(career, week)
    :runs_backwards(range) => "Weeks {range.first}-{range.last} run backwards. "
      + "If you mean it, type {range.first}-{weeks_in_year} 1-{range.last}."
    :already_accepted(week) => "You're on an entry list in week {week}. Type withdraw {week} first."
    :cannot_afford(coach) =>
      "It takes {dollars(coach.signing_fee())} in hand to sign {coach.title}."
    :career_over => "This career is over. You can still look around, or quit."
    :not_entered(week) => "You have no entry in week {week}."
    :nothing_to_undo => "There's nothing to undo."
  }
}
