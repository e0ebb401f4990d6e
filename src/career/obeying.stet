// Checks each of the user's orders, and carries it out or refuses it.
part of career

pub const withdrawal_fine = 500

// `is_replay` is for an order from a save. Earlier builds let an injured player enter, and such an
// entry took a place on its list, so it has to take it again.
pub fn Career.obey(edit self, order: Order, is_replay: Bool = false) fails Refusal {
  // An order that's refused changes nothing.
  claim if fails { identical(self, old self) }

  // A week can always be played, until the career is over.
  claim if order == :play_week and (old self).ending() is none { succeeds }

  // A new entry is never taken for a week that an injury rules out.
  claim if succeeds and not is_replay and order is :enter(choices) {
    every choice in choices { not @is_injured_in(@week_numbered(choice.week)) }
  }

  claim if succeeds and order == :play_week { @follows_week(old self) }

  // No other order issues a statement, or changes the rankings or anyone else's entry.
  claim if order != :play_week {
    @report == old @report and @tour.at_most_withdrew(@id, old @tour)
  }

  // Setting or dropping a goal changes no result, entry or cash.
  claim if order is :set_goal(_) | :drop_goal {
    identical(self, Career {
      ..old self,
      goal: @goal,
      journal: @journal,
      checkpoints: @checkpoints,
    })
  }

  // A goal stays until it's replaced or dropped, or its entries close and it goes to the bulletin.
  claim if succeeds {
    match order {
      :set_goal(choice) => @goal == Goal { week: @week_numbered(choice.week), wish: choice.wish }
      :drop_goal => @goal is none
      :play_week if old @goal is some(goal) and not @is_open(goal.week) =>
        @goal is none and @report?.closed_goal == goal
      :play_week => @goal == old @goal and @report?.closed_goal is none
      else => @goal == old @goal
    }
  }

  @refuse_if_over()
  checkpoint = if @is_final(order) { none } else { @checkpoint() }
  if checkpoint is none { @checkpoints.clear() }
  match order {
    :enter(choices) => @enter(choices, is_replay)
    :withdraw(number) => @withdraw(number)
    :schedule(numbers, activity) => @schedule(numbers, activity)
    :travel(style) => @style = style
    :hire(coach) => @hire(coach)
    :play_week => @play_week()
    :set_goal(choice) => @goal = Goal { week: @open_week_of(choice), wish: choice.wish }
    :drop_goal => @goal = none
  }

  @journal.push(order)
  if checkpoint is some(before) { @checkpoints.push(before) }
}

// Returns a choice's week, or fails unless its event exists and is still taking entries.
fn Career.open_week_of(self, choice: Choice) -> Week {
  week = @week_of(choice)
  if not @is_open(week) { fail Refusal.entries_closed(choice.week) }
  week
}

// Replaces the plans for each week that the choices name.
fn Career.enter(edit self, choices: [Choice], is_replay: Bool) {
  // No choice may be listed twice.
  claim if succeeds { choices.all_distinct(choice => choice) }

  var wishes = Map<Week, List<Wish>>()
  for done, choice in choices {
    invariant choices[..done].all_distinct(each => each)
    invariant every each in choices[..done] {
      wishes.get(@week_numbered(each.week)) is some(earlier) and earlier.has(each.wish)
    }

    week = @open_week_of(choice)
    edit listed = wishes.get_or_insert(week, [])
    if listed.has(choice.wish) { fail Refusal.listed_twice(choice) }
    listed.push(choice.wish)
  }

  // This comes last, so that any other reason is given first.
  ruled_out = choices.first_where(choice => @is_injured_in(@week_numbered(choice.week)))
  if not is_replay and ruled_out is some(choice) { fail Refusal.still_injured(choice.week) }

  for week, listed in wishes { @plans[week] = :enter(listed) }
}

fn Career.withdraw(edit self, number: WeekNumber) {
  week = @week_numbered(number)
  if @accepted_in(week) is not none {
    @tour.withdraw(@id, week)
    if @player().body.condition == :fit {
      @account.post(Line { item: :fine, amount: -withdrawal_fine })
    }
  } else if not @is_open(week) or @wishes_for(week).is_empty() {
    fail Refusal.not_entered(number)
  }

  _ = @plans.swap_remove(week)
}

fn Career.schedule(edit self, numbers: [WeekNumber], activity: Activity) {
  for number in numbers {
    if @accepted_in(@week_numbered(number)) is not none { fail Refusal.already_accepted(number) }
  }

  for number in numbers { @plans[@week_numbered(number)] = :off(activity) }
}

fn Career.hire(edit self, coach: Coach) {
  if coach == @coach { return }
  if coach != :nobody {
    if coach.signing_fee() > @account.balance { fail Refusal.cannot_afford(coach) }
    @account.post(Line { item: :signing, amount: -coach.signing_fee() })
  }

  @set_coach(coach)
}

fn Career.set_coach(edit self, coach: Coach) {
  @coach = coach
  @tour.players[@id].guidance = coach.guidance
}
