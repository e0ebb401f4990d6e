// Takes back an order, by returning to a checkpoint from before it.
part of career

// All that an order can change, unless it's final, as it stood before that order.
data Checkpoint {
  account: Account,
  style: Style,
  coach: Coach,
  plans: Map<Week, Plan>,
  goal: Goal?,
}

fn Career.checkpoint(self) -> Checkpoint {
  Checkpoint { account: @account, style: @style, coach: @coach, plans: @plans, goal: @goal }
}

// Whether an order, and so every one before it, can't be undone. Playing a week shows who has
// entered and issues a statement, and nobody may join an entry list once it has closed.
fn Career.is_final(self, order: Order) -> Bool {
  match order {
    :play_week => true
    :withdraw(number) => @accepted_in(@week_numbered(number)) is not none
    :enter(_) | :schedule(_, _) | :travel(_) | :hire(_) | :set_goal(_) | :drop_goal => false
  }
}

// Takes back the last order, and returns it.
pub fn Career.undo(edit self) -> Order fails Refusal {
  // An undo that's refused changes nothing.
  claim if fails { identical(self, old self) }

  // No undo reopens a week, takes back a statement, or puts anyone on a list or off one.
  claim @tour.differs_only_in_players(old @tour) and @report == old @report

  @refuse_if_over()
  before = @checkpoints.pop() else fail Refusal.nothing_to_undo
  @account = before.account
  @style = before.style
  @set_coach(before.coach)
  @plans = before.plans
  @goal = before.goal
  @journal.pop() else panic("every checkpoint has its order")
}

// Nothing calls this, which is here for its claim. An order that's obeyed can be undone, unless it
// plays a week or takes the player off an entry list. That leaves the very same career, down to its
// journal and what can be undone next.
pub fn undo_reverses(start: Career, order: Order, is_replay: Bool) -> ProofOnly<Bool> {
  claim result

  var career = copy start
  career.obey(order, is_replay) catch _ { return proof_only(identical(career, start)) }
  leaves_list =
    order is :withdraw(number) and start.accepted_in(start.week_numbered(number)) is not none
  must_stand = order == :play_week or leaves_list
  undone = career.undo() catch _ { return proof_only(must_stand) }
  proof_only(not must_stand and undone == order and identical(career, start))
}
