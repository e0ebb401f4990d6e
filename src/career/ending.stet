// When a career is over.
part of career

pub const overdraft_limit = 4000

pub type Ending = broke | retired

// The bank only looks at the weekly statement, so a fine can still be made good by a prize.
pub fn Career.ending(self) -> Ending? {
  if (try @report).statement.closing < -overdraft_limit { return :broke }
  if @player().age >= retirement_age { :retired } else { none }
}

pub fn Career.refuse_if_over(self) fails Refusal {
  if @ending() is not none { fail Refusal.career_over }
}
