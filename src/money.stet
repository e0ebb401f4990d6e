// The player's bank account. Amounts are whole dollars, and spending is negative.

pub table Item | label: Str {
  prize        | "prize money"
  league       | "league fee"
  fares        | "fares"
  hotel        | "hotel"
  coach        | "coach"
  signing      | "signing fee"
  living       | "rent and kit"
  fine         | "late withdrawal"
}

pub data Line { item: Item, amount: Int }
pub data Statement { opening: Int, lines: List<Line>, closing: Int }

// `opening` is the balance on the last statement, and `lines` is all that has happened since.
pub type Account {
  pub readonly balance: Int,
  pub readonly opening: Int,
  pub readonly lines: List<Line>,
}
  claim @balance == @opening + @lines.sum(line => line.amount)

pub fn Account.new(balance: Int) -> Account { Account { balance, opening: balance, lines: [] } }

pub fn Account.post(edit self, line: Line) {
  claim @balance == old @balance + line.amount and @opening == old @opening

  @balance += line.amount
  @lines.push(line)
}

pub fn Account.issue_statement(edit self) -> Statement {
  // A statement starts where the last one ended, and its lines explain the whole difference.
  claim result.opening == old @opening and @opening == result.closing
  claim result.closing == result.opening + result.lines.sum(line => line.amount)
  claim result.closing == @balance and @balance == old @balance

  statement = Statement { opening: @opening, lines: @lines, closing: @balance }
  @opening = @balance
  @lines.clear()
  statement
}

pub fn dollars(amount: Int) -> Text {
  "{if amount < 0 { "-" } else { "" }}${amount.abs().with_commas()}"
}

test dollars {
  0      => "$0"
  12_500 => "$12,500"
  -40    => "-$40"
}

test "each line is on one statement" {
  var account = Account.new(100)
  fare = Line { item: :fares, amount: -130 }
  account.post(fare)
  expect account.issue_statement() == Statement { opening: 100, lines: [fare], closing: -30 }
  expect account.issue_statement() == Statement { opening: -30, lines: [], closing: -30 }
}
