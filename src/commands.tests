fn range(first: WeekNumber, last: WeekNumber) -> WeekRange { WeekRange { first, last } }

test parse {
  "  "                  => none
  "NEXT"                => :next(1)
  "next 12"             => :next(12)
  "undo"                => :undo
  "withdraw 52"         => :order(:withdraw(52))
  "travel luxury"       => :order(:travel(:luxury))
  "train 1-2 clay away" => :schedule([range(1, 2)], :train(:clay, :away))
  "coach nobody"        => :order(:hire(:nobody))
  "rest 4"              => :schedule([range(4, 4)], :rest(:home))
  "rest 51-2, 7 1 away" => :schedule([range(51, 2), range(7, 7), range(1, 1)], :rest(:away))
  "calendar 51-2, 7 1"  => :show(:calendar([51, 52, 1, 2, 7]))
}

test "an entry lists its choices in order" {
  expect parse("enter 5C! 12a") == :order(:enter([
    Choice { week: 5, wish: Wish { event: 2, direct_only: true } },
    Choice { week: 12, wish: Wish { event: 0 } },
  ]))
}

test "a command with the wrong operands is refused" {
  expect parse("serve") fails :unknown_verb
  expect parse("enter {each("", "5", "a", "!", "0a", "53a", "5é", "5a!!", "5a x")}") fails :usage(
    :enter
  )
  expect parse("rest {each("", "away", "0", "3-", "3-99", "-3")}") fails :usage(:rest)
  expect parse("next {each("0", "-1", "1 2", "99999999999999999999")}") fails :usage(:next)
}

test "no operand makes the parser panic" (verb: Verb, operands: Text) {
  command = parse("{verb.name} {operands}") catch _ { return }
  expect command is not none
}
