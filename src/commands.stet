// Reads a line that the user typed.
import ./calendar { Surface, WeekNumber }
import ./coaching { Coach }
import ./entries { Wish }
import ./orders { Activity, Base, Choice, Order }
import ./travel { Style }
import ./week_ranges { WeekRange, weeks_in }

// `schedule` only becomes an order once its ranges have been checked against the date.
pub type Command =
  | order(Order)
  | schedule(List<WeekRange>, Activity)
  | next(weeks: Int)
  | undo
  | show(View)
  | quit

pub type View =
  | calendar(List<WeekNumber>)
  | plan
  | points
  | worth(Choice)
  | goal
  | rankings(Int?)
  | entry_list(Choice)
  | coaches
  | styles
  | status
  | history
  | results(Choice?)
  | rules
  | help

pub table Verb | usage: Str                   | purpose: Str {
  calendar     | "calendar [WEEKS]"           | "the coming tournaments, with last year's cuts"
  enter        | "enter 5a 5c! 6b"            | "enter events, in order of preference within a week"
  withdraw     | "withdraw WEEK"              | "cancel an entry, or pull out after the deadline"
  rest         | "rest WEEKS [away]"          | "rest at home, or wherever you are by then"
  train        | "train WEEKS SURFACE [away]" | "work on your hard, clay or grass game"
  league       | "league WEEKS"               | "play club matches at home, for cash and no points"
  travel       | "travel [STYLE]"             | "compare the ways to travel, or choose one"
  coach        | "coach [KIND]"               | "compare the coaches, or hire one"
  next         | "next [N]"                   | "play a week, or up to N until you're needed"
  undo         | "undo"                       | "take back your last command"
  status       | "status"                     | "your player's game, body and money"
  plan         | "plan"                       | "your plans, and what they will cost"
  points       | "points"                     | "your results, and when each expires"
  worth        | "worth EVENT"                | "what each round would do to your ranking"
  goal         | "goal [EVENT|none]"          | "aim for an event's cut, or see what it takes"
  history      | "history"                    | "your seasons and titles so far"
  rankings     | "rankings [RANK]"            | "the players around you, or around a rank"
  list         | "list EVENT"                 | "who has entered, once the deadline has passed"
  results      | "results [EVENT]"            | "last week's finals, or one whole draw"
  rules        | "rules"                      | "how rankings and entry work, and what events pay"
  help         | "help"                       | "this list"
  quit         | "quit"                       | "leave the game"
}

pub type Mistake = unknown_verb | usage(Verb)

// Returns none for a blank line.
pub fn parse(line: Str) -> Command? fails Mistake {
  lowered = line.lower_ascii().replace(",", " ")
  words = lowered.words().list()
  verb = Verb.from_name(try words.first()) else fail Mistake.unknown_verb
  parse_operands(verb, words[1..]) else fail Mistake.usage(verb)
}

fn parse_operands(verb: Verb, words: [Str]) -> Command? {
  match verb {
    :enter => :order(:enter(try parse_choices(words)))
    :withdraw => :order(:withdraw(try parse_week(try only(words))))
    :rest => {
      (before, base) = split_base(words)
      :schedule(try parse_ranges(before), :rest(base))
    }
    :train => {
      (before, base) = split_base(words)
      surface = try Surface.from_name(try before.last())
      :schedule(try parse_ranges(before[..before.size - 1]), :train(surface, base))
    }
    :league => :schedule(try parse_ranges(words), :league)
    :coach if words.is_empty() => :show(:coaches)
    :coach => :order(:hire(try Coach.from_name(try only(words))))
    :travel if words.is_empty() => :show(:styles)
    :travel => :order(:travel(try Style.from_name(try only(words))))
    :next => :next(if words.is_empty() { 1 } else { try parse_positive(try only(words)) })
    :undo => alone(words, :undo)
    :calendar =>
      :show(:calendar(if words.is_empty() { [] } else { weeks_in(try parse_ranges(words)) }))
    :status => alone(words, :show(:status))
    :history => alone(words, :show(:history))
    :plan => alone(words, :show(:plan))
    :points => alone(words, :show(:points))
    :worth => :show(:worth(try parse_choice(try only(words))))
    :goal if words.is_empty() => :show(:goal)
    :goal if only(words) == "none" => :order(:drop_goal)
    :goal => :order(:set_goal(try parse_choice(try only(words))))
    :rankings =>
      :show(:rankings(if words.is_empty() { none } else { try parse_positive(try only(words)) }))
    :list => :show(:entry_list(try parse_choice(try only(words))))
    :results =>
      :show(:results(if words.is_empty() { none } else { try parse_choice(try only(words)) }))
    :rules => alone(words, :show(:rules))
    :help => :show(:help)
    :quit => alone(words, :quit)
  }
}

fn alone(words: [Str], command: Command) -> Command? {
  if words.is_empty() { command } else { none }
}

fn only(words: [Str]) -> Str? {
  if words.size == 1 { words[0] } else { none }
}

fn split_base(words: [Str]) -> ([Str], Base) {
  if words.last() is some(last) and Base.from_name(last) is some(base) {
    return (words[..words.size - 1], base)
  }

  (words, :home)
}

fn parse_positive(word: Str) -> Int? {
  if word.to_int() is some(n) and n >= 1 { n } else { none }
}

fn parse_week(word: Str) -> WeekNumber? { WeekNumber.of(try word.to_int()) }

// Each word is a week or a range.
fn parse_ranges(words: [Str]) -> List<WeekRange>? {
  var ranges = List<WeekRange>()
  for word in words {
    (from, to) = word.cut('-')
    ranges.push(WeekRange { first: try parse_week(from), last: try parse_week(to else from) })
  }

  if ranges.is_empty() { none } else { ranges }
}

fn parse_choices(words: [Str]) -> List<Choice>? {
  var choices = List<Choice>()
  for word in words { choices.push(try parse_choice(word)) }
  if choices.is_empty() { none } else { choices }
}

// Reads an event's code, such as 12b, with a ! after it for the main draw only.
fn parse_choice(word: Str) -> Choice? {
  code = word.trim_suffix("!")
  letter = try code.bytes.last()
  if letter is not 'a'..='z' { return none }
  week = try parse_week(code[..code.size - 1])
  Choice { week, wish: Wish { event: letter - 'a', direct_only: code != word } }
}
