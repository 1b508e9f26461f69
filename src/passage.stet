// The counts that are to be checked.
import ./display
import ./fraction { Fraction }
import ./layout { number_in }
import ./rational { Rational, order_is_transitive }
import ./span { Span }

// Both counts are included. With one left out, the passage has no limit on that side.
pub data Passage { from: Fraction? = none, until: Fraction? = none }

pub spec fn Passage.covers(self, count: Rational) -> Bool {
  (if @from is some(from) { from.value().is_at_most(count) })
    and if @until is some(until) { count.is_at_most(until.value()) }
}

// The passage that's checked when neither option is given.
pub spec fn every_count() -> Passage { Passage { from: none, until: none } }

pub type Problem =
  | not_a_number(option: Text, word: Text)
  | from_not_below_to
  | outside_piece(Span)  // The span is the piece's.
  | no_dancers

pub fn Problem.message(self) -> Text {
  match self {
    :not_a_number(option, word) => "{option}: '{word}' isn't a number such as 3, -2.5 or 13/3"
    :from_not_below_to => "--from has to be an earlier count than --to"
    :outside_piece(span) => "the passage shares no count with the piece, which runs "
      + "from count {display.exact(span.from)} to count {display.exact(span.until)}"
    :no_dancers => "the passage shares no count with the piece, which has no dancers"
  }
}

// The count is just what the option says, or neither is there.
spec fn is_read_as(value: Text?, count: Fraction?) -> Bool {
  word = value else return count is none
  count is some(number) and number_in(word) == number.value()
}

// Reads the values of `--from` and `--to`.
pub fn Passage.parse(from: Text?, to: Text?) -> Passage {
  claim if succeeds {
    is_read_as(from, result.from) and is_read_as(to, result.until)
  }

  claim if succeeds and result.from is some(first) and result.until is some(last) {
    first.value().is_below(last.value())
  }

  passage = Passage { from: parse_count("--from", from), until: parse_count("--to", to) }
  if passage.from is some(first) and passage.until is some(last) and not first.is_below(last) {
    fail Problem.from_not_below_to
  }

  passage
}

fn parse_count(option: Str, value: Text?) -> Fraction? {
  claim if succeeds { is_read_as(value, result) }

  word = try value
  count = Fraction.parse(word) else fail Problem.not_a_number(option, word)
  count
}

pub fn Passage.is_whole_piece(self) -> Bool { @from is none and @until is none }

// Returns the counts that are in both, which may be just one.
pub fn Passage.part_of(self, span: Span) -> Span? {
  claim every count: Rational {
    (result is some(part) and part.covers(count)) == (@covers(count) and span.covers(count))
  }

  claim if result is some(part) { part.covers(part.from.value()) }

  from = if @from is some(first) and span.from.is_below(first) { first } else { span.from }
  until = if @until is some(last) and last.is_below(span.until) { last } else { span.until }
  if until.is_below(from) { none } else { Span { from, until } }
}
