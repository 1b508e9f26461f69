// A stretch of counts, such as a piece's, a leg's, a rule's or a window's.
import ./fraction { Fraction }
import ./rational { Rational }

// From one count until another, including both.
pub data Span { from: Fraction, until: Fraction }

pub spec fn Span.covers(self, count: Rational) -> Bool {
  count.is_within(@from.value(), @until.value())
}
