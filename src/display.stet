// Writes numbers for people to read. This is the only place where anything is rounded.
import big { Integer, Nat }
import ./fraction { Fraction }
import ./rational { Rational, order_is_transitive }

const places = 3
const scale = 1000  // 10 to the power `places`

pub type Style = rounded | exact

// A number as it's displayed. It gets a ~ unless it's exact.
data Rounded { thousandths: Integer, is_exact: Bool }

// The displayed number, moved by some halves of a thousandth.
spec fn Rounded.plus_halves(self, halves: Int) -> Rational {
  Rational { top: 2 * @thousandths.value() + halves, bottom: 2000 }
}

spec fn Rounded.value(self) -> Rational { Rational { top: @thousandths.value(), bottom: 1000 } }

pub fn Style.number(self, number: Fraction) -> Text {
  match self {
    :rounded => rounded(number)
    :exact => exact(number)
  }
}

pub fn Style.square_root(self, square: Fraction) -> Text {
  short = rounded_root(square)
  if self == :exact and is_rounded(short) { "sqrt({exact(square)})" } else { short }
}

fn rounded(number: Fraction) -> Text { round_to_nearest(number).text() }
fn rounded_root(square: Fraction) -> Text { round_root_down(square).text() }

fn round_to_nearest(number: Fraction) -> Rounded {
  claim number.value().is_within(result.plus_halves(-1), result.plus_halves(1))
  claim result.is_exact == result.value().equals(number.value())

  scaled = number.numerator.mul_int(scale)
  thousandths = scaled.div_rounded(number.denominator, :half_up) else panic("a denominator is 0")
  Rounded { thousandths, is_exact: thousandths.mul(number.denominator).compare(scaled) == 0 }
}

fn round_root_down(square: Fraction) -> Rounded {
  require square.numerator.sign() >= 0
  claim result.thousandths.value() >= 0 and result.value().squared().is_at_most(square.value())
  claim square.value().is_below(result.plus_halves(2).squared())
  claim result.is_exact == result.value().squared().equals(square.value())

  // A distance that's too close never looks far enough.
  claim every spacing: Rational {
    if spacing.top >= 0 and square.value().is_below(spacing.squared()) {
      result.value().is_below(spacing)
    }
  }

  scaled = square.numerator.mul_int(scale * scale)
  thousandths = whole_root(quotient(scaled.magnitude, square.denominator.magnitude)).to_integer()
  root = Rounded {
    thousandths,
    is_exact: thousandths.mul(thousandths).mul(square.denominator).compare(scaled) == 0,
  }

  prove root.value().squared().is_at_most(square.value())
  prove every spacing: Rational {
    if spacing.top >= 0 and square.value().is_below(spacing.squared()) {
      root.value().is_below(spacing)
    }
  } by {
    rational.roots_keep_order(root.value(), spacing)
  }

  root
}

// The library's square root isn't proved, so its answer is checked.
fn whole_root(square: Nat) -> Nat {
  claim result.value() * result.value() <= square.value()
  claim square.value() < (result.value() + 1) * (result.value() + 1)

  low = square.sqrt()
  high = low.add(Nat.from_u64(1))
  if low.mul(low).compare(square) > 0 or high.mul(high).compare(square) <= 0 {
    panic("a square root is wrong")
  }

  low
}

// Writes a short decimal if that's exact, and otherwise a fraction in lowest terms.
pub fn exact(number: Fraction) -> Text {
  short = rounded(number)
  if not is_rounded(short) { return short }
  (top, bottom) = (number.numerator.magnitude, number.denominator.magnitude)
  common = top.gcd(bottom)
  "{sign(number.numerator)}{quotient(top, common)}/{quotient(bottom, common)}"
}

fn Rounded.text(self) -> Text {
  digits = @thousandths.magnitude.decimal().pad_start(places + 1, '0')
  point = digits.size - places
  unsigned = "{digits[..point]}.{digits[point..]}".without_trailing_zeros()
  "{if @is_exact { "" } else { "~" }}{sign(@thousandths)}{unsigned}"
}

fn is_rounded(text: Str) -> Bool { text.starts_with("~") }

fn sign(number: Integer) -> Str {
  if number.negative { "-" } else { "" }
}

fn quotient(number: Nat, divisor: Nat) -> Nat {
  (number.div_rem(divisor) else panic("a denominator is 0")).quotient
}
