// Writes numbers for people to read. This is the only place where anything is rounded.
import big { Integer, Nat }
import ./fraction { Fraction }
import ./rational { Rational, order_is_transitive }

pub type Style = rounded | exact

pub fn Style.number(self, number: Fraction) -> Text {
  match self {
    :rounded => rounded(number)
    :exact => exact(number)
  }
}

pub fn Style.square_root(self, square: Fraction) -> Text {
  match self {
    :rounded => rounded_root(square)
    :exact => exact_root(square)
  }
}

// ---- Rounded numbers ----

const rounded_places = 3
const rounded_scale = 1000  // 10 to the power `rounded_places`

// A number as it's displayed. It gets a ~ unless it's exact.
data Rounded { thousandths: Integer, is_exact: Bool }

// The displayed number, moved by some halves of a thousandth.
spec fn Rounded.plus_halves(self, halves: Int) -> Rational {
  Rational { top: 2 * @thousandths.value() + halves, bottom: 2000 }
}

spec fn Rounded.value(self) -> Rational { Rational { top: @thousandths.value(), bottom: 1000 } }

fn Rounded.text(self) -> Text {
  "{if @is_exact { "" } else { "~" }}{decimal(@thousandths, rounded_places)}"
}

fn rounded(number: Fraction) -> Text { round_to_nearest(number).text() }
fn rounded_root(square: Fraction) -> Text { round_root_down(square).text() }

fn round_to_nearest(number: Fraction) -> Rounded {
  claim number.value().is_within(result.plus_halves(-1), result.plus_halves(1))
  claim result.is_exact == result.value().equals(number.value())

  scaled = number.numerator.mul_int(rounded_scale)
  thousandths = scaled.div_rounded(number.denominator, :half_up) else panic("a denominator is 0")
  Rounded { thousandths, is_exact: thousandths.mul(number.denominator).compare(scaled) == 0 }
}

fn round_root_down(square: Fraction) -> Rounded {
  require square.numerator.sign() >= 0
  claim result.thousandths.value() >= 0 and result.value().squared().is_at_most(square.value())
  claim square.value().is_below(result.plus_halves(2).squared())
  claim result.is_exact == result.value().squared().equals(square.value())

  // A distance that's too close never looks far enough.
  claim every spacing: Rational {
    if spacing.top >= 0 and square.value().is_below(spacing.squared()) {
      result.value().is_below(spacing)
    }
  }

  scaled = square.numerator.mul_int(rounded_scale * rounded_scale)
  thousandths = whole_root(quotient(scaled.magnitude, square.denominator.magnitude)).to_integer()
  root = Rounded {
    thousandths,
    is_exact: thousandths.mul(thousandths).mul(square.denominator).compare(scaled) == 0,
  }

  prove root.value().squared().is_at_most(square.value())
  prove every spacing: Rational {
    if spacing.top >= 0 and square.value().is_below(spacing.squared()) {
      root.value().is_below(spacing)
    }
  } by {
    rational.roots_keep_order(root.value(), spacing)
  }

  root
}

fn quotient(number: Nat, divisor: Nat) -> Nat {
  (number.div_rem(divisor) else panic("a denominator is 0")).quotient
}

// ---- Exact numbers ----

const exact_places = 9
const exact_scale = 1_000_000_000  // 10 to the power `exact_places`

// A fraction in lowest terms, from `reduce`. Its methods would go wrong on any other: 3/6 would
// seem to be no decimal, and 2/8 to have no root.
type Reduced { fraction: Fraction }

pub fn exact(number: Fraction) -> Text { reduce(number).text() }

fn exact_root(square: Fraction) -> Text {
  reduced = reduce(square)
  root = reduced.root() else return "sqrt({reduced.text()})"
  root.text()
}

fn reduce(number: Fraction) -> Reduced {
  claim result.fraction.value().equals(number.value())

  common = number.numerator.magnitude.gcd(number.denominator.magnitude).to_integer()
  fraction = Fraction {
    numerator: without_factor(number.numerator, common),
    denominator: without_factor(number.denominator, common),
  }

  Reduced { fraction }
}

// The library's gcd isn't proved, so the remainder is checked.
fn without_factor(number: Integer, factor: Integer) -> Integer {
  claim result.value() * factor.value() == number.value()

  division = number.div_rem_truncated(factor) else panic("a denominator is 0")
  if not division.remainder.is_zero() { panic("a common factor is wrong") }
  division.quotient
}

// Writes a decimal if nine places are enough, and otherwise a fraction.
fn Reduced.text(self) -> Text {
  billionths = @in_billionths() else return "{@fraction.numerator}/{@fraction.denominator}"
  decimal(billionths, exact_places)
}

// In lowest terms, nine places are enough just when the denominator divides a billion.
fn Reduced.in_billionths(self) -> Integer? {
  claim if result is some(billionths) {
    Rational { top: billionths.value(), bottom: 1_000_000_000 }.equals(@fraction.value())
  }

  bottom = try @fraction.denominator.to_int()
  if exact_scale % bottom == 0 { @fraction.numerator.mul_int(exact_scale / bottom) } else { none }
}

// A fraction in lowest terms only has a fraction for its root if both its parts are squares. That
// root is in lowest terms too.
fn Reduced.root(self) -> Reduced? {
  claim if result is some(root) {
    root.fraction.value().top >= 0 and root.fraction.value().squared().equals(@fraction.value())
  }

  fraction = Fraction {
    numerator: try perfect_root(@fraction.numerator),
    denominator: try perfect_root(@fraction.denominator),
  }

  Reduced { fraction }
}

fn perfect_root(square: Integer) -> Integer? {
  root = whole_root(square.magnitude).to_integer()
  if root.mul(root).compare(square) == 0 { root } else { none }
}

// ---- What both styles use ----

// The library's square root isn't proved, so its answer is checked.
fn whole_root(square: Nat) -> Nat {
  claim result.value() * result.value() <= square.value()
  claim square.value() < (result.value() + 1) * (result.value() + 1)

  low = square.sqrt()
  high = low.add(Nat.from_u64(1))
  if low.mul(low).compare(square) > 0 or high.mul(high).compare(square) <= 0 {
    panic("a square root is wrong")
  }

  low
}

// Writes a whole number with a point before its last `size` digits.
fn decimal(scaled: Integer, size: Size) -> Text {
  digits = scaled.magnitude.decimal().pad_start(size + 1, '0')
  point = digits.size - size
  "{sign(scaled)}{digits[..point]}.{digits[point..]}".without_trailing_zeros()
}

fn sign(number: Integer) -> Str {
  if number.negative { "-" } else { "" }
}
