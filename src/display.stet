// Writes numbers for people to read. This is the only place where anything is rounded.
import big { Integer, Nat }
import ./fraction { Fraction }

const places = 3
const scale = 1000  // 10 to the power `places`

pub type Style = rounded | exact

pub fn Style.number(self, number: Fraction) -> Text {
  match self {
    :rounded => rounded(number)
    :exact => exact(number)
  }
}

pub fn Style.square_root(self, square: Fraction) -> Text {
  short = rounded_root(square)
  if self == :exact and is_rounded(short) { "sqrt({exact(square)})" } else { short }
}

// Rounds to the nearest thousandth, with a ~ if that changed the number.
fn rounded(number: Fraction) -> Text {
  scaled = number.numerator.mul_int(scale)
  thousandths = scaled.div_rounded(number.denominator, :half_up) else panic("a denominator is 0")
  decimal(thousandths, is_exact: thousandths.mul(number.denominator) == scaled)
}

// Rounds a square root down, so that a distance which is too close never looks far enough.
fn rounded_root(square: Fraction) -> Text {
  require square.numerator.sign() >= 0

  scaled = square.numerator.mul_int(scale * scale)
  thousandths = quotient(scaled.magnitude, square.denominator.magnitude).sqrt().to_integer()
  decimal(thousandths, is_exact: thousandths.mul(thousandths).mul(square.denominator) == scaled)
}

// Writes a short decimal if that's exact, and otherwise a fraction in lowest terms.
pub fn exact(number: Fraction) -> Text {
  short = rounded(number)
  if not is_rounded(short) { return short }
  (top, bottom) = (number.numerator.magnitude, number.denominator.magnitude)
  common = top.gcd(bottom)
  "{sign(number.numerator)}{quotient(top, common)}/{quotient(bottom, common)}"
}

fn decimal(thousandths: Integer, is_exact: Bool) -> Text {
  digits = thousandths.magnitude.decimal().pad_start(places + 1, '0')
  point = digits.size - places
  unsigned = "{digits[..point]}.{digits[point..]}".without_trailing_zeros()
  "{if is_exact { "" } else { "~" }}{sign(thousandths)}{unsigned}"
}

fn is_rounded(text: Str) -> Bool { text.starts_with("~") }

fn sign(number: Integer) -> Str {
  if number.negative { "-" } else { "" }
}

fn quotient(number: Nat, divisor: Nat) -> Nat {
  (number.div_rem(divisor) else panic("a denominator is 0")).quotient
}
