// Exact fractions of any size, so nothing here can overflow or round.
import big { Integer, Nat }
import system
import ./layout { number_in, unsigned_in, whole_in }
import ./rational { Rational }

// A Fraction isn't kept in lowest terms, so compare two with `equals` and not with `==`.
pub data Fraction { numerator: Integer, denominator: Integer } where denominator.sign() > 0

// The number that this stands for, in claims.
pub spec fn Fraction.value(self) -> Rational {
  Rational { top: @numerator.value(), bottom: @denominator.value() }
}

pub fn Fraction.is_below(self, other: Fraction) -> Bool {
  claim result == @value().is_below(other.value())

  if @denominator == other.denominator { return @numerator.compare(other.numerator) < 0 }
  @numerator.mul(other.denominator).compare(other.numerator.mul(@denominator)) < 0
}

pub fn Fraction.equals(self, other: Fraction) -> Bool {
  not @is_below(other) and not other.is_below(self)
}

// This is quicker than `equals`, but tells 1/2 from 2/4. So it's only for a shortcut that's safe to
// miss.
pub fn Fraction.has_same_terms(self, other: Fraction) -> Bool { self == other }

pub fn Fraction.plus(self, other: Fraction) -> Fraction {
  claim result.value() == @value().plus(other.value())

  Fraction {
    numerator: @numerator.mul(other.denominator).add(other.numerator.mul(@denominator)),
    denominator: @denominator.mul(other.denominator),
  }
}

pub fn Fraction.squared(self) -> Fraction {
  claim result.value() == @value().squared()

  Fraction { numerator: @numerator.mul(@numerator), denominator: @denominator.mul(@denominator) }
}

// Reads a whole number, a decimal or a fraction, such as 3, -2.5, .5 or 13/3.
pub fn Fraction.parse(text: Str) -> Fraction? {
  claim match result {
    some(number) => number_in(text) == number.value()
    none => number_in(text) is none
  }

  unsigned = text.strip_prefix("-") else text.trim_prefix("+")
  (top, bottom) = try parse_unsigned(unsigned)
  if bottom.is_zero() { return none }
  Fraction {
    numerator: Integer.from_sign_and_magnitude(text.starts_with("-"), top),
    denominator: bottom.to_integer(),
  }
}

// Returns the numerator and the denominator.
fn parse_unsigned(text: Str) -> (Nat, Nat)? {
  claim if result is some((top, bottom)) and bottom.value() > 0 {
    unsigned_in(text) == Rational { top: top.value(), bottom: bottom.value() }
  } else {
    unsigned_in(text) is none
  }

  if text.cut('/') is (top, some(bottom)) {
    return (try parse_digits(top), try parse_digits(bottom))
  }

  (whole, after_point) = text.cut('.')
  places = after_point else ""
  (try parse_digits("{whole}{places}"), Nat.from_u64(10).pow(places.size))
}

fn parse_digits(digits: Str) -> Nat? {
  claim match result {
    some(number) => whole_in(digits) == number.value()
    none => whole_in(digits) is none
  }

  Nat.parse_decimal(digits, system.no_limit)
}
