import ./helpers { number }

test "a number is marked if it was rounded" {
  expect rounded(number("0")) == "0"
  expect rounded(number("100")) == "100"
  expect rounded(number("-18/4")) == "-4.5"
  expect rounded(number("1/200")) == "0.005"
  expect rounded(number("2/3")) == "~0.667"
  expect rounded(number("-0.0125")) == "~-0.013"
  expect rounded(number("-0.0001")) == "~0"
  expect rounded(number("9.9999")) == "~10"
  expect rounded(number("123456789012345678901234567890.5")) == "123456789012345678901234567890.5"
}

test "a distance is never rounded up" {
  expect rounded_root(number("0")) == "0"
  expect rounded_root(number("9/4")) == "1.5"
  expect rounded_root(number("3")) == "~1.732"
  expect rounded_root(number("0.99999999999999999999999")) == "~0.999"
  expect rounded_root(number("1.00000000000000000000001")) == "~1"
}

test "an exact number is a short decimal, or a fraction in lowest terms" {
  expect exact(number("6/4")) == "1.5"
  expect exact(number("-26/6")) == "-13/3"
  expect exact(number("0.0001")) == "0.0001"
  expect exact(number("-1/512")) == "-0.001953125"
  expect exact(number("2/2048")) == "1/1024"
  expect exact(number("0.0000000001")) == "1/10000000000"
  expect exact(number("-0.0")) == "0"
  expect exact(number("100.00")) == "100"
}

test "an exact distance is a short decimal, a fraction, or else a square root" {
  expect Style.exact.square_root(number("0/7")) == "0"
  expect Style.exact.square_root(number("2/18")) == "1/3"
  expect Style.exact.square_root(number("5/16")) == "sqrt(0.3125)"
  expect Style.exact.square_root(number("9/4")) == "1.5"
  expect Style.exact.square_root(number("2/6")) == "sqrt(1/3)"
}

type Bottom = u32 where it > 0

test "an exact number reads back the same" (top: Int, bottom: Bottom) {
  original = number("{top}/{bottom}")
  expect number(exact(original)).equals(original)
}

type Digit = Int where 0 <= it <= 9
type LastDigit = Int where 1 <= it <= 9

// The program's fractions are seldom in lowest terms.
fn unreduced(text: Str, factor: Bottom) -> Fraction {
  Fraction { numerator, denominator } = number(text)
  Fraction { numerator: numerator.mul_int(factor), denominator: denominator.mul_int(factor) }
}

test "a decimal comes back as it was typed, unless it has more than nine places" (
  whole: u64,
  digits: [Digit; 11],
  last: LastDigit,
  factor: Bottom,
) {
  size = each(1..=12)
  typed = "{each("", "-")}{whole}.{digits[..size - 1].map(digit => "{digit}").join("")}{last}"
  shown = exact(unreduced("{typed}00", factor))
  if size <= 9 { expect shown == typed } else { expect shown.has('/') }
  expect number(shown).equals(number(typed))
}

test "an exact distance has a square root just when it's no fraction" (
  top: u32,
  bottom: Bottom,
  factor: Bottom,
) {
  distance = number("{top}/{each(Int(bottom), 1, 512, 1024, 1_000_000_000)}")
  square = distance.squared()
  expect Style.exact.square_root(unreduced(exact(square), factor)) == exact(distance)

  // This is between the squares of two neighboring whole numbers.
  between = number("{bottom}").squared().plus(unreduced("1", factor))
  expect Style.exact.square_root(between) == "sqrt({exact(between)})"
}

type Hair = Int where 0 <= it <= 60

// The squared distance is 0.9, 0.99 or 0.999… of the squared spacing.
test "a distance that's too close never reads as far enough" (
  top: Bottom,
  bottom: Bottom,
  hair: Hair,
) {
  spacing = number("{top}/{each(Int(bottom), 1, 1000)}")
  share = number("0.9{"9".repeat(hair)}")
  limit = spacing.squared()
  square = Fraction {
    numerator: limit.numerator.mul(share.numerator),
    denominator: limit.denominator.mul(share.denominator),
  }

  shown = number(Style.rounded.square_root(square).trim_prefix("~"))
  expect shown.is_below(number(exact(spacing)))
  expect not square.is_below(shown.squared())
}
