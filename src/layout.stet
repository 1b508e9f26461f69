// The layout of a file as README.md gives it, for claims. None of this is built into the program.
import big
import ./rational { Rational }

// The value of a whole number, a decimal or a fraction, or none if the word is anything else.
pub spec fn number_in(word: [u8]) -> Rational? {
  opaque
  has_sign = word.size > 0 and (word[0] == '-' or word[0] == '+')
  size = try unsigned_in(if has_sign { word[1..] } else { word })
  if has_sign and word[0] == '-' { Rational { top: -size.top, bottom: size.bottom } } else { size }
}

pub spec fn unsigned_in(word: [u8]) -> Rational? {
  opaque
  if word.find('/') is some(slash) {
    (top, bottom) = (try whole_in(word[..slash]), try whole_in(word[slash + 1..]))
    return if bottom > 0 { Rational { top, bottom } } else { none }
  }

  point = word.find('.') else return Rational { top: try whole_in(word), bottom: 1 }
  places = word[point + 1..]
  Rational { top: try whole_in(word[..point] + places), bottom: big.power(10, places.size) }
}

pub spec fn whole_in(digits: [u8]) -> Int? {
  is_whole = digits.size > 0 and every digit in digits { '0' <= digit <= '9' }
  if is_whole { value_of_digits(digits, 10) } else { none }
}
