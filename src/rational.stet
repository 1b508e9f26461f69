// The numbers that claims are stated in, with the school rules for fractions. None of this is
// built into the program, and the program shares no code with it.

pub spec data Rational { top: Int, bottom: Int } where bottom > 0

pub spec fn Rational.squared(self) -> Rational {
  Rational { top: @top * @top, bottom: @bottom * @bottom }
}

pub spec fn Rational.is_below(self, other: Rational) -> Bool {
  @top * other.bottom < other.top * @bottom
}

pub spec fn Rational.is_at_most(self, other: Rational) -> Bool {
  @top * other.bottom <= other.top * @bottom
}
