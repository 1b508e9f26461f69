// The numbers that claims are stated in, with the school rules for fractions. None of this is
// built into the program, and the program shares no code with it.

pub spec data Rational { top: Int, bottom: Int } where bottom > 0

pub spec fn Rational.plus(self, other: Rational) -> Rational {
  Rational { top: @top * other.bottom + other.top * @bottom, bottom: @bottom * other.bottom }
}

pub spec fn Rational.minus(self, other: Rational) -> Rational {
  Rational { top: @top * other.bottom - other.top * @bottom, bottom: @bottom * other.bottom }
}

pub spec fn Rational.times(self, other: Rational) -> Rational {
  Rational { top: @top * other.top, bottom: @bottom * other.bottom }
}

pub spec fn Rational.squared(self) -> Rational { @times(self) }

pub spec fn Rational.equals(self, other: Rational) -> Bool {
  @top * other.bottom == other.top * @bottom
}

pub spec fn Rational.is_below(self, other: Rational) -> Bool {
  @top * other.bottom < other.top * @bottom
}

pub spec fn Rational.is_at_most(self, other: Rational) -> Bool {
  @top * other.bottom <= other.top * @bottom
}

pub spec fn Rational.is_within(self, from: Rational, until: Rational) -> Bool {
  from.is_at_most(self) and @is_at_most(until)
}

pub spec fn Rational.is_between(self, from: Rational, until: Rational) -> Bool {
  from.is_below(self) and @is_below(until)
}

pub proof fn order_is_transitive(a: Rational, b: Rational, c: Rational) {
  require a.is_at_most(b), b.is_at_most(c)
  claim a.is_at_most(c)
  claim if a.is_below(b) or b.is_below(c) { a.is_below(c) }
}

pub proof fn equal_is_transitive(a: Rational, b: Rational, c: Rational) {
  require a.equals(b), b.equals(c)
  claim a.equals(c)
}

pub proof fn equals_compare_alike(a: Rational, same: Rational, other: Rational) {
  require a.equals(same)
  claim a.is_below(other) == same.is_below(other) and other.is_below(a) == other.is_below(same)
}

pub proof fn roots_keep_order(a: Rational, b: Rational) {
  require b.top >= 0, a.squared().is_below(b.squared())
  claim a.is_below(b)
}

pub proof fn sum_has_room(base: Rational, part: Rational, a: Rational, b: Rational) {
  require a.top >= 0, b.top >= 0, part.is_at_most(a) or part.is_at_most(b)
  claim base.plus(part).is_at_most(base.plus(a).plus(b)) and base.is_at_most(base.plus(a).plus(b))
}
