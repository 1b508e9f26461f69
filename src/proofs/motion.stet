// The algebra behind the claims in motion.stet.
part of motion

// On one axis, the formula in `Motion.between` gives `from` on count t0, and `to` on count t1.
proof fn meets_both_ends(
  first: Rational,
  last: Rational,
  from: Int,
  to: Int,
  bottom: Int,
  t0: Rational,
  t1: Rational,
) {
  spec departure = t0.top * t1.bottom
  spec arrival = t1.top * t0.bottom
  spec origin = from * arrival - to * departure
  spec velocity = (to - from) * (t0.bottom * t1.bottom)

  require bottom > 0
  require first.top == origin * t0.bottom + velocity * t0.top
  require last.top == origin * t1.bottom + velocity * t1.top
  require first.bottom == bottom * (arrival - departure) * t0.bottom
  require last.bottom == bottom * (arrival - departure) * t1.bottom

  claim first.equals(Rational { top: from, bottom }) and last.equals(Rational { top: to, bottom })
}

spec fn Motion.is_difference(self, a: Motion, b: Motion) -> Bool {
  (a_bottom, b_bottom) = (a.denominator.value(), b.denominator.value())
  @denominator.value() == a_bottom * b_bottom
    and @origin.x.value() == a.origin.x.value() * b_bottom - b.origin.x.value() * a_bottom
    and @origin.y.value() == a.origin.y.value() * b_bottom - b.origin.y.value() * a_bottom
    and @velocity.x.value() == a.velocity.x.value() * b_bottom - b.velocity.x.value() * a_bottom
    and @velocity.y.value() == a.velocity.y.value() * b_bottom - b.velocity.y.value() * a_bottom
}

// The squared distance from (0, 0).
spec fn Motion.squared_length(self, count: Rational) -> Rational {
  opaque
  (x, y) = (@x_at(count), @y_at(count))
  Rational { top: x.top * x.top + y.top * y.top, bottom: x.bottom * y.bottom }
}

proof fn axes_subtract(gap: Motion, a: Motion, b: Motion, count: Rational) {
  require gap.is_difference(a, b)
  claim gap.x_at(count).equals(a.x_at(count).minus(b.x_at(count)))
  claim gap.y_at(count).equals(a.y_at(count).minus(b.y_at(count)))
}

proof fn squares_add(x: Rational, y: Rational, same_x: Rational, same_y: Rational) {
  spec length = Rational { top: x.top * x.top + y.top * y.top, bottom: x.bottom * y.bottom }

  require x.bottom == y.bottom, x.equals(same_x), y.equals(same_y)

  claim length.equals(same_x.squared().plus(same_y.squared()))
}

proof fn length_is_distance(gap: Motion, a: Motion, b: Motion, count: Rational) {
  require gap.is_difference(a, b)
  claim gap.squared_length(count).equals(squared_distance(a, b, count))

  axes_subtract(gap, a, b, count)
  squares_add(
    gap.x_at(count),
    gap.y_at(count),
    a.x_at(count).minus(b.x_at(count)),
    a.y_at(count).minus(b.y_at(count)),
  )
}

// This has the sign of the rate at which the squared length grows.
spec fn Motion.slope(self, count: Rational) -> Int {
  (x, y) = (@velocity.x.value(), @velocity.y.value())
  (x * x + y * y) * count.top + (@origin.x.value() * x + @origin.y.value() * y) * count.bottom
}

proof fn still_is_level(gap: Motion, count: Rational) {
  spec (x, y) = (gap.velocity.x.value(), gap.velocity.y.value())
  claim if x * x + y * y == 0 { x == 0 and y == 0 and gap.slope(count) == 0 }
}

// The length is least where the slope is level, or at an end from which it only rises.
spec fn Motion.is_lowest(self, best: Rational, from: Rational, until: Rational) -> Bool {
  @slope(best) == 0 or (@slope(best) > 0 and best == from) or (@slope(best) < 0 and best == until)
}

proof fn least_of_parabola(
  gap: Motion,
  best: Rational,
  from: Rational,
  until: Rational,
  other: Rational,
) {
  require gap.is_lowest(best, from, until), other.is_within(from, until)
  claim gap.squared_length(best).is_at_most(gap.squared_length(other))

  tops_rise(gap, best, other)
  bottom_of_length(gap, best)
  bottom_of_length(gap, other)
}

proof fn bottom_of_length(gap: Motion, count: Rational) {
  spec scale = gap.denominator.value()
  claim gap.squared_length(count).bottom == scale * scale * count.bottom * count.bottom
}

proof fn tops_rise(gap: Motion, s: Rational, t: Rational) {
  spec slope = gap.slope(s)

  require slope == 0 or (slope > 0 and s.is_at_most(t)) or (slope < 0 and t.is_at_most(s))

  claim gap.squared_length(s).top * t.bottom * t.bottom
    <= gap.squared_length(t).top * s.bottom * s.bottom

  (origin, velocity) = (gap.origin, gap.velocity)
  parabola_rises(origin.x.value(), origin.y.value(), velocity.x.value(), velocity.y.value(), s, t)
}

proof fn parabola_rises(x: Int, y: Int, dx: Int, dy: Int, s: Rational, t: Rational) {
  spec (sx, sy) = (x * s.bottom + dx * s.top, y * s.bottom + dy * s.top)
  spec (tx, ty) = (x * t.bottom + dx * t.top, y * t.bottom + dy * t.top)
  spec slope = (dx * dx + dy * dy) * s.top + (x * dx + y * dy) * s.bottom
  spec step = t.top * s.bottom - s.top * t.bottom

  require slope == 0 or (slope > 0 and step >= 0) or (slope < 0 and step <= 0)

  claim (sx * sx + sy * sy) * t.bottom * t.bottom <= (tx * tx + ty * ty) * s.bottom * s.bottom

  rise_is_nonnegative(dx, dy, step, slope, t.bottom)
}

proof fn rise_is_nonnegative(dx: Int, dy: Int, step: Int, slope: Int, bottom: Int) {
  require bottom > 0
  require slope == 0 or (slope > 0 and step >= 0) or (slope < 0 and step <= 0)
  claim (dx * dx + dy * dy) * (step * step) + 2 * bottom * (step * slope) >= 0
}

// Where a dancer is doesn't depend on how the count is written.
proof fn same_place(motion: Motion, s: Rational, t: Rational) {
  require s.equals(t)
  claim motion.x_at(s).equals(motion.x_at(t)) and motion.y_at(s).equals(motion.y_at(t))
}

proof fn still_on_mark(motion: Motion, mark: Mark, count: Rational) {
  require motion.is_at(mark.place, mark.count.value()), count.equals(mark.count.value())
  claim motion.is_at(mark.place, count)

  same_place(motion, count, mark.count.value())
  equal_is_transitive(motion.x_at(count), motion.x_at(mark.count.value()), mark.place.x.value())
  equal_is_transitive(motion.y_at(count), motion.y_at(mark.count.value()), mark.place.y.value())
}

pub proof fn meet_on_mark(a: Motion, b: Motion, mark: Mark, count: Rational) {
  require a.is_at(mark.place, mark.count.value()), b.is_at(mark.place, mark.count.value())
  require count.equals(mark.count.value())
  claim a.meets(b, count)

  still_on_mark(a, mark, count)
  still_on_mark(b, mark, count)
  equal_is_transitive(a.x_at(count), mark.place.x.value(), b.x_at(count))
  equal_is_transitive(a.y_at(count), mark.place.y.value(), b.y_at(count))
}
