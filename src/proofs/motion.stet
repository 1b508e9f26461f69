// The algebra behind the claims in motion.stet.
part of motion

// On one axis, the formula in `Motion.between` gives `from` on count t0, and `to` on count t1.
proof fn meets_both_ends(
  first: Rational,
  last: Rational,
  from: Int,
  to: Int,
  bottom: Int,
  t0: Rational,
  t1: Rational,
) {
  spec departure = t0.top * t1.bottom
  spec arrival = t1.top * t0.bottom
  spec origin = from * arrival - to * departure
  spec velocity = (to - from) * (t0.bottom * t1.bottom)

  require bottom > 0
  require first.top == origin * t0.bottom + velocity * t0.top
  require last.top == origin * t1.bottom + velocity * t1.top
  require first.bottom == bottom * (arrival - departure) * t0.bottom
  require last.bottom == bottom * (arrival - departure) * t1.bottom

  claim first.equals(Rational { top: from, bottom }) and last.equals(Rational { top: to, bottom })
}

// A motion's numbers, which a proof can work out without running any code.
spec data Gap { x: Int, y: Int, dx: Int, dy: Int, scale: Int } where scale > 0

spec fn Motion.as_gap(self) -> Gap {
  Gap {
    x: @origin.x.value(),
    y: @origin.y.value(),
    dx: @velocity.x.value(),
    dy: @velocity.y.value(),
    scale: @denominator.value(),
  }
}

// How `a` moves as `b` sees it.
spec fn gap_between(a: Motion, b: Motion) -> Gap {
  (a_bottom, b_bottom) = (a.denominator.value(), b.denominator.value())
  Gap {
    x: a.origin.x.value() * b_bottom - b.origin.x.value() * a_bottom,
    y: a.origin.y.value() * b_bottom - b.origin.y.value() * a_bottom,
    dx: a.velocity.x.value() * b_bottom - b.velocity.x.value() * a_bottom,
    dy: a.velocity.y.value() * b_bottom - b.velocity.y.value() * a_bottom,
    scale: a_bottom * b_bottom,
  }
}

spec fn Gap.x_at(self, count: Rational) -> Rational {
  Rational { top: @x * count.bottom + @dx * count.top, bottom: @scale * count.bottom }
}

spec fn Gap.y_at(self, count: Rational) -> Rational {
  Rational { top: @y * count.bottom + @dy * count.top, bottom: @scale * count.bottom }
}

// The squared distance from (0, 0).
spec fn Gap.squared_length(self, count: Rational) -> Rational {
  opaque
  (x, y) = (@x_at(count), @y_at(count))
  Rational { top: x.top * x.top + y.top * y.top, bottom: x.bottom * y.bottom }
}

spec fn Motion.squared_length(self, count: Rational) -> Rational { @as_gap().squared_length(count) }

proof fn squares_add(x: Rational, y: Rational, same_x: Rational, same_y: Rational) {
  spec length = Rational { top: x.top * x.top + y.top * y.top, bottom: x.bottom * y.bottom }

  require x.bottom == y.bottom, x.equals(same_x), y.equals(same_y)

  claim length.equals(same_x.squared().plus(same_y.squared()))
}

proof fn length_is_distance(a: Motion, b: Motion, count: Rational) {
  spec gap = gap_between(a, b)
  claim gap.squared_length(count).equals(squared_distance(a, b, count))

  squares_add(
    gap.x_at(count),
    gap.y_at(count),
    a.x_at(count).minus(b.x_at(count)),
    a.y_at(count).minus(b.y_at(count)),
  )
}

// This has the sign of the rate at which the squared length grows.
spec fn Gap.slope(self, count: Rational) -> Int {
  (@dx * @dx + @dy * @dy) * count.top + (@x * @dx + @y * @dy) * count.bottom
}

proof fn still_is_level(gap: Gap, count: Rational) {
  claim if gap.dx * gap.dx + gap.dy * gap.dy == 0 {
    gap.dx == 0 and gap.dy == 0 and gap.slope(count) == 0
  }
}

// The length is least where the slope is level, or at an end from which it only rises.
spec fn Gap.is_lowest(self, best: Rational, from: Rational, until: Rational) -> Bool {
  @slope(best) == 0 or (@slope(best) > 0 and best == from) or (@slope(best) < 0 and best == until)
}

// From count s, the length doesn't fall in the direction that the slope points.
proof fn length_rises(gap: Gap, s: Rational, t: Rational) {
  spec slope = gap.slope(s)

  require slope == 0 or (slope > 0 and s.is_at_most(t)) or (slope < 0 and t.is_at_most(s))

  claim gap.squared_length(s).is_at_most(gap.squared_length(t))
  claim if slope != 0 and not s.equals(t) { gap.squared_length(s).is_below(gap.squared_length(t)) }

  tops_rise(gap, s, t)
  bottom_of_length(gap, s)
  bottom_of_length(gap, t)
}

proof fn bottom_of_length(gap: Gap, count: Rational) {
  claim gap.squared_length(count).bottom == gap.scale * gap.scale * count.bottom * count.bottom
}

proof fn tops_rise(gap: Gap, s: Rational, t: Rational) {
  spec slope = gap.slope(s)

  require slope == 0 or (slope > 0 and s.is_at_most(t)) or (slope < 0 and t.is_at_most(s))

  claim gap.squared_length(s).top * t.bottom * t.bottom
    <= gap.squared_length(t).top * s.bottom * s.bottom
  claim if slope != 0 and not s.equals(t) {
    gap.squared_length(s).top * t.bottom * t.bottom
      < gap.squared_length(t).top * s.bottom * s.bottom
  }

  parabola_rises(gap.x, gap.y, gap.dx, gap.dy, s, t)
}

proof fn parabola_rises(x: Int, y: Int, dx: Int, dy: Int, s: Rational, t: Rational) {
  spec (sx, sy) = (x * s.bottom + dx * s.top, y * s.bottom + dy * s.top)
  spec (tx, ty) = (x * t.bottom + dx * t.top, y * t.bottom + dy * t.top)
  spec slope = (dx * dx + dy * dy) * s.top + (x * dx + y * dy) * s.bottom
  spec step = t.top * s.bottom - s.top * t.bottom

  require slope == 0 or (slope > 0 and step >= 0) or (slope < 0 and step <= 0)

  claim (sx * sx + sy * sy) * t.bottom * t.bottom <= (tx * tx + ty * ty) * s.bottom * s.bottom
  claim if slope != 0 and step != 0 {
    (sx * sx + sy * sy) * t.bottom * t.bottom < (tx * tx + ty * ty) * s.bottom * s.bottom
  }

  rise_is_nonnegative(dx, dy, step, slope, t.bottom)
}

proof fn rise_is_nonnegative(dx: Int, dy: Int, step: Int, slope: Int, bottom: Int) {
  require bottom > 0
  require slope == 0 or (slope > 0 and step >= 0) or (slope < 0 and step <= 0)
  claim (dx * dx + dy * dy) * (step * step) + 2 * bottom * (step * slope) >= 0
  claim if slope != 0 and step != 0 {
    (dx * dx + dy * dy) * (step * step) + 2 * bottom * (step * slope) > 0
  }
}

// Where a dancer is doesn't depend on how the count is written.
proof fn same_place(motion: Motion, s: Rational, t: Rational) {
  require s.equals(t)
  claim motion.x_at(s).equals(motion.x_at(t)) and motion.y_at(s).equals(motion.y_at(t))
}

proof fn still_on_mark(motion: Motion, mark: Mark, count: Rational) {
  require motion.is_at(mark.place, mark.count.value()), count.equals(mark.count.value())
  claim motion.is_at(mark.place, count)

  same_place(motion, count, mark.count.value())
}

pub proof fn meet_on_mark(a: Motion, b: Motion, mark: Mark, count: Rational) {
  require a.is_at(mark.place, mark.count.value()), b.is_at(mark.place, mark.count.value())
  require count.equals(mark.count.value())
  claim a.meets(b, count)

  still_on_mark(a, mark, count)
  still_on_mark(b, mark, count)
}

// Two dancers who move steadily can't part and then come close again, nor stay at the limit.
pub proof fn close_in_between(
  a: Motion,
  b: Motion,
  near: Rational,
  count: Rational,
  far: Rational,
  limit: Rational,
) {
  require count.is_between(near, far) or count.is_between(far, near)
  require squared_distance(a, b, near).is_below(limit),
    squared_distance(a, b, far).is_at_most(limit)
  claim squared_distance(a, b, count).is_below(limit)

  gap = gap_between(a, b)
  slope = gap.slope(count)
  is_nearing = slope == 0 or (slope > 0) == count.is_below(near)
  farther = if is_nearing { near } else { far }
  length_rises(gap, count, farther)
  length_is_distance(a, b, count)
  length_is_distance(a, b, farther)
  order_is_transitive(gap.squared_length(farther), squared_distance(a, b, farther), limit)
  order_is_transitive(gap.squared_length(count), gap.squared_length(farther), limit)
  order_is_transitive(squared_distance(a, b, count), gap.squared_length(count), limit)
}

// For s == t, this has the sign of the squared length less the limit.
spec fn Gap.excess(self, s: Rational, t: Rational, limit: Rational) -> Int {
  opaque
  (@x_at(s).top * @x_at(t).top + @y_at(s).top * @y_at(t).top) * limit.bottom
    - limit.top * @scale * @scale * s.bottom * t.bottom
}

// A count between two others. The greater the weight, the nearer it is to the first.
spec fn mediant(s: Rational, t: Rational, weight: Int) -> Rational {
  if weight < 1 { return s }
  Rational { top: weight * s.top + t.top, bottom: weight * s.bottom + t.bottom }
}

spec fn Gap.weight(self, s: Rational, t: Rational, limit: Rational) -> Int {
  2 * @excess(s, t, limit).abs() + @excess(t, t, limit).abs() + 1
}

// A count on the way from one to another, so soon that the distance can't have crossed the limit.
pub spec fn count_beside(
  a: Motion,
  b: Motion,
  count: Rational,
  toward: Rational,
  limit: Rational,
) -> Rational {
  opaque
  mediant(count, toward, gap_between(a, b).weight(count, toward, limit))
}

proof fn mediant_is_between(s: Rational, t: Rational, weight: Int) {
  require weight >= 1
  claim if s.is_below(t) { mediant(s, t, weight).is_between(s, t) }
  claim if t.is_below(s) { mediant(s, t, weight).is_between(t, s) }
}

proof fn excess_of_mediant(gap: Gap, s: Rational, t: Rational, weight: Int, limit: Rational) {
  spec count = mediant(s, t, weight)

  require weight >= 1

  claim gap.excess(count, count, limit)
    == weight * weight * gap.excess(s, s, limit)
      + 2 * weight * gap.excess(s, t, limit)
      + gap.excess(t, t, limit)
}

proof fn first_term_outweighs(first: Int, second: Int, third: Int, weight: Int) {
  spec total = weight * weight * first + 2 * weight * second + third

  require weight == 2 * second.abs() + third.abs() + 1

  claim (if first < 0 { total < 0 }) and (if first > 0 { total > 0 })
}

proof fn sign_of_excess(a: Motion, b: Motion, count: Rational, limit: Rational) {
  spec gap = gap_between(a, b)
  claim squared_distance(a, b, count).is_below(limit) == (gap.excess(count, count, limit) < 0)
  claim limit.is_below(squared_distance(a, b, count)) == (gap.excess(count, count, limit) > 0)

  length = gap.squared_length(count)
  excess_of_length(gap, count, limit)
  length_is_distance(a, b, count)
  rational.equals_compare_alike(length, squared_distance(a, b, count), limit)
}

proof fn excess_of_length(gap: Gap, count: Rational, limit: Rational) {
  spec length = gap.squared_length(count)
  claim gap.excess(count, count, limit) == length.top * limit.bottom - limit.top * length.bottom
}

// The distance changes gradually, so it takes some time to reach a limit from either side.
pub proof fn beside_is_alike(
  a: Motion,
  b: Motion,
  count: Rational,
  toward: Rational,
  limit: Rational,
) {
  spec beside = count_beside(a, b, count, toward, limit)
  claim if count.is_below(toward) { beside.is_between(count, toward) }
  claim if toward.is_below(count) { beside.is_between(toward, count) }
  claim if squared_distance(a, b, count).is_below(limit) {
    squared_distance(a, b, beside).is_below(limit)
  }

  claim if limit.is_below(squared_distance(a, b, count)) {
    limit.is_below(squared_distance(a, b, beside))
  }

  gap = gap_between(a, b)
  weight = gap.weight(count, toward, limit)
  mediant_is_between(count, toward, weight)  // So the count beside is on the way to `toward`.
  excess_of_mediant(gap, count, toward, weight, limit)
  first_term_outweighs(
    gap.excess(count, count, limit),
    gap.excess(count, toward, limit),
    gap.excess(toward, toward, limit),
    weight,
  )
  sign_of_excess(a, b, count, limit)
  sign_of_excess(a, b, beside, limit)
}

pub proof fn same_count(a: Motion, b: Motion, s: Rational, t: Rational) {
  require s.equals(t)
  claim squared_distance(a, b, s).equals(squared_distance(a, b, t))

  gap = gap_between(a, b)
  length_rises(gap, s, t)
  length_rises(gap, t, s)
  length_is_distance(a, b, s)
  equal_is_transitive(gap.squared_length(s), gap.squared_length(t), squared_distance(a, b, t))
  equal_is_transitive(squared_distance(a, b, s), gap.squared_length(s), squared_distance(a, b, t))
}

pub proof fn same_distance(a: Motion, b: Motion, same_a: Motion, same_b: Motion, count: Rational) {
  require a.meets(same_a, count), b.meets(same_b, count)
  claim squared_distance(a, b, count).equals(squared_distance(same_a, same_b, count))

  (x, y) = (a.x_at(count).minus(b.x_at(count)), a.y_at(count).minus(b.y_at(count)))
  same_x = same_a.x_at(count).minus(same_b.x_at(count))
  same_y = same_a.y_at(count).minus(same_b.y_at(count))
  same_difference(a.x_at(count), b.x_at(count), same_a.x_at(count), same_b.x_at(count))
  same_square(x, same_x)
  same_sum(x.squared(), y.squared(), same_x.squared(), same_y.squared())
}

proof fn same_difference(a: Rational, b: Rational, same_a: Rational, same_b: Rational) {
  require a.equals(same_a), b.equals(same_b)
  claim a.minus(b).equals(same_a.minus(same_b))
}

proof fn same_sum(a: Rational, b: Rational, same_a: Rational, same_b: Rational) {
  require a.equals(same_a), b.equals(same_b)
  claim a.plus(b).equals(same_a.plus(same_b))
}

proof fn same_square(a: Rational, same: Rational) {
  require a.equals(same)
  claim a.squared().equals(same.squared())
}
