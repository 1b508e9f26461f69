// Movement in a straight line at a steady speed.
part proofs/motion

import big { Integer }
import ./fraction { Fraction }
import ./rational { Rational, equal_is_transitive, order_is_transitive }

pub data Point { x: Fraction, y: Fraction }

// A position on the floor, and the count on which a dancer reaches it.
pub data Mark { count: Fraction, place: Point }

// The numerators of a point's x and y, over a denominator that's kept beside them.
pub data Vector { x: Integer, y: Integer }

// On count t, the dancer is at (origin + velocity * t) / denominator. With one denominator for all
// four fractions, the numbers stay short without ever being reduced.
pub data Motion { origin: Vector, velocity: Vector, denominator: Integer }
  where denominator.sign() > 0

// These are linear in the count, so a motion is fixed by where it is on any two counts.
pub spec fn Motion.x_at(self, count: Rational) -> Rational {
  Rational {
    top: @origin.x.value() * count.bottom + @velocity.x.value() * count.top,
    bottom: @denominator.value() * count.bottom,
  }
}

pub spec fn Motion.y_at(self, count: Rational) -> Rational {
  Rational {
    top: @origin.y.value() * count.bottom + @velocity.y.value() * count.top,
    bottom: @denominator.value() * count.bottom,
  }
}

pub spec fn Motion.is_at(self, place: Point, count: Rational) -> Bool {
  @x_at(count).equals(place.x.value()) and @y_at(count).equals(place.y.value())
}

// The two motions are in the same place on this count.
pub spec fn Motion.meets(self, other: Motion, count: Rational) -> Bool {
  opaque
  @x_at(count).equals(other.x_at(count)) and @y_at(count).equals(other.y_at(count))
}

pub fn Motion.standing(place: Point) -> Motion {
  claim every count: Rational { result.is_at(place, count) }

  zero = Integer.from_int(0)
  Motion {
    origin: place.numerators(),
    velocity: Vector { x: zero, y: zero },
    denominator: place.denominator(),
  }
}

pub fn Motion.between(start: Mark, end: Mark) -> Motion {
  require start.count.is_below(end.count)
  claim result.is_at(start.place, start.count.value())
  claim result.is_at(end.place, end.count.value())

  // Put the two places over one denominator, and the two counts over another.
  from = start.place.numerators().times(end.place.denominator())
  to = end.place.numerators().times(start.place.denominator())
  place_denominator = start.place.denominator().mul(end.place.denominator())
  departure = start.count.numerator.mul(end.count.denominator)
  arrival = end.count.numerator.mul(start.count.denominator)
  count_denominator = start.count.denominator.mul(end.count.denominator)

  // This is (from * (arrival - t) + to * (t - departure)) / (arrival - departure).
  motion = Motion {
    origin: from.times(arrival).minus(to.times(departure)),
    velocity: to.minus(from).times(count_denominator),
    denominator: place_denominator.mul(arrival.sub(departure)),
  }

  proof {
    (t0, t1, bottom) = (start.count.value(), end.count.value(), place_denominator.value())
    meets_both_ends(motion.x_at(t0), motion.x_at(t1), from.x.value(), to.x.value(), bottom, t0, t1)
    meets_both_ends(motion.y_at(t0), motion.y_at(t1), from.y.value(), to.y.value(), bottom, t0, t1)
    equal_is_transitive(
      motion.x_at(t0),
      Rational { top: from.x.value(), bottom },
      start.place.x.value(),
    )
    equal_is_transitive(
      motion.y_at(t0),
      Rational { top: from.y.value(), bottom },
      start.place.y.value(),
    )
    equal_is_transitive(
      motion.x_at(t1),
      Rational { top: to.x.value(), bottom },
      end.place.x.value(),
    )
    equal_is_transitive(
      motion.y_at(t1),
      Rational { top: to.y.value(), bottom },
      end.place.y.value(),
    )
  }

  motion
}

pub fn Motion.place_at(self, count: Fraction) -> Point {
  claim result.x.value() == @x_at(count.value()) and result.y.value() == @y_at(count.value())

  Vector { x, y } = @origin.times(count.denominator).plus(@velocity.times(count.numerator))
  denominator = @denominator.mul(count.denominator)
  Point { x: Fraction { numerator: x, denominator }, y: Fraction { numerator: y, denominator } }
}

// The squared distance between two dancers on a count, by Pythagoras.
pub spec fn squared_distance(a: Motion, b: Motion, count: Rational) -> Rational {
  opaque
  a.x_at(count).minus(b.x_at(count)).squared().plus(a.y_at(count).minus(b.y_at(count)).squared())
}

pub data Approach { count: Fraction, squared_distance: Fraction }

// Finds when two dancers are closest, from one count until another, including both. If they keep
// the same distance throughout, that's the first count.
pub fn closest_approach(a: Motion, b: Motion, from: Fraction, until: Fraction) -> Approach {
  proved require from.value().is_at_most(until.value())
  claim result.count.value().is_within(from.value(), until.value())
  claim result.squared_distance.value().equals(squared_distance(a, b, result.count.value()))
  claim every count: Rational {
    if count.is_within(from.value(), until.value()) {
      result.squared_distance.value().is_at_most(squared_distance(a, b, count))
    }
  }

  gap = a.seen_from(b)
  count = gap.nearest_count(from, until)
  spec best = count.value()
  approach = Approach { count, squared_distance: gap.squared_length_at(count) }
  proof length_is_distance(a, b, best)
  prove every other: Rational {
    if other.is_within(from.value(), until.value()) {
      approach.squared_distance.value().is_at_most(squared_distance(a, b, other))
    }
  } by {
    length_is_distance(a, b, other)  // So the shortest gap is the least distance.
    order_is_transitive(
      gap.squared_length(best),
      gap.squared_length(other),
      squared_distance(a, b, other),
    )
  }

  approach
}

pub fn squared_distance_on(a: Motion, b: Motion, count: Fraction) -> Fraction {
  claim result.value().equals(squared_distance(a, b, count.value()))

  proof length_is_distance(a, b, count.value())
  a.seen_from(b).squared_length_at(count)
}

// Returns how this dancer moves as `other` sees it, which is a steady motion too.
fn Motion.seen_from(self, other: Motion) -> Motion {
  claim result.as_gap() == gap_between(self, other)

  Motion {
    origin: @origin.times(other.denominator).minus(other.origin.times(@denominator)),
    velocity: @velocity.times(other.denominator).minus(other.velocity.times(@denominator)),
    denominator: @denominator.mul(other.denominator),
  }
}

// Returns the count on which this motion is nearest to (0, 0).
fn Motion.nearest_count(self, from: Fraction, until: Fraction) -> Fraction {
  proved require from.value().is_at_most(until.value())
  claim result.value().is_within(from.value(), until.value())
  claim every count: Rational {
    if count.is_within(from.value(), until.value()) {
      @squared_length(result.value()).is_at_most(@squared_length(count))
    }
  }

  // The squared length is a parabola in the count, so it's least at the vertex, or else at the end
  // that's nearer to the vertex.
  squared_speed = @velocity.dot(@velocity)
  nearest = if squared_speed.is_zero() {
    from
  } else {
    vertex = Fraction { numerator: @origin.dot(@velocity).neg(), denominator: squared_speed }
    if vertex.is_below(from) { from } else if until.is_below(vertex) { until } else { vertex }
  }

  // The slope is level there, or the parabola only rises from there into the range.
  proof still_is_level(@as_gap(), from.value())
  prove @as_gap().is_lowest(nearest.value(), from.value(), until.value())  // The lemma needs this.
  prove every count: Rational {
    if count.is_within(from.value(), until.value()) {
      @squared_length(nearest.value()).is_at_most(@squared_length(count))
    }
  } by {
    length_rises(@as_gap(), nearest.value(), count)
  }

  nearest
}

fn Motion.squared_length_at(self, count: Fraction) -> Fraction {
  claim result.value() == @squared_length(count.value())

  Point { x, y } = @place_at(count)
  Fraction {
    numerator: x.numerator.mul(x.numerator).add(y.numerator.mul(y.numerator)),
    denominator: x.denominator.mul(y.denominator),
  }
}

fn Point.numerators(self) -> Vector {
  Vector { x: @x.numerator.mul(@y.denominator), y: @y.numerator.mul(@x.denominator) }
}

fn Point.denominator(self) -> Integer { @x.denominator.mul(@y.denominator) }

fn Vector.plus(self, other: Vector) -> Vector {
  claim result.x.value() == @x.value() + other.x.value()
  claim result.y.value() == @y.value() + other.y.value()

  Vector { x: @x.add(other.x), y: @y.add(other.y) }
}

fn Vector.minus(self, other: Vector) -> Vector {
  claim result.x.value() == @x.value() - other.x.value()
  claim result.y.value() == @y.value() - other.y.value()

  Vector { x: @x.sub(other.x), y: @y.sub(other.y) }
}

fn Vector.times(self, factor: Integer) -> Vector {
  claim result.x.value() == @x.value() * factor.value()
  claim result.y.value() == @y.value() * factor.value()

  Vector { x: @x.mul(factor), y: @y.mul(factor) }
}

fn Vector.dot(self, other: Vector) -> Integer {
  claim result.value() == @x.value() * other.x.value() + @y.value() * other.y.value()

  @x.mul(other.x).add(@y.mul(other.y))
}
