// Finds where two dancers come too close.
part proofs/violation

import ./fraction { Fraction }
import ./motion { Point, closest_approach, squared_distance }
import ./rational { Rational, order_is_transitive }
import ./route { Leg, Route }

// A moment at which two dancers are too close, and where each of them is.
pub data Violation {
  count: Fraction,
  squared_distance: Fraction,
  first_place: Point,
  second_place: Point,
  window: Window,
}

// The time that two legs share. Within it, a pair can't part and then come too close again.
pub data Window { from: Fraction, until: Fraction, starts_too_close: Bool }

// Returns true if the pair stays too close all the way from `previous` to this violation.
pub fn Violation.continues(self, previous: Violation) -> Bool {
  @window.starts_too_close and @window.from.equals(previous.window.until)
}

// The rule. Precisely the spacing isn't too close.
pub spec fn is_too_close(a: Leg, b: Leg, count: Rational, spacing: Rational) -> Bool {
  a.covers(count)
    and b.covers(count)
    and squared_distance(a.motion, b.motion, count).is_below(spacing.squared())
}

// The dancers on these legs are too close on this count, in these places and at this distance.
pub spec fn Violation.happens(self, a: Leg, b: Leg, spacing: Rational) -> Bool {
  opaque
  is_too_close(a, b, @count.value(), spacing)
    and a.motion.is_at(@first_place, @count.value())
    and b.motion.is_at(@second_place, @count.value())
    and @squared_distance.value().equals(squared_distance(a.motion, b.motion, @count.value()))
}

// The dancers are never closer than this while they're on these legs.
pub spec fn Violation.is_closest(self, a: Leg, b: Leg) -> Bool {
  opaque
  every count: Rational {
    if a.covers(count) and b.covers(count) {
      @squared_distance.value().is_at_most(squared_distance(a.motion, b.motion, count))
    }
  }
}

pub spec fn Violation.is_as_close_as(self, other: Violation) -> Bool {
  @squared_distance.value().is_at_most(other.squared_distance.value())
}

pub spec fn keep_apart(a: Leg, b: Leg, spacing: Rational) -> Bool {
  opaque
  every count: Rational { not is_too_close(a, b, count, spacing) }
}

// This is the closest moment of the time that these legs share, and has that time as its window.
pub spec fn Violation.is_found_on(self, a: Leg, b: Leg, spacing: Rational) -> Bool {
  opaque
  (from, until) = (@window.from.value(), @window.until.value())
  @happens(a, b, spacing)
    and @is_closest(a, b)
    and @window.starts_too_close == is_too_close(a, b, from, spacing)
    and every count: Rational {
      (a.covers(count) and b.covers(count)) == count.is_within(from, until)
    }
}

pub spec fn is_accounted_for(found: [Violation], a: Leg, b: Leg, spacing: Rational) -> Bool {
  keep_apart(a, b, spacing) or any violation in found { violation.is_found_on(a, b, spacing) }
}

pub spec fn Violation.is_over_by(self, later: Violation) -> Bool {
  opaque
  @window.until.value().is_at_most(later.window.from.value())
}

pub spec fn are_in_time_order(found: [Violation]) -> Bool {
  every j in 0..found.size {
    every i in 0..j { found[i].is_over_by(found[j]) }
  }
}

// Returns the closest approach on each pair of legs that comes too close.
pub fn find_violations(a: Route, b: Route, spacing: Fraction) -> List<Violation> {
  claim every leg in a.legs {
    every other in b.legs { is_accounted_for(result, leg, other, spacing.value()) }
  }

  claim every violation in result {
    any leg in a.legs {
      any other in b.legs { violation.is_found_on(leg, other, spacing.value()) }
    }
  }

  claim are_in_time_order(result)

  var found = List<Violation>(), passed = 0  // This many of b's legs are over.
  for i, leg in a.legs {
    // Each of a's earlier legs has been checked against all of b's.
    invariant every k in 0..i {
      every other in b.legs { is_accounted_for(found, a.legs[k], other, spacing.value()) }
    }

    invariant if i < a.legs.size {
      every j in 0..passed { ends_before(b.legs[j], a.legs[i]) }
    }

    // What's been found is on earlier legs, so anything new comes after it.
    invariant every violation in found {
      any k in 0..i { violation.is_on(a.legs[k]) }
    }

    while passed < b.legs.size and b.legs[passed].until.is_below(leg.from) { passed += 1 }

    on_leg = violations_on_leg(leg, b, passed, spacing)
    proof appended_in_order(found, on_leg, a, i)
    proof if i + 1 < a.legs.size { starts_later(a, i, i + 1) }
    found.append(on_leg)
  }

  found
}

// Checks one leg against a route, of which the first `passed` legs end before it.
fn violations_on_leg(leg: Leg, route: Route, passed: Int, spacing: Fraction) -> List<Violation> {
  proved require 0 <= passed <= route.legs.size
  proved require every j in 0..passed { ends_before(route.legs[j], leg) }
  claim every other in route.legs { is_accounted_for(result, leg, other, spacing.value()) }
  claim every violation in result {
    any other in route.legs { violation.is_found_on(leg, other, spacing.value()) }
  }

  claim are_in_time_order(result) and every violation in result { violation.is_on(leg) }

  var found = List<Violation>(), next = passed
  while next < route.legs.size and not leg.until.is_below(route.legs[next].from) {
    // Each leg that has been looked at is accounted for.
    invariant every j in passed..next {
      is_accounted_for(found, leg, route.legs[j], spacing.value())
    }

    // What's been found is on earlier legs, so anything new comes after it.
    invariant every violation in found {
      any j in 0..next { violation.is_on(route.legs[j]) }
    }

    if check_legs(leg, route.legs[next], spacing) is some(violation) {
      proof appended_in_order(found, [violation], route, next)
      found.push(violation)
    }

    next += 1
  }

  // The legs that were skipped end before this one starts.
  prove every j in 0..passed { keep_apart(leg, route.legs[j], spacing.value()) } by {
    never_together(leg, route.legs[j], spacing.value())
  }

  // Those that are left start after it ends.
  prove every j in next..route.legs.size { keep_apart(leg, route.legs[j], spacing.value()) } by {
    starts_later(route, next, j)
    never_together(leg, route.legs[j], spacing.value())
  }

  found
}

// Returns the closest approach in the time that two legs share, if it's too close.
fn check_legs(a: Leg, b: Leg, spacing: Fraction) -> Violation? {
  claim match result {
    some(violation) =>
      violation.is_found_on(a, b, spacing.value()) and violation.is_on(a) and violation.is_on(b)
    none => keep_apart(a, b, spacing.value())
  }

  from = if a.from.is_below(b.from) { b.from } else { a.from }
  until = if a.until.is_below(b.until) { a.until } else { b.until }
  prove every count: Rational {
    (a.covers(count) and b.covers(count)) == count.is_within(from.value(), until.value())
  } by {
    shared_time(a, b, from.value(), until.value(), count)
  }

  if until.is_below(from) {
    prove every count: Rational { not count.is_within(from.value(), until.value()) }

    return none
  }

  closest = closest_approach(a.motion, b.motion, from, until)
  if not closest.squared_distance.is_below(spacing.squared()) {
    prove every count: Rational { not is_too_close(a, b, count, spacing.value()) }

    return none
  }

  proof order_is_transitive(
    squared_distance(a.motion, b.motion, closest.count.value()),
    closest.squared_distance.value(),
    spacing.value().squared(),
  )
  starts_too_close = motion.are_closer_than(a.motion, b.motion, from, spacing)
  Violation {
    count: closest.count,
    squared_distance: closest.squared_distance,
    first_place: a.motion.place_at(closest.count),
    second_place: b.motion.place_at(closest.count),
    window: Window { from, until, starts_too_close },
  }
}
