// Why the closest of a pair's violations is their closest approach in the whole piece.
part of conflict

proof fn closest_is_worst(
  closest: Violation,
  found: [Violation],
  a: Route,
  b: Route,
  spacing: Rational,
) {
  require any leg in a.legs {
    any other in b.legs { closest.happens(leg, other, spacing) }
  }

  require every violation in found { closest.is_as_close_as(violation) }
  require every leg in a.legs {
    every other in b.legs { is_accounted_for(found, leg, other, spacing) }
  }

  claim is_worst(closest, a, b, spacing)

  prove every leg in a.legs {
    every other in b.legs {
      if closest.happens(leg, other, spacing) {
        closest.squared_distance.value().is_below(spacing.squared())
      }
    }
  } by {
    is_inside_spacing(closest, leg, other, spacing)
  }

  prove every leg in a.legs {
    every other in b.legs { closest.is_closest(leg, other) }
  } by {
    closest_on_legs(closest, found, leg, other, spacing)
  }
}

proof fn is_inside_spacing(violation: Violation, a: Leg, b: Leg, spacing: Rational) {
  require violation.happens(a, b, spacing)
  claim violation.squared_distance.value().is_below(spacing.squared())
}

proof fn closest_on_legs(
  closest: Violation,
  found: [Violation],
  a: Leg,
  b: Leg,
  spacing: Rational,
) {
  spec least = closest.squared_distance.value()

  require least.is_below(spacing.squared()), is_accounted_for(found, a, b, spacing)
  require every violation in found { closest.is_as_close_as(violation) }

  claim closest.is_closest(a, b)

  if not keep_apart(a, b, spacing) {
    prove every violation in found {
      if violation.is_found_on(a, b, spacing) { closest.is_closest(a, b) }
    } by {
      closer_is_closest(closest, violation, a, b)
    }
  }
}

proof fn closer_is_closest(closer: Violation, other: Violation, a: Leg, b: Leg) {
  require closer.is_as_close_as(other), other.is_closest(a, b)

  claim closer.is_closest(a, b)
}
