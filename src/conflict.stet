// Finds the pairs in a piece that come too close.
part proofs/conflict

import ./piece { Piece }
import ./rational { Rational }
import ./route { Leg, Route }
import ./violation { Violation, find_violations, is_accounted_for, keep_apart }

// `first` and `second` are positions in the piece's list of dancers.
pub data Conflict {
  first: Size,
  second: Size,
  closest: Violation,
  others: List<Violation>,  // The closest moment of each other time that the pair is too close.
}

// The two dancers keep the spacing on every count, whole or not, that both are on the floor.
spec fn always_apart(a: Route, b: Route, spacing: Rational) -> Bool {
  opaque
  every leg in a.legs {
    every other in b.legs { keep_apart(leg, other, spacing) }
  }
}

// The violation really happens, and at no moment are the two dancers closer.
spec fn is_worst(violation: Violation, a: Route, b: Route, spacing: Rational) -> Bool {
  opaque
  (any leg in a.legs {
    any other in b.legs { violation.happens(leg, other, spacing) }
  })
    and every leg in a.legs {
      every other in b.legs { violation.is_closest(leg, other) }
    }
}

// Returns the pairs in the order of their closest approach, with ties in the dancers' order.
pub fn find_conflicts(piece: Piece) -> List<Conflict> {
  spec dancers = piece.dancers
  spec spacing = piece.spacing.value()

  // No pair is missed.
  claim every first in 0..dancers.size {
    every second in first + 1..dancers.size {
      always_apart(dancers[first].route, dancers[second].route, spacing)
        or any conflict in result { conflict.first == first and conflict.second == second }
    }
  }

  // Each pair that's listed does come too close, and is closest when and where it says.
  claim every conflict in result {
    conflict.first < conflict.second < dancers.size
      and is_worst(
        conflict.closest,
        dancers[conflict.first].route,
        dancers[conflict.second].route,
        spacing,
      )
  }

  // No pair is listed twice, so the size of the list is the number of pairs.
  claim result.all_distinct(conflict => (conflict.first, conflict.second))

  var conflicts = List<Conflict>()
  for first in 0..piece.dancers.size {
    invariant conflicts.all_distinct(conflict => (conflict.first, conflict.second))
    invariant every conflict in conflicts { conflict.first < first }

    for second in first + 1..piece.dancers.size {
      invariant conflicts.all_distinct(conflict => (conflict.first, conflict.second))
      invariant every conflict in conflicts {
        conflict.first < first or (conflict.first == first and conflict.second < second)
      }

      if check_pair(piece, first, second) is some(conflict) { conflicts.push(conflict) }
    }
  }

  conflicts.sort_with((a, b) => a.closest.count.is_below(b.closest.count))
  conflicts
}

fn check_pair(piece: Piece, first: Size, second: Size) -> Conflict? {
  require first < second < piece.dancers.size
  spec a = piece.dancers[first].route
  spec b = piece.dancers[second].route
  claim match result {
    some(conflict) => conflict.first == first
      and conflict.second == second
      and is_worst(conflict.closest, a, b, piece.spacing.value())
    none => always_apart(a, b, piece.spacing.value())
  }

  violations =
    find_violations(piece.dancers[first].route, piece.dancers[second].route, piece.spacing)
  if violations.is_empty() { return none }
  closest_at = find_closest(violations)
  closest = violations[closest_at]
  proof closest_is_worst(closest, violations, a, b, piece.spacing.value())
  Conflict { first, second, closest, others: other_encounters(violations, closest_at) }
}

// An encounter lasts for as long as a pair stays too close, which may be for many legs. This
// returns the closest violation of each, apart from the encounter that has the violation at
// `skipped`.
fn other_encounters(violations: [Violation], skipped: Size) -> List<Violation> {
  var others = List<Violation>(), start = 0
  for end in 1..=violations.size {
    if end < violations.size and violations[end].continues(violations[end - 1]) { continue }
    encounter = violations[start..end]
    if not (start <= skipped < end) { others.push(encounter[find_closest(encounter)]) }
    start = end
  }

  others
}

// Returns the position of the closest violation, or of the first if several tie.
fn find_closest(violations: [Violation]) -> Size {
  require violations.size > 0
  claim result < violations.size
  claim every other in violations { violations[result].is_as_close_as(other) }

  var closest: Size = 0
  for i in 1..violations.size {
    if violations[i].squared_distance.is_below(violations[closest].squared_distance) { closest = i }
  }

  closest
}
