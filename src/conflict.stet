// Finds the pairs in a piece that come too close.
part proofs/conflict

import ./encounter { Pair, closest_of_each_encounter }
import ./piece { Piece }
import ./rational { Rational }
import ./route { Leg, Route }
import ./violation { Violation, find_violations, is_accounted_for, keep_apart }

// `first` and `second` are positions in the piece's list of dancers.
pub data Conflict {
  first: Size,
  second: Size,
  closest: Violation,
  others: List<Violation>,  // The closest moment of each other time that the pair is too close.
}

// The two dancers keep the spacing on every count, whole or not, that both are on the floor.
spec fn always_apart(a: Route, b: Route, spacing: Rational) -> Bool {
  opaque
  every leg in a.legs {
    every other in b.legs { keep_apart(leg, other, spacing) }
  }
}

// The dancers are too close on this count, in these places and at this distance.
spec fn really_happens(violation: Violation, a: Route, b: Route, spacing: Rational) -> Bool {
  any leg in a.legs {
    any other in b.legs { violation.happens(leg, other, spacing) }
  }
}

// The violation really happens, and at no moment are the two dancers closer.
spec fn is_worst(violation: Violation, a: Route, b: Route, spacing: Rational) -> Bool {
  opaque
  really_happens(violation, a, b, spacing) and every leg in a.legs {
    every other in b.legs { violation.is_closest(leg, other) }
  }
}

// Each line really happens, and each encounter has just one line.
spec fn Conflict.is_true_of(self, a: Route, b: Route, spacing: Rational) -> Bool {
  opaque
  pair = Pair { a, b, spacing }
  is_worst(@closest, a, b, spacing)
    and (every other in @others { really_happens(other, a, b, spacing) })
    and pair.has_every_encounter_in([@closest] + @others)
    and pair.has_no_encounter_twice_in(@others)
    and every other in @others {
      pair.parts_between(other, @closest) or pair.parts_between(@closest, other)
    }
}

// Returns the pairs in the order of their closest approach, with ties in the dancers' order.
pub fn find_conflicts(piece: Piece) -> List<Conflict> {
  spec dancers = piece.dancers
  spec spacing = piece.spacing.value()

  // No pair is missed.
  claim every first in 0..dancers.size {
    every second in first + 1..dancers.size {
      always_apart(dancers[first].route, dancers[second].route, spacing)
        or any conflict in result { conflict.first == first and conflict.second == second }
    }
  }

  // Each pair that's listed does come too close, and is when and where each of its lines says.
  claim every conflict in result {
    conflict.first < conflict.second < dancers.size
      and conflict.is_true_of(
        dancers[conflict.first].route,
        dancers[conflict.second].route,
        spacing,
      )
  }

  // No pair is listed twice, so the size of the list is the number of pairs.
  claim result.all_distinct(conflict => (conflict.first, conflict.second))

  var conflicts = List<Conflict>()
  for first in 0..piece.dancers.size {
    invariant conflicts.all_distinct(conflict => (conflict.first, conflict.second))

    for second in first + 1..piece.dancers.size {
      invariant every conflict in conflicts {
        conflict.first < first or (conflict.first == first and conflict.second < second)
      }

      if check_pair(piece, first, second) is some(conflict) { conflicts.push(conflict) }
    }
  }

  conflicts.sort_with((a, b) => a.closest.count.is_below(b.closest.count))
  conflicts
}

fn check_pair(piece: Piece, first: Size, second: Size) -> Conflict? {
  require first < second < piece.dancers.size
  spec a = piece.dancers[first].route
  spec b = piece.dancers[second].route
  spec pair = Pair { a, b, spacing: piece.spacing.value() }
  claim match result {
    some(conflict) => conflict.first == first
      and conflict.second == second
      and conflict.is_true_of(a, b, piece.spacing.value())
    none => always_apart(a, b, piece.spacing.value())
  }

  violations =
    find_violations(piece.dancers[first].route, piece.dancers[second].route, piece.spacing)
  if violations.is_empty() { return none }
  var lines = closest_of_each_encounter(violations, proof_only(pair))
  closest = lines.remove(find_closest(lines))
  proof closest_is_worst(closest, violations, a, b, piece.spacing.value())
  Conflict { first, second, closest, others: lines }
}

// Returns the position of the closest violation, or of the first if several tie.
fn find_closest(violations: [Violation]) -> Size {
  require violations.size > 0
  claim result < violations.size
  claim every other in violations { violations[result].is_as_close_as(other) }

  var closest: Size = 0
  for i in 1..violations.size {
    if violations[i].squared_distance.is_below(violations[closest].squared_distance) { closest = i }
  }

  closest
}
