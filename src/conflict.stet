// Finds the pairs in a piece that come too close.
part proofs/conflict, proofs/passage

import ./encounter { Pair, closest_of_each_encounter }
import ./motion
import ./need { Terms }
import ./passage { Passage }
import ./piece { Dancer, Piece }
import ./rational { Rational, order_is_transitive }
import ./route { Leg, Route }
import ./violation { Violation, find_violations, is_too_close }

// `first` and `second` are positions in the piece's list of dancers.
pub data Conflict {
  first: Size,
  second: Size,
  closest: Violation,
  others: List<Violation>,  // The closest moment of each other time that the pair is too close.
}

spec fn pair_in(piece: Piece, first: Dancer, second: Dancer) -> Pair {
  opaque
  Pair { a: first.route, b: second.route, terms: piece.terms_of(first, second) }
}

// The two dancers keep what they need on every count, whole or not, that both are on the floor.
spec fn always_apart(pair: Pair) -> Bool {
  opaque
  every count: Rational { not pair.is_too_close(count) }
}

// The dancers are too close at this moment, in these places, at this distance and with this need.
spec fn really_happens(violation: Violation, pair: Pair) -> Bool {
  any leg in pair.a.legs {
    any other in pair.b.legs { violation.happens(leg, other, pair.terms) }
  }
}

// The violation really happens, and whenever the two dancers are too close, they're no closer.
spec fn is_worst(violation: Violation, pair: Pair) -> Bool {
  opaque
  really_happens(violation, pair) and every count: Rational {
    if pair.is_too_close(count) { pair.is_no_closer(count, violation) }
  }
}

// Each line really happens, and each encounter has just one line.
spec fn Conflict.is_true_of(self, pair: Pair) -> Bool {
  opaque
  is_worst(@closest, pair)
    and (every other in @others { really_happens(other, pair) })
    and pair.has_every_encounter_in([@closest] + @others)
    and pair.has_no_encounter_twice_in(@others)
    and every other in @others {
      pair.parts_between(other, @closest) or pair.parts_between(@closest, other)
    }
}

// Each line is for a count in the passage, and so is the time just before or after it that it
// speaks of. It really happens, and each encounter in the passage has just one line, for its
// closest approach there.
spec fn Conflict.is_true_during(self, passage: Passage, pair: Pair) -> Bool {
  opaque
  lines = [@closest] + @others
  (every line in lines {
    passage.covers(line.count.value())
      and passage.covers(line.witness)
      and really_happens(line, pair)
  })
    and (every count: Rational {
      if passage.covers(count) and pair.is_too_close(count) {
        pair.is_no_closer(count, @closest) and any line in lines {
          pair.is_one_encounter(line.witness, count) and pair.is_no_closer(count, line)
        }
      }
    })
    and pair.has_no_encounter_twice_in(@others)
    and every other in @others {
      pair.parts_between(other, @closest) or pair.parts_between(@closest, other)
    }
}

spec fn apart_during(passage: Passage, pair: Pair) -> Bool {
  opaque
  every count: Rational {
    if passage.covers(count) { not pair.is_too_close(count) }
  }
}

// No pair that's too close in this passage of the whole piece is missed, and all that's listed is
// true of the passage.
pub spec fn tell_of_passage(conflicts: [Conflict], whole: Piece, passage: Passage) -> Bool {
  opaque
  dancers = whole.dancers
  (every first in 0..dancers.size {
    every second in first + 1..dancers.size {
      apart_during(passage, pair_in(whole, dancers[first], dancers[second]))
        or any conflict in conflicts { conflict.first == first and conflict.second == second }
    }
  })
    and every conflict in conflicts {
      conflict.first < conflict.second < dancers.size
        and conflict.is_true_during(
          passage,
          pair_in(whole, dancers[conflict.first], dancers[conflict.second]),
        )
    }
}

// Returns the pairs in the order of their closest approach, with ties in the dancers' order.
pub fn find_conflicts(piece: Piece) -> List<Conflict> {
  spec dancers = piece.dancers

  // No pair is missed.
  claim every first in 0..dancers.size {
    every second in first + 1..dancers.size {
      always_apart(pair_in(piece, dancers[first], dancers[second]))
        or any conflict in result { conflict.first == first and conflict.second == second }
    }
  }

  // Each pair that's listed does come too close, and is when and where each of its lines says.
  claim every conflict in result {
    conflict.first < conflict.second < dancers.size
      and conflict.is_true_of(pair_in(piece, dancers[conflict.first], dancers[conflict.second]))
  }

  // No pair is listed twice, so the size of the list is the number of pairs.
  claim result.all_distinct(conflict => (conflict.first, conflict.second))

  var conflicts = List<Conflict>()
  for first in 0..piece.dancers.size {
    invariant conflicts.all_distinct(conflict => (conflict.first, conflict.second))

    for second in first + 1..piece.dancers.size {
      invariant every conflict in conflicts {
        conflict.first < first or (conflict.first == first and conflict.second < second)
      }

      if check_pair(piece, first, second) is some(conflict) { conflicts.push(conflict) }
    }
  }

  conflicts.sort_with((a, b) => a.closest.count.is_below(b.closest.count))
  conflicts
}

fn check_pair(piece: Piece, first: Size, second: Size) -> Conflict? {
  require first < second < piece.dancers.size
  spec pair = pair_in(piece, piece.dancers[first], piece.dancers[second])
  claim match result {
    some(conflict) =>
      conflict.first == first and conflict.second == second and conflict.is_true_of(pair)
    none => always_apart(pair)
  }

  (a, b) = (piece.dancers[first], piece.dancers[second])
  violations = find_violations(a.route, b.route, piece.needs_of(a, b))
  if violations.is_empty() { return none }
  var lines = closest_of_each_encounter(violations, proof_only(pair))
  prove every line in lines { really_happens(line, pair) }
  position = find_closest(lines)
  proof closest_set_apart(lines, position, pair)  // The others are still in order without it.
  closest = lines.remove(position)
  proof closest_is_worst(closest, lines, pair)
  Conflict { first, second, closest, others: lines }
}

// Returns the position of the closest violation, or of the first if several tie.
fn find_closest(violations: [Violation]) -> Size {
  require violations.size > 0
  claim result < violations.size
  claim every other in violations { violations[result].is_as_close_as(other) }

  var closest: Size = 0
  for i in 1..violations.size {
    if violations[i].squared_distance.is_below(violations[closest].squared_distance) { closest = i }
  }

  closest
}
