// An encounter lasts for as long as a pair stays too close, which may be for many legs.
part proofs/encounter

import ./motion { same_distance, squared_distance }
import ./need { Terms }
import ./rational { Rational, equals_compare_alike, order_is_transitive }
import ./route { Leg, Route }
import ./violation { Violation, are_in_time_order, is_accounted_for, is_too_close, stay_too_close }

// Two dancers, and the terms that they have to keep.
pub spec data Pair { a: Route, b: Route, terms: Terms }

pub spec fn Pair.is_too_close(self, count: Rational) -> Bool {
  opaque
  any leg in @a.legs {
    any other in @b.legs { is_too_close(leg, other, count, @terms) }
  }
}

// The pair is too close on both counts, and all the way from one to the other.
pub spec fn Pair.is_one_encounter(self, s: Rational, t: Rational) -> Bool {
  opaque
  every count: Rational {
    if count.is_within(s, t) or count.is_within(t, s) { @is_too_close(count) }
  }
}

// On this count, the pair is no closer than the violation is.
pub spec fn Pair.is_no_closer(self, count: Rational, violation: Violation) -> Bool {
  opaque
  every leg in @a.legs {
    every other in @b.legs {
      if leg.span.covers(count) and other.span.covers(count) {
        violation.squared_distance.value()
          .is_at_most(squared_distance(leg.motion, other.motion, count))
      }
    }
  }
}

// One of the lines is in this count's encounter, and is for a moment that's at least as close.
pub spec fn Pair.has_line_for(self, count: Rational, lines: [Violation]) -> Bool {
  any line in lines {
    @is_one_encounter(line.witness, count) and @is_no_closer(count, line)
  }
}

pub spec fn Pair.has_every_encounter_in(self, lines: [Violation]) -> Bool {
  opaque
  every count: Rational {
    if @is_too_close(count) { @has_line_for(count, lines) }
  }
}

// The pair has what it needs again, or one of them is off the floor, before the later line's
// moment.
pub spec fn Pair.parts_between(self, line: Violation, later: Violation) -> Bool {
  opaque
  line.count.value().is_at_most(later.count.value())
    and not @is_one_encounter(line.witness, later.witness)
}

// The lines are in order of time, and no two are for the same encounter.
pub spec fn Pair.has_no_encounter_twice_in(self, lines: [Violation]) -> Bool {
  every j in 0..lines.size {
    every i in 0..j { @parts_between(lines[i], lines[j]) }
  }
}

// What `find_violations` claims of its result.
pub spec fn Pair.has_violations(self, violations: [Violation]) -> Bool {
  are_in_time_order(violations)
    and (every violation in violations { @has_violation(violation) })
    and every leg in @a.legs {
      every other in @b.legs { is_accounted_for(violations, leg, other, @terms) }
    }
}

pub spec fn Pair.has_violation(self, violation: Violation) -> Bool {
  opaque
  any leg in @a.legs {
    any other in @b.legs { violation.is_found_on(leg, other, @terms) }
  }
}

// Returns the closest violation of each encounter, or the first if several tie.
pub fn closest_of_each_encounter(
  violations: [Violation],
  pair: ProofOnly<Pair>,
) -> List<Violation> {
  proved require pair.has_violations(violations)
  claim every line in result { violations.has(line) }
  claim every violation in violations {
    any line in result { line.is_as_close_as(violation) }
  }

  claim pair.has_every_encounter_in(result) and pair.has_no_encounter_twice_in(result)

  var lines = List<Violation>()
  for i, violation in violations {
    // Each violation so far has a line in its own encounter that's at least as close.
    invariant pair.stand_for(lines, violations[..i])

    // The last line is for the encounter that may still be going on.
    invariant if i > 0 {
      lines.size > 0 and pair.is_joined(lines[lines.size - 1], violations[i - 1])
    }

    // No line is later than the last violation, so the next one comes after them all.
    invariant if i > 0 { are_no_later(lines, violations[i - 1]) }

    proof stays_no_later(pair, lines, violations, i)
    proof joined_to_itself(pair, violation)
    if i == 0 or not violation.continues(violations[i - 1]) {
      proof if i > 0 { new_encounter_is_apart(pair, lines, violations, i) }
      lines.push(violation)
    } else {
      last = lines.size - 1
      proof continuing_is_joined(pair, violations[i - 1], violation)
      proof joined_is_transitive(pair, lines[last], violations[i - 1], violation)
      if violation.squared_distance.is_below(lines[last].squared_distance) {
        proof line_replaced(pair, lines, violations[..i], violation)
        proof replacement_is_apart(pair, lines, violation)
        lines[last] = violation
      } else {
        proof line_kept(pair, lines, violations[..i], violation)
      }
    }
  }

  proof no_encounter_is_left_out(pair, lines, violations)
  lines
}
