// An encounter lasts for as long as a pair stays too close, which may be for many legs.
import ./violation { Violation }

// Returns the closest violation of each encounter, or the first if several tie.
pub fn closest_of_each_encounter(violations: [Violation]) -> List<Violation> {
  claim every line in result { violations.has(line) }
  claim every violation in violations {
    any line in result { line.is_as_close_as(violation) }
  }

  var lines = List<Violation>()
  for i, violation in violations {
    invariant i == 0 or lines.size > 0
    invariant every k in 0..i {
      any line in lines { line.is_as_close_as(violations[k]) }
    }

    if i == 0 or not violation.continues(violations[i - 1]) {
      lines.push(violation)
    } else if violation.squared_distance.is_below(lines[lines.size - 1].squared_distance) {
      lines[lines.size - 1] = violation
    }
  }

  lines
}
