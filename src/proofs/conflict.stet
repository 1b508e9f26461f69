// Why the closest of a pair's lines is as close as they come while they're too close.
part of conflict

proof fn closest_stands_for_all(closest: Violation, others: [Violation], pair: Pair) {
  require pair.has_every_encounter_in([closest] + others)
  require every line in others { closest.is_as_close_as(line) }
  claim every count: Rational {
    if pair.is_too_close(count) { pair.is_no_closer(count, closest) }
  }

  prove every count: Rational {
    every line in others {
      if pair.is_no_closer(count, line) { pair.is_no_closer(count, closest) }
    }
  } by {
    encounter.closer_is_no_closer(pair, closest, line, count)
  }
}

proof fn closest_set_apart(lines: [Violation], position: Int, pair: Pair) {
  require 0 <= position < lines.size
  require pair.has_every_encounter_in(lines), pair.has_no_encounter_twice_in(lines)

  spec (closest, others) = (lines[position], lines.without(position))
  claim pair.has_every_encounter_in([closest] + others) and pair.has_no_encounter_twice_in(others)
  claim every other in others {
    pair.parts_between(other, closest) or pair.parts_between(closest, other)
  }
}
