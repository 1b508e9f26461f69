// Why the closest of a pair's lines is as close as they come while they're too close.
part of conflict

proof fn closest_is_worst(closest: Violation, others: [Violation], pair: Pair) {
  require really_happens(closest, pair), pair.has_every_encounter_in([closest] + others)
  require every line in others { closest.is_as_close_as(line) }
  claim is_worst(closest, pair)
}
