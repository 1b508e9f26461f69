// Why runs of violations whose windows join up are just the pair's encounters.
part of encounter

spec fn Pair.is_joined(self, one: Violation, other: Violation) -> Bool {
  @is_one_encounter(one.witness, other.witness)
}

spec fn Pair.stands_for(self, line: Violation, violation: Violation) -> Bool {
  opaque
  @is_joined(line, violation) and line.is_as_close_as(violation)
}

spec fn Pair.stand_for(self, lines: [Violation], violations: [Violation]) -> Bool {
  every violation in violations {
    any line in lines { @stands_for(line, violation) }
  }
}

proof fn legs_agree(route: Route, leg: Leg, other: Leg, count: Rational) {
  require route.legs.has(leg),
    route.legs.has(other),
    leg.span.covers(count),
    other.span.covers(count)
  claim leg.motion.meets(other.motion, count)

  (i, j) = (route.legs.find(leg) else 0, route.legs.find(other) else 0)

  // A route's claim says this of whichever leg is earlier.
  if i < j { prove leg.agrees_with(other) }
  if j < i { prove other.agrees_with(leg) }
}

// Where legs meet, any of them gives the same distance.
proof fn any_legs_will_do(pair: Pair, a: Leg, b: Leg, count: Rational) {
  spec distance = squared_distance(a.motion, b.motion, count)

  require pair.a.legs.has(a), pair.b.legs.has(b), a.span.covers(count), b.span.covers(count)

  claim pair.is_too_close(count) == is_too_close(a, b, count, pair.terms)
  claim every leg in pair.a.legs {
    every other in pair.b.legs {
      if leg.span.covers(count) and other.span.covers(count) {
        distance.equals(squared_distance(leg.motion, other.motion, count))
      }
    }
  }

  prove every leg in pair.a.legs {
    every other in pair.b.legs {
      if leg.span.covers(count) and other.span.covers(count) {
        distance.equals(squared_distance(leg.motion, other.motion, count))
          and is_too_close(leg, other, count, pair.terms) == is_too_close(a, b, count, pair.terms)
      }
    }
  } by {
    legs_agree(pair.a, a, leg, count)
    legs_agree(pair.b, b, other, count)
    same_distance(a.motion, b.motion, leg.motion, other.motion, count)
    equals_compare_alike(
      distance,
      squared_distance(leg.motion, other.motion, count),
      pair.terms.need_on(count).squared(),
    )
  }
}

proof fn one_encounter_on_legs(pair: Pair, a: Leg, b: Leg, s: Rational, t: Rational) {
  require pair.a.legs.has(a), pair.b.legs.has(b), stay_too_close(a, b, s, t, pair.terms)
  claim pair.is_one_encounter(s, t)
}

// Inside a violation's window, its own legs say all that there is to say of the pair.
proof fn only_these_legs(pair: Pair, violation: Violation, a: Leg, b: Leg, end: Rational) {
  spec witness = violation.witness

  require pair.a.legs.has(a),
    pair.b.legs.has(b),
    violation.window.span.covers(witness),
    violation.window.span.covers(end)
  require every count: Rational {
    if violation.window.span.covers(count) { a.span.covers(count) and b.span.covers(count) }
  }

  claim pair.is_one_encounter(witness, end) == stay_too_close(a, b, witness, end, pair.terms)

  if pair.is_one_encounter(witness, end) {
    prove every count: Rational {
      if count.is_within(witness, end) or count.is_within(end, witness) {
        is_too_close(a, b, count, pair.terms)
      }
    } by {
      (low, high) = if count.is_within(witness, end) { (witness, end) } else { (end, witness) }
      order_is_transitive(violation.window.span.from.value(), low, count)
      order_is_transitive(count, high, violation.window.span.until.value())
      any_legs_will_do(pair, a, b, count)
    }
  }
}

// All that's needed of a violation, with no more talk of legs.
spec fn Pair.is_summed_up_by(self, violation: Violation) -> Bool {
  (window, witness) = (violation.window, violation.witness)
  violation.window.span.covers(violation.count.value())
    and violation.window.span.covers(witness)
    and @is_one_encounter(witness, witness)
    and window.starts_too_close == @is_one_encounter(witness, window.span.from.value())
    and window.ends_too_close == @is_one_encounter(witness, window.span.until.value())
}

proof fn legs_sum_up(pair: Pair, violation: Violation, a: Leg, b: Leg) {
  spec (from, until) = (violation.window.span.from.value(), violation.window.span.until.value())

  require pair.a.legs.has(a), pair.b.legs.has(b), violation.is_found_on(a, b, pair.terms)

  claim pair.is_summed_up_by(violation)

  order_is_transitive(from, violation.witness, until)
  only_these_legs(pair, violation, a, b, from)
}

proof fn sums_up(pair: Pair, violation: Violation) {
  require pair.has_violation(violation)
  claim pair.is_summed_up_by(violation)

  prove every leg in pair.a.legs {
    every other in pair.b.legs {
      if violation.is_found_on(leg, other, pair.terms) { pair.is_summed_up_by(violation) }
    }
  } by {
    legs_sum_up(pair, violation, leg, other)
  }
}

spec fn Pair.is_taken_in(self, count: Rational, violation: Violation) -> Bool {
  opaque
  violation.window.span.covers(count)
    and @is_one_encounter(violation.witness, count)
    and @is_no_closer(count, violation)
}

proof fn legs_take_in(pair: Pair, violation: Violation, a: Leg, b: Leg, count: Rational) {
  require pair.a.legs.has(a), pair.b.legs.has(b), a.span.covers(count), b.span.covers(count)
  require violation.takes_in(count, a, b, pair.terms)
  claim pair.is_taken_in(count, violation)

  any_legs_will_do(pair, a, b, count)
  one_encounter_on_legs(pair, a, b, violation.witness, count)
  least = violation.squared_distance.value()
  prove every leg in pair.a.legs {
    every other in pair.b.legs {
      if leg.span.covers(count) and other.span.covers(count) {
        least.is_at_most(squared_distance(leg.motion, other.motion, count))
      }
    }
  } by {
    order_is_transitive(
      least,
      squared_distance(a.motion, b.motion, count),
      squared_distance(leg.motion, other.motion, count),
    )
  }
}

proof fn is_in_a_window(pair: Pair, violations: [Violation], count: Rational) {
  require pair.has_violations(violations), pair.is_too_close(count)
  claim any violation in violations { pair.is_taken_in(count, violation) }

  prove every leg in pair.a.legs {
    every other in pair.b.legs {
      if is_too_close(leg, other, count, pair.terms) {
        any violation in violations { pair.is_taken_in(count, violation) }
      }
    }
  } by {
    prove any violation in violations { violation.takes_in(count, leg, other, pair.terms) }
    if violations.first_where(violation => violation.takes_in(count, leg, other, pair.terms))
        is some(violation) {
      legs_take_in(pair, violation, leg, other, count)
    }
  }
}

proof fn encounters_join(pair: Pair, s: Rational, t: Rational, u: Rational) {
  require pair.is_one_encounter(s, t), pair.is_one_encounter(t, u) or pair.is_one_encounter(u, t)
  claim pair.is_one_encounter(s, u) and pair.is_one_encounter(u, s)
}

proof fn joined_is_transitive(pair: Pair, a: Violation, b: Violation, c: Violation) {
  require pair.is_joined(a, b), pair.is_joined(b, c)
  claim pair.is_joined(a, c)
}

proof fn joined_to_itself(pair: Pair, violation: Violation) {
  require pair.has_violation(violation)
  claim pair.stands_for(violation, violation)
}

spec fn carries_on(next: Violation, previous: Violation) -> Bool {
  previous.window.ends_too_close
    and next.window.starts_too_close
    and next.window.span.from.value().equals(previous.window.span.until.value())
}

// The instant that the two windows share is in the same encounter as both violations.
proof fn continuing_is_joined(pair: Pair, previous: Violation, next: Violation) {
  require pair.has_violation(previous), pair.has_violation(next), carries_on(next, previous)
  claim pair.is_joined(previous, next)

  (end, joint) = (previous.window.span.until.value(), next.window.span.from.value())
  sums_up(pair, previous)
  sums_up(pair, next)
  part_of_encounter(pair, previous.witness, end, joint)
}

proof fn part_of_encounter(pair: Pair, s: Rational, t: Rational, inside: Rational) {
  require pair.is_one_encounter(s, t), inside.is_within(s, t) or inside.is_within(t, s)
  claim pair.is_one_encounter(s, inside) and pair.is_one_encounter(inside, t)
}

proof fn line_kept(pair: Pair, lines: [Violation], done: [Violation], next: Violation) {
  require pair.stand_for(lines, done), lines.size > 0, pair.stands_for(lines[lines.size - 1], next)
  claim pair.stand_for(lines, done + [next])
}

proof fn line_replaced(pair: Pair, lines: [Violation], done: [Violation], next: Violation) {
  require pair.stand_for(lines, done), pair.stands_for(next, next), lines.size > 0
  require pair.is_joined(lines[lines.size - 1], next), next.is_as_close_as(lines[lines.size - 1])
  claim pair.stand_for(lines.with_item_at(lines.size - 1, next), done + [next])

  last = lines[lines.size - 1]
  prove every violation in done {
    if pair.stands_for(last, violation) { pair.stands_for(next, violation) }
  } by {
    encounters_join(pair, last.witness, next.witness, next.witness)
  }
}

pub proof fn closer_is_no_closer(pair: Pair, closer: Violation, other: Violation, count: Rational) {
  require closer.is_as_close_as(other), pair.is_no_closer(count, other)
  claim pair.is_no_closer(count, closer)

  least = closer.squared_distance.value()
  prove every a in pair.a.legs {
    every b in pair.b.legs {
      if a.span.covers(count) and b.span.covers(count) {
        least.is_at_most(squared_distance(a.motion, b.motion, count))
      }
    }
  } by {
    order_is_transitive(
      least,
      other.squared_distance.value(),
      squared_distance(a.motion, b.motion, count),
    )
  }
}

proof fn stands_for_count(pair: Pair, line: Violation, violation: Violation, count: Rational) {
  require pair.stands_for(line, violation), pair.is_taken_in(count, violation)
  claim pair.is_one_encounter(line.witness, count) and pair.is_no_closer(count, line)

  closer_is_no_closer(pair, line, violation, count)
}

proof fn no_encounter_is_left_out(pair: Pair, lines: [Violation], violations: [Violation]) {
  require pair.has_violations(violations), pair.stand_for(lines, violations)
  claim pair.has_every_encounter_in(lines)

  prove every count: Rational {
    if pair.is_too_close(count) { pair.has_line_for(count, lines) }
  } by {
    is_in_a_window(pair, violations, count)
    if violations.first_where(violation => pair.is_taken_in(count, violation)) is some(violation) {
      if lines.first_where(line => pair.stands_for(line, violation)) is some(line) {
        stands_for_count(pair, line, violation, count)
      }
    }
  }
}

spec fn is_no_later(line: Violation, violation: Violation) -> Bool {
  opaque
  line.count.value().is_at_most(violation.count.value())
    and line.witness.is_at_most(violation.witness)
}

spec fn are_no_later(lines: [Violation], violation: Violation) -> Bool {
  every line in lines { is_no_later(line, violation) }
}

proof fn stays_no_later(pair: Pair, lines: [Violation], violations: [Violation], i: Int) {
  require pair.has_violations(violations), 0 <= i < violations.size
  require if i > 0 { are_no_later(lines, violations[i - 1]) } else { lines.is_empty() }
  claim are_no_later(lines, violations[i]) and is_no_later(violations[i], violations[i])

  if i > 0 {
    (previous, next) = (violations[i - 1], violations[i])
    (end, start) = (previous.window.span.until.value(), next.window.span.from.value())
    sums_up(pair, previous)
    prove previous.is_over_by(next)
    order_is_transitive(previous.count.value(), start, next.count.value())
    order_is_transitive(previous.witness, end, start)
    order_is_transitive(previous.witness, start, next.witness)
    prove every line in lines { is_no_later(line, next) }
  }
}

// No window has a count that's strictly between two neighboring ones.
proof fn outside_window(pair: Pair, violations: [Violation], i: Int, k: Int, count: Rational) {
  require pair.has_violations(violations), 0 < i < violations.size, 0 <= k < violations.size
  require violations[i - 1].window.span.until.value().is_below(count),
    count.is_below(violations[i].window.span.from.value())
  claim not violations[k].window.span.covers(count)

  near = if k < i { violations[i - 1] } else { violations[i] }
  (from, until) = (near.window.span.from.value(), near.window.span.until.value())
  order_is_transitive(from, near.count.value(), until)
  if k < i - 1 {
    prove violations[k].is_over_by(near)
    order_is_transitive(violations[k].window.span.until.value(), from, until)
  } else if k > i {
    prove near.is_over_by(violations[k])
  }
}

// The pair isn't too close halfway between two neighboring windows that don't meet.
proof fn gap_parts(pair: Pair, violations: [Violation], i: Int) {
  require pair.has_violations(violations), 0 < i < violations.size

  spec (end, start) =
    (violations[i - 1].window.span.until.value(), violations[i].window.span.from.value())
  claim if end.is_below(start) { not pair.is_one_encounter(end, start) }

  if end.is_below(start) {
    count = end.plus(start).times(Rational { top: 1, bottom: 2 })
    prove end.is_below(count) and count.is_below(start)
    prove every k in 0..violations.size { not violations[k].window.span.covers(count) } by {
      outside_window(pair, violations, i, k, count)
    }

    if pair.is_too_close(count) { is_in_a_window(pair, violations, count) }
    prove not pair.is_too_close(count)
  }
}

proof fn joined_carries_on(pair: Pair, violations: [Violation], i: Int) {
  require pair.has_violations(violations), 0 < i < violations.size
  require pair.is_joined(violations[i - 1], violations[i])
  claim carries_on(violations[i], violations[i - 1])

  (previous, next) = (violations[i - 1], violations[i])
  (end, start) = (previous.window.span.until.value(), next.window.span.from.value())
  sums_up(pair, previous)
  sums_up(pair, next)
  order_is_transitive(end, start, next.witness)
  part_of_encounter(pair, previous.witness, next.witness, end)
  part_of_encounter(pair, end, next.witness, start)
  gap_parts(pair, violations, i)
}

proof fn new_encounter_is_apart(pair: Pair, lines: [Violation], violations: [Violation], i: Int) {
  require pair.has_violations(violations), 0 < i < violations.size
  require not carries_on(violations[i], violations[i - 1])
  require pair.has_no_encounter_twice_in(lines), are_no_later(lines, violations[i - 1])
  claim pair.has_no_encounter_twice_in(lines + [violations[i]])

  (previous, next) = (violations[i - 1], violations[i])
  stays_no_later(pair, [previous], violations, i)
  if pair.is_joined(previous, next) { joined_carries_on(pair, violations, i) }
  prove every line in lines { pair.parts_between(line, next) } by {
    if pair.is_joined(line, next) {
      part_of_encounter(pair, line.witness, next.witness, previous.witness)
    }
  }
}

proof fn replacement_is_apart(pair: Pair, lines: [Violation], next: Violation) {
  require pair.has_no_encounter_twice_in(lines),
    lines.size > 0,
    pair.is_joined(lines[lines.size - 1], next)
  require are_no_later(lines, next)
  claim pair.has_no_encounter_twice_in(lines.with_item_at(lines.size - 1, next))

  last = lines[lines.size - 1]
  prove every i in 0..lines.size - 1 { pair.parts_between(lines[i], next) } by {
    if pair.is_joined(lines[i], next) {
      encounters_join(pair, lines[i].witness, next.witness, last.witness)
    }
  }
}
