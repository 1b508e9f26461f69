// Why runs of violations whose windows join up are just the pair's encounters.
part of encounter

spec fn spans(violation: Violation, count: Rational) -> Bool {
  count.is_within(violation.window.from.value(), violation.window.until.value())
}

spec fn Pair.is_joined(self, one: Violation, other: Violation) -> Bool {
  @is_one_encounter(one.count.value(), other.count.value())
}

spec fn Pair.stands_for(self, line: Violation, violation: Violation) -> Bool {
  opaque
  @is_joined(line, violation) and line.is_as_close_as(violation)
}

spec fn Pair.stand_for(self, lines: [Violation], violations: [Violation]) -> Bool {
  every violation in violations {
    any line in lines { @stands_for(line, violation) }
  }
}

proof fn legs_agree(route: Route, leg: Leg, other: Leg, count: Rational) {
  require route.legs.has(leg), route.legs.has(other), leg.covers(count), other.covers(count)
  claim leg.motion.meets(other.motion, count)

  (i, j) = (route.legs.find(leg) else 0, route.legs.find(other) else 0)
  if i < j { prove leg.agrees_with(other) }
  if j < i { prove other.agrees_with(leg) }
}

// Where legs meet, any of them gives the same distance.
proof fn any_legs_will_do(pair: Pair, a: Leg, b: Leg, count: Rational) {
  spec distance = squared_distance(a.motion, b.motion, count)

  require pair.a.legs.has(a), pair.b.legs.has(b), a.covers(count), b.covers(count)

  claim pair.is_too_close(count) == is_too_close(a, b, count, pair.terms)
  claim every leg in pair.a.legs {
    every other in pair.b.legs {
      if leg.covers(count) and other.covers(count) {
        distance.equals(squared_distance(leg.motion, other.motion, count))
      }
    }
  }

  prove every leg in pair.a.legs {
    every other in pair.b.legs {
      if leg.covers(count) and other.covers(count) {
        distance.equals(squared_distance(leg.motion, other.motion, count))
          and is_too_close(leg, other, count, pair.terms) == is_too_close(a, b, count, pair.terms)
      }
    }
  } by {
    legs_agree(pair.a, a, leg, count)
    legs_agree(pair.b, b, other, count)
    same_distance(a.motion, b.motion, leg.motion, other.motion, count)
    equals_compare_alike(
      distance,
      squared_distance(leg.motion, other.motion, count),
      pair.terms.need_on(count).squared(),
    )
  }
}

proof fn close_along_legs(a: Leg, b: Leg, s: Rational, count: Rational, t: Rational, terms: Terms) {
  require is_too_close(a, b, s, terms), is_too_close(a, b, t, terms), count.is_within(s, t)
  claim is_too_close(a, b, count, terms)

  order_is_transitive(a.from.value(), s, count)
  order_is_transitive(b.from.value(), s, count)
  order_is_transitive(count, t, a.until.value())
  order_is_transitive(count, t, b.until.value())
  close_in_between(a.motion, b.motion, s, count, t, terms.need_on(count).squared())
}

proof fn one_encounter_on_legs(pair: Pair, a: Leg, b: Leg, s: Rational, t: Rational) {
  require pair.a.legs.has(a), pair.b.legs.has(b)
  require is_too_close(a, b, s, pair.terms), is_too_close(a, b, t, pair.terms)
  claim pair.is_one_encounter(s, t)

  prove every count: Rational {
    if count.is_within(s, t) { pair.is_too_close(count) }
  } by {
    close_along_legs(a, b, s, count, t, pair.terms)
  }

  prove every count: Rational {
    if count.is_within(t, s) { pair.is_too_close(count) }
  } by {
    close_along_legs(a, b, t, count, s, pair.terms)
  }
}

// All that's needed of a violation, with no more talk of legs.
spec fn Pair.is_summed_up_by(self, violation: Violation, count: Rational) -> Bool {
  spans(violation, violation.count.value())
    and @is_too_close(violation.count.value())
    and violation.window.starts_too_close == @is_too_close(violation.window.from.value())
    and if spans(violation, count) and @is_too_close(count) {
      @is_one_encounter(violation.count.value(), count) and @is_no_closer(count, violation)
    }
}

proof fn legs_sum_up(pair: Pair, violation: Violation, a: Leg, b: Leg, count: Rational) {
  spec (from, until) = (violation.window.from.value(), violation.window.until.value())

  require pair.a.legs.has(a), pair.b.legs.has(b), violation.is_found_on(a, b, pair.terms)

  claim pair.is_summed_up_by(violation, count)

  prove is_too_close(a, b, violation.count.value(), pair.terms)
  prove spans(violation, violation.count.value())
  order_is_transitive(from, violation.count.value(), until)
  any_legs_will_do(pair, a, b, from)
  any_legs_will_do(pair, a, b, violation.count.value())
  if spans(violation, count) and pair.is_too_close(count) {
    any_legs_will_do(pair, a, b, count)
    one_encounter_on_legs(pair, a, b, violation.count.value(), count)
    least = violation.squared_distance.value()
    distance = squared_distance(a.motion, b.motion, count)
    prove least.is_at_most(distance)
    prove every leg in pair.a.legs {
      every other in pair.b.legs {
        if leg.covers(count) and other.covers(count) {
          least.is_at_most(squared_distance(leg.motion, other.motion, count))
        }
      }
    }
  }
}

proof fn sums_up(pair: Pair, violation: Violation, count: Rational) {
  require pair.has_violation(violation)
  claim pair.is_summed_up_by(violation, count)

  prove every leg in pair.a.legs {
    every other in pair.b.legs {
      if violation.is_found_on(leg, other, pair.terms) { pair.is_summed_up_by(violation, count) }
    }
  } by {
    legs_sum_up(pair, violation, leg, other, count)
  }
}

proof fn is_in_a_window(pair: Pair, violations: [Violation], count: Rational) {
  require pair.has_violations(violations), pair.is_too_close(count)
  claim any violation in violations { spans(violation, count) }

  prove every leg in pair.a.legs {
    every other in pair.b.legs {
      if is_too_close(leg, other, count, pair.terms) {
        any violation in violations { spans(violation, count) }
      }
    }
  } by {
    prove not keep_apart(leg, other, pair.terms)
  }
}

proof fn encounters_join(pair: Pair, s: Rational, t: Rational, u: Rational) {
  require pair.is_one_encounter(s, t), pair.is_one_encounter(t, u) or pair.is_one_encounter(u, t)
  claim pair.is_one_encounter(s, u) and pair.is_one_encounter(u, s)
}

proof fn joined_is_transitive(pair: Pair, a: Violation, b: Violation, c: Violation) {
  require pair.is_joined(a, b), pair.is_joined(b, c)
  claim pair.is_joined(a, c)
}

proof fn joined_to_itself(pair: Pair, violation: Violation) {
  require pair.has_violation(violation)
  claim pair.stands_for(violation, violation)

  sums_up(pair, violation, violation.count.value())
}

spec fn carries_on(next: Violation, previous: Violation) -> Bool {
  next.window.starts_too_close and next.window.from.value().equals(previous.window.until.value())
}

// The instant that the two windows share is in the same encounter as both violations.
proof fn continuing_is_joined(pair: Pair, previous: Violation, next: Violation) {
  require pair.has_violation(previous), pair.has_violation(next), carries_on(next, previous)
  claim pair.is_joined(previous, next)

  joint = next.window.from.value()
  sums_up(pair, previous, joint)
  sums_up(pair, next, joint)
  order_is_transitive(previous.window.from.value(), previous.window.until.value(), joint)
  encounters_join(pair, previous.count.value(), joint, next.count.value())
}

proof fn line_kept(pair: Pair, lines: [Violation], done: [Violation], next: Violation) {
  require pair.stand_for(lines, done), lines.size > 0, pair.stands_for(lines[lines.size - 1], next)
  claim pair.stand_for(lines, done + [next])
}

proof fn line_replaced(pair: Pair, lines: [Violation], done: [Violation], next: Violation) {
  require pair.stand_for(lines, done), pair.stands_for(next, next), lines.size > 0
  require pair.is_joined(lines[lines.size - 1], next), next.is_as_close_as(lines[lines.size - 1])
  claim pair.stand_for(lines.with_item_at(lines.size - 1, next), done + [next])

  last = lines[lines.size - 1]
  prove every violation in done {
    if pair.stands_for(last, violation) { pair.stands_for(next, violation) }
  } by {
    encounters_join(pair, last.count.value(), next.count.value(), next.count.value())
  }
}

proof fn stands_for_window(pair: Pair, line: Violation, violation: Violation, count: Rational) {
  require pair.has_violation(violation), pair.stands_for(line, violation)
  require spans(violation, count), pair.is_too_close(count)
  claim pair.is_one_encounter(line.count.value(), count) and pair.is_no_closer(count, line)

  sums_up(pair, violation, count)
  encounters_join(pair, line.count.value(), violation.count.value(), count)
  least = line.squared_distance.value()
  prove every leg in pair.a.legs {
    every other in pair.b.legs {
      if leg.covers(count) and other.covers(count) {
        least.is_at_most(squared_distance(leg.motion, other.motion, count))
      }
    }
  } by {
    order_is_transitive(
      least,
      violation.squared_distance.value(),
      squared_distance(leg.motion, other.motion, count),
    )
  }
}

proof fn no_encounter_is_left_out(pair: Pair, lines: [Violation], violations: [Violation]) {
  require pair.has_violations(violations), pair.stand_for(lines, violations)
  claim pair.has_every_encounter_in(lines)

  prove every count: Rational {
    if pair.is_too_close(count) {
      any line in lines {
        pair.is_one_encounter(line.count.value(), count) and pair.is_no_closer(count, line)
      }
    }
  } by {
    is_in_a_window(pair, violations, count)
    if violations.first_where(violation => spans(violation, count)) is some(violation) {
      if lines.first_where(line => pair.stands_for(line, violation)) is some(line) {
        stands_for_window(pair, line, violation, count)
      }
    }
  }
}

spec fn are_over_by(lines: [Violation], violation: Violation) -> Bool {
  every line in lines {
    line.count.value().is_at_most(violation.window.until.value())
  }
}

proof fn stays_over(pair: Pair, lines: [Violation], violations: [Violation], i: Int) {
  require pair.has_violations(violations), 0 <= i < violations.size
  require if i > 0 { are_over_by(lines, violations[i - 1]) } else { lines.is_empty() }
  claim every line in lines { line.count.value().is_at_most(violations[i].count.value()) }
  claim are_over_by(lines, violations[i]) and are_over_by([violations[i]], violations[i])

  next = violations[i]
  sums_up(pair, next, next.count.value())
  if i > 0 {
    end = violations[i - 1].window.until.value()
    prove violations[i - 1].is_over_by(next)
    prove every line in lines {
      line.count.value().is_at_most(next.count.value())
        and line.count.value().is_at_most(next.window.until.value())
    } by {
      order_is_transitive(line.count.value(), end, next.count.value())
    }
  }
}

// No window has a count that's strictly between two neighboring ones.
proof fn outside_window(pair: Pair, violations: [Violation], i: Int, k: Int, count: Rational) {
  require pair.has_violations(violations), 0 < i < violations.size, 0 <= k < violations.size
  require violations[i - 1].window.until.value().is_below(count),
    count.is_below(violations[i].window.from.value())
  claim not spans(violations[k], count)

  near = if k < i { violations[i - 1] } else { violations[i] }
  (from, until) = (near.window.from.value(), near.window.until.value())
  sums_up(pair, near, count)
  order_is_transitive(from, near.count.value(), until)
  if k < i - 1 {
    prove violations[k].is_over_by(near)
    order_is_transitive(violations[k].window.until.value(), from, until)
    order_is_transitive(violations[k].window.until.value(), until, count)
  } else if k > i {
    prove near.is_over_by(violations[k])
    order_is_transitive(count, from, until)
    order_is_transitive(count, until, violations[k].window.from.value())
  }
}

// A count on which the pair isn't too close, where one violation doesn't carry on from the last.
spec fn parting(previous: Violation, next: Violation) -> Rational {
  (end, start) = (previous.window.until.value(), next.window.from.value())
  if end.is_below(start) { end.plus(start).times(Rational { top: 1, bottom: 2 }) } else { start }
}

proof fn pair_parts(pair: Pair, violations: [Violation], i: Int) {
  require pair.has_violations(violations), 0 < i < violations.size
  require not carries_on(violations[i], violations[i - 1])

  spec (previous, next) = (violations[i - 1], violations[i])
  spec count = parting(previous, next)
  claim count.is_within(previous.window.until.value(), next.count.value())
    and not pair.is_too_close(count)

  (end, start) = (previous.window.until.value(), next.window.from.value())
  prove previous.is_over_by(next)
  sums_up(pair, next, count)
  if end.is_below(start) {
    prove end.is_below(count) and count.is_below(start)
    prove every k in 0..violations.size { not spans(violations[k], count) } by {
      outside_window(pair, violations, i, k, count)
    }

    if pair.is_too_close(count) { is_in_a_window(pair, violations, count) }
  }
}

proof fn new_encounter_is_apart(pair: Pair, lines: [Violation], violations: [Violation], i: Int) {
  require pair.has_violations(violations), 0 < i < violations.size
  require not carries_on(violations[i], violations[i - 1])
  require pair.has_no_encounter_twice_in(lines), are_over_by(lines, violations[i - 1])
  claim pair.has_no_encounter_twice_in(lines + [violations[i]])

  pair_parts(pair, violations, i)
  prove every line in lines { pair.parts_between(line, violations[i]) }
}

proof fn replacement_is_apart(pair: Pair, lines: [Violation], next: Violation) {
  require pair.has_no_encounter_twice_in(lines),
    lines.size > 0,
    pair.is_joined(lines[lines.size - 1], next)
  require every line in lines { line.count.value().is_at_most(next.count.value()) }
  claim pair.has_no_encounter_twice_in(lines.with_item_at(lines.size - 1, next))

  last = lines[lines.size - 1]
  prove every i in 0..lines.size - 1 { pair.parts_between(lines[i], next) } by {
    if pair.is_joined(lines[i], next) {
      encounters_join(pair, lines[i].count.value(), next.count.value(), last.count.value())
    }
  }
}
