// Finds where two dancers come too close.
part proofs/violation, proofs/window

import ./fraction { Fraction }
import ./motion { Approach, Point, closest_approach, count_beside, squared_distance }
import ./need {
  Need, Needs, Terms, periods_keep_order, same_need, window_is_inside, window_is_period,
}
import ./rational { Rational, equals_compare_alike, order_is_transitive }
import ./route { Leg, Route }
import ./span { Span }

// A pair that's too close right up to the edge of a `with` line may be allowed on its count.
pub type Side = on | just_before | just_after

// A moment at which two dancers are too close, and where each of them is.
pub data Violation {
  side: Side,
  count: Fraction,
  squared_distance: Fraction,
  need: Fraction,
  first_place: Point,
  second_place: Point,
  window: Window,
  witness: ProofOnly<Rational>,  // The count itself, or else a count on the given side of it.
}

// A time that two legs share, in which the need stays the same, though it may differ on the two end
// counts. Between those, a pair can't part and then come too close again. The flags say whether the
// pair is too close all the way from the window's violation to that end, including its count.
pub data Window { span: Span, starts_too_close: Bool, ends_too_close: Bool }

// Returns true if the pair stays too close all the way from `previous` to this violation.
pub fn Violation.continues(self, previous: Violation) -> Bool {
  previous.window.ends_too_close
    and @window.starts_too_close
    and @window.span.from.equals(previous.window.span.until)
}

// The rule. Precisely what the pair needs isn't too close.
pub spec fn is_too_close(a: Leg, b: Leg, count: Rational, terms: Terms) -> Bool {
  a.span.covers(count)
    and b.span.covers(count)
    and squared_distance(a.motion, b.motion, count).is_below(terms.need_on(count).squared())
}

// The dancers are too close on both counts, and all the way from one to the other.
pub spec fn stay_too_close(a: Leg, b: Leg, s: Rational, t: Rational, terms: Terms) -> Bool {
  opaque
  every count: Rational {
    if count.is_within(s, t) or count.is_within(t, s) { is_too_close(a, b, count, terms) }
  }
}

// The dancers on these legs are in these places on this count, at this distance, which is less than
// this need. They break that need on the count, or else right up to it on the given side.
pub spec fn Violation.happens(self, a: Leg, b: Leg, terms: Terms) -> Bool {
  opaque
  count = @count.value()
  a.span.covers(count)
    and b.span.covers(count)
    and a.motion.is_at(@first_place, count)
    and b.motion.is_at(@second_place, count)
    and @squared_distance.value().equals(squared_distance(a.motion, b.motion, count))
    and @squared_distance.value().is_below(@need.value().squared())
    and is_too_close(a, b, count, terms) == (@side == :on)
    and @is_broken_on(@witness, a, b, terms)
    and match @side {
      :on => @witness == count
      :just_before => @witness.is_below(count) and @is_broken_between(@witness, count, a, b, terms)
      :just_after => count.is_below(@witness) and @is_broken_between(count, @witness, a, b, terms)
    }
}

pub spec fn Violation.is_broken_on(self, count: Rational, a: Leg, b: Leg, terms: Terms) -> Bool {
  is_too_close(a, b, count, terms) and terms.need_on(count).equals(@need.value())
}

pub spec fn Violation.is_broken_between(
  self,
  s: Rational,
  t: Rational,
  a: Leg,
  b: Leg,
  terms: Terms,
) -> Bool {
  opaque
  every count: Rational {
    if count.is_between(s, t) { @is_broken_on(count, a, b, terms) }
  }
}

pub spec fn Violation.is_as_close_as(self, other: Violation) -> Bool {
  @squared_distance.value().is_at_most(other.squared_distance.value())
}

// This happens on these legs, and what its window says of them is true.
pub spec fn Violation.is_found_on(self, a: Leg, b: Leg, terms: Terms) -> Bool {
  opaque
  (from, until) = (@window.span.from.value(), @window.span.until.value())
  @happens(a, b, terms)
    and @window.span.covers(@count.value())
    and @window.span.covers(@witness)
    and stay_too_close(a, b, @witness, @witness, terms)
    and (every count: Rational {
      if @window.span.covers(count) { a.span.covers(count) and b.span.covers(count) }
    })
    and @window.starts_too_close == stay_too_close(a, b, @witness, from, terms)
    and @window.ends_too_close == stay_too_close(a, b, @witness, until, terms)
}

// This count is in the violation's window and in its encounter, and the dancers are no closer then.
pub spec fn Violation.takes_in(self, count: Rational, a: Leg, b: Leg, terms: Terms) -> Bool {
  opaque
  @window.span.covers(count)
    and stay_too_close(a, b, @witness, count, terms)
    and @squared_distance.value().is_at_most(squared_distance(a.motion, b.motion, count))
}

pub spec fn is_accounted_for(found: [Violation], a: Leg, b: Leg, terms: Terms) -> Bool {
  opaque
  every count: Rational {
    if is_too_close(a, b, count, terms) {
      any violation in found { violation.takes_in(count, a, b, terms) }
    }
  }
}

pub spec fn keep_apart(a: Leg, b: Leg, terms: Terms) -> Bool {
  opaque
  every count: Rational { not is_too_close(a, b, count, terms) }
}

pub spec fn Violation.is_over_by(self, later: Violation) -> Bool {
  opaque
  @window.span.until.value().is_at_most(later.window.span.from.value())
}

pub spec fn are_in_time_order(found: [Violation]) -> Bool {
  every j in 0..found.size {
    every i in 0..j { found[i].is_over_by(found[j]) }
  }
}

// Returns the closest approach in each window in which the pair comes too close.
pub fn find_violations(a: Route, b: Route, needs: Needs) -> List<Violation> {
  claim every leg in a.legs {
    every other in b.legs { is_accounted_for(result, leg, other, needs.terms) }
  }

  claim every violation in result {
    any leg in a.legs {
      any other in b.legs { violation.is_found_on(leg, other, needs.terms) }
    }
  }

  claim are_in_time_order(result)

  var found = List<Violation>(), passed = 0  // This many of b's legs are over.
  for i, leg in a.legs {
    // Each of a's earlier legs has been checked against all of b's.
    invariant every k in 0..i {
      every other in b.legs { is_accounted_for(found, a.legs[k], other, needs.terms) }
    }

    invariant if i < a.legs.size {
      every j in 0..passed { ends_before(b.legs[j], a.legs[i]) }
    }

    // What's been found is on earlier legs, so anything new comes after it.
    invariant every violation in found {
      any k in 0..i { violation.is_on(a.legs[k]) }
    }

    while passed < b.legs.size and b.legs[passed].span.until.is_below(leg.span.from) { passed += 1 }

    on_leg = violations_on_leg(leg, b, passed, needs)
    proof appended_in_order(found, on_leg, a, i)
    proof if i + 1 < a.legs.size { starts_later(a, i, i + 1) }
    found.append(on_leg)
  }

  found
}

// Checks one leg against a route, of which the first `passed` legs end before it.
fn violations_on_leg(leg: Leg, route: Route, passed: Int, needs: Needs) -> List<Violation> {
  proved require 0 <= passed <= route.legs.size
  proved require every j in 0..passed { ends_before(route.legs[j], leg) }
  claim every other in route.legs { is_accounted_for(result, leg, other, needs.terms) }
  claim every violation in result {
    any other in route.legs { violation.is_found_on(leg, other, needs.terms) }
  }

  claim are_in_time_order(result) and every violation in result { violation.is_on(leg) }

  var found = List<Violation>(), next = passed
  while next < route.legs.size and not leg.span.until.is_below(route.legs[next].span.from) {
    // Each leg that has been looked at is accounted for.
    invariant every j in passed..next { is_accounted_for(found, leg, route.legs[j], needs.terms) }

    // What's been found is on earlier legs, so anything new comes after it.
    invariant every violation in found {
      any j in 0..next { violation.is_on(route.legs[j]) }
    }

    on_legs = check_legs(leg, route.legs[next], needs)
    prove every violation in on_legs {
      violation.is_on(leg) and violation.is_on(route.legs[next])
    } by {
      is_on_both(violation, leg, route.legs[next], needs.terms)
    }

    proof appended_in_order(found, on_legs, route, next)
    found.append(on_legs)
    next += 1
  }

  // The legs that were skipped end before this one starts.
  prove every j in 0..passed { keep_apart(leg, route.legs[j], needs.terms) } by {
    never_together(leg, route.legs[j], needs.terms)  // They have no count in common.
  }

  // Those that are left start after it ends.
  prove every j in next..route.legs.size { keep_apart(leg, route.legs[j], needs.terms) } by {
    starts_later(route, next, j)
    never_together(leg, route.legs[j], needs.terms)
  }

  found
}

// Checks the time that two legs share.
fn check_legs(a: Leg, b: Leg, needs: Needs) -> List<Violation> {
  claim is_accounted_for(result, a, b, needs.terms) and are_in_time_order(result)
  claim every violation in result { violation.is_found_on(a, b, needs.terms) }

  // This runs for every pair of legs, so from here down the two counts are borrowed. A `Span` would
  // have to own copies of them.
  from = if a.span.from.is_below(b.span.from) { b.span.from } else { a.span.from }
  until = if a.span.until.is_below(b.span.until) { a.span.until } else { b.span.until }
  prove every count: Rational {
    (a.span.covers(count) and b.span.covers(count)) == count.is_within(from.value(), until.value())
  } by {
    shared_time(a, b, from.value(), until.value(), count)
  }

  if until.is_below(from) {
    prove every count: Rational { not count.is_within(from.value(), until.value()) }

    return []
  }

  spec shared = Scene { a, b, span: Span { from, until }, needs }

  // Most legs are too far apart for any of the pair's needs, and don't have to be cut up.
  overall = closest_approach(a.motion, b.motion, from, until)
  if not overall.squared_distance.is_below(needs.largest().squared) {
    proof too_far_for_any_need(shared, overall, needs.largest())
    return []
  }

  check_periods(a, b, from, until, overall, needs)
}

// Checks a window for each period of the pair's needs, in the time that two legs share.
fn check_periods(
  a: Leg,
  b: Leg,
  from: Fraction,
  until: Fraction,
  overall: Approach,
  needs: Needs,
) -> List<Violation> {
  spec shared = Scene { a, b, span: Span { from, until }, needs }
  proved require shared.is_all_shared_time() and shared.has_closest(overall)
  claim is_accounted_for(result, a, b, needs.terms) and are_in_time_order(result)
  claim every violation in result { violation.is_found_on(a, b, needs.terms) }

  (first, last) = (needs.period_of(from), needs.period_of(until))
  proof periods_of_legs(shared)
  var found = List<Violation>()
  for period in first..last + 1 {
    // Each earlier period has been checked, and what was found ends before this one's window.
    invariant shared.is_accounted_for_before(period, found) and are_in_time_order(found)
    invariant if period <= last { end_by(found, shared.during(period).span.from.value()) }

    start = if period == first { from } else { needs.end_of(period - 1) }
    end = if period == last { until } else { needs.end_of(period) }
    need = needs.during(period)
    spec scene = Scene { ..shared, span: Span { from: start, until: end } }
    prove scene == shared.during(period)
    proof period_is_window(shared, period, need)
    proof still_end_by(found, scene.span.from.value(), scene.span.until.value())

    // With just one period, the window is all of the shared time, whose closest approach is known.
    // That's always so for a pair with no rules.
    closest = if first == last {
      copy overall
    } else {
      closest_approach(a.motion, b.motion, start, end)
    }

    if closest.squared_distance.is_below(need.squared) {
      violation = violation_at(closest, a, b, start, end, need, needs)
      proof period_has_violation(shared, period, need, found, violation)
      found.push(violation)
    } else {
      proof period_is_clear(shared, period, need, found, closest)
    }
  }

  found
}

// Describes the closest approach in a window, which is nearer than the window's need.
fn violation_at(
  closest: Approach,
  a: Leg,
  b: Leg,
  from: Fraction,
  until: Fraction,
  need: Need,
  needs: Needs,
) -> Violation {
  spec scene = Scene { a, b, span: Span { from, until }, needs }
  proved require scene.is_window(need) and scene.has_closest(closest)
  proved require closest.squared_distance.value().is_below(need.squared.value())
  claim result.is_found_on(a, b, needs.terms) and scene.is_taken_in_by(result, need)
  claim result.window.span == scene.span

  // At an end of the window, the count itself may have another need.
  need_on_count = needs.on(closest.count)
  side: Side = if closest.squared_distance.is_below(need_on_count.squared) {
    :on
  } else if from.is_below(closest.count) {
    :just_before
  } else {
    :just_after
  }

  violation = Violation {
    side,
    count: closest.count,
    squared_distance: closest.squared_distance,
    need: if side == :on { need_on_count.distance } else { need.distance },
    first_place: a.motion.place_at(closest.count),
    second_place: b.motion.place_at(closest.count),
    window: Window {
      span: Span { from, until },
      starts_too_close: is_too_close_up_to(from, closest, a, b, need, needs),
      ends_too_close: is_too_close_up_to(until, closest, a, b, need, needs),
    },
    witness: proof_only(scene.witness_for(side, closest.count.value(), need)),
  }

  proof violation_is_found(scene, need, closest, violation)
  violation
}

// Returns true if the pair is too close from a window's closest approach until one of its ends.
// They may reach precisely the window's need there, if the count itself needs more.
fn is_too_close_up_to(
  end: Fraction,
  closest: Approach,
  a: Leg,
  b: Leg,
  need: Need,
  needs: Needs,
) -> Bool {
  proved require closest.squared_distance.value()
    .equals(squared_distance(a.motion, b.motion, closest.count.value()))
  claim result == is_close_at_end(end.value(), a, b, need, needs.terms)

  // The closest approach is often at an end, and then its distance needn't be worked out again.
  squared = if end.has_same_terms(closest.count) {
    copy closest.squared_distance
  } else {
    motion.squared_distance_on(a.motion, b.motion, end)
  }

  spec exact = squared_distance(a.motion, b.motion, end.value())
  proof equals_compare_alike(squared.value(), exact, needs.terms.need_on(end.value()).squared())
  squared.is_below(needs.on(end).squared) and not need.squared.is_below(squared)
}
