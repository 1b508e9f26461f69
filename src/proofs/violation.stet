// Why the legs that violation.stet skips can't hide a violation, and why what it finds is in order.
part of violation

spec fn ends_before(a: Leg, b: Leg) -> Bool { a.span.until.value().is_below(b.span.from.value()) }

proof fn never_together(a: Leg, b: Leg, terms: Terms) {
  require ends_before(a, b) or ends_before(b, a)
  claim keep_apart(a, b, terms)
}

proof fn starts_later(route: Route, i: Int, j: Int) {
  require 0 <= i <= j < route.legs.size
  claim route.legs[i].span.from.value().is_at_most(route.legs[j].span.from.value())
}

// Two legs share the time from the later of their starts until the earlier of their ends.
proof fn shared_time(a: Leg, b: Leg, from: Rational, until: Rational, count: Rational) {
  require from
    == if a.span.from.value().is_below(b.span.from.value()) {
      b.span.from.value()
    } else {
      a.span.from.value()
    }

  require until
    == if a.span.until.value().is_below(b.span.until.value()) {
      a.span.until.value()
    } else {
      b.span.until.value()
    }

  claim (a.span.covers(count) and b.span.covers(count)) == count.is_within(from, until)

  if count.is_within(from, until) { order_is_transitive(a.span.from.value(), from, count) }
}

spec fn Violation.is_on(self, leg: Leg) -> Bool {
  opaque
  leg.span.from.value().is_at_most(@window.span.from.value())
    and @window.span.until.value().is_at_most(leg.span.until.value())
}

proof fn is_on_both(violation: Violation, a: Leg, b: Leg, terms: Terms) {
  require violation.is_found_on(a, b, terms)
  claim violation.is_on(a) and violation.is_on(b)

  (from, until) = (violation.window.span.from.value(), violation.window.span.until.value())
  order_is_transitive(from, violation.witness, until)
  prove violation.window.span.covers(from) and violation.window.span.covers(until)
}

// Violations on a route's next leg come after those on its earlier legs.
proof fn appended_in_order(found: [Violation], more: [Violation], route: Route, next: Int) {
  require 0 <= next < route.legs.size, are_in_time_order(found), are_in_time_order(more)
  require every violation in found {
    any i in 0..next { violation.is_on(route.legs[i]) }
  }

  require every violation in more { violation.is_on(route.legs[next]) }
  claim are_in_time_order(found + more)

  prove every violation in found {
    every later in more {
      every i in 0..next {
        if violation.is_on(route.legs[i]) { violation.is_over_by(later) }
      }
    }
  }
}

spec fn Scene.is_all_shared_time(self) -> Bool {
  @span.from.value().is_at_most(@span.until.value()) and every count: Rational {
    (@a.span.covers(count) and @b.span.covers(count)) == @span.covers(count)
  }
}

proof fn too_far_for_any_need(shared: Scene, overall: Approach, largest: Need) {
  spec terms = shared.needs.terms

  require shared.is_all_shared_time(), shared.has_closest(overall)
  require largest.squared.value().is_at_most(overall.squared_distance.value())
  require every count: Rational {
    terms.need_on(count).squared().is_at_most(largest.squared.value())
  }

  claim is_accounted_for([], shared.a, shared.b, terms)

  prove every count: Rational {
    if shared.span.covers(count) { not shared.is_too_close(count) }
  } by {
    order_is_transitive(
      terms.need_on(count).squared(),
      largest.squared.value(),
      shared.distance(count),
    )
  }
}

spec fn Scene.during(self, period: Int) -> Scene {
  Scene { ..self, span: @needs.window_in(period, @span) }
}

spec fn Scene.is_accounted_for_before(self, period: Int, found: [Violation]) -> Bool {
  opaque
  every count: Rational {
    if @is_too_close(count) and @needs.period_at(count) < period {
      any violation in found { violation.takes_in(count, @a, @b, @needs.terms) }
    }
  }
}

proof fn periods_of_legs(shared: Scene) {
  spec (first, last) = (
    shared.needs.period_at(shared.span.from.value()),
    shared.needs.period_at(shared.span.until.value()),
  )

  require shared.is_all_shared_time()

  claim first <= last and shared.is_accounted_for_before(first, [])
  claim every count: Rational {
    if shared.is_too_close(count) { shared.needs.period_at(count) <= last }
  }

  periods_keep_order(shared.needs, shared.span.from.value(), shared.span.until.value())
  prove every count: Rational {
    if shared.span.covers(count) { first <= shared.needs.period_at(count) <= last }
  }
}

// Whenever the pair is too close in this period, that's in the period's window and for this need.
spec fn Scene.has_period(self, period: Int, need: Need) -> Bool {
  opaque
  every count: Rational {
    if @is_too_close(count) and @needs.period_at(count) == period {
      @during(period).span.covers(count) and need.is_needed_on(count, @needs.terms)
    }
  }
}

proof fn period_is_window(shared: Scene, period: Int, need: Need) {
  spec (needs, scene) = (shared.needs, shared.during(period))

  require shared.is_all_shared_time(),
    needs.period_at(shared.span.from.value())
      <= period
      <= needs.period_at(shared.span.until.value())
  require every count: Rational {
    if needs.period_at(count) == period { need.is_needed_on(count, needs.terms) }
  }

  claim scene.span.from.value().is_at_most(scene.span.until.value())
    and scene.is_window(need)
    and shared.has_period(period, need)

  window_is_inside(needs, period, shared.span)
  prove every count: Rational {
    if scene.span.covers(count) { shared.a.span.covers(count) and shared.b.span.covers(count) }
  } by {
    order_is_transitive(shared.span.from.value(), scene.span.from.value(), count)
    order_is_transitive(count, scene.span.until.value(), shared.span.until.value())
  }

  prove every count: Rational {
    if count.is_between(scene.span.from.value(), scene.span.until.value())
        or (scene.span.from.value().equals(scene.span.until.value()) and scene.span.covers(count)) {
      need.is_needed_on(count, needs.terms)
    }
  } by {
    window_is_period(needs, period, shared.span, count)
  }

  prove every count: Rational {
    if shared.span.covers(count) and needs.period_at(count) == period { scene.span.covers(count) }
  }
}

spec fn end_by(found: [Violation], count: Rational) -> Bool {
  every violation in found { violation.window.span.until.value().is_at_most(count) }
}

proof fn still_end_by(found: [Violation], count: Rational, later: Rational) {
  require end_by(found, count), count.is_at_most(later)
  claim end_by(found, later)
}

proof fn period_has_violation(
  shared: Scene,
  period: Int,
  need: Need,
  found: [Violation],
  next: Violation,
) {
  require shared.is_accounted_for_before(period, found), shared.has_period(period, need)
  require shared.during(period).is_taken_in_by(next, need)
  require are_in_time_order(found), end_by(found, next.window.span.from.value())
  claim shared.is_accounted_for_before(period + 1, found + [next])
    and are_in_time_order(found + [next])
}

proof fn period_is_clear(
  shared: Scene,
  period: Int,
  need: Need,
  found: [Violation],
  closest: Approach,
) {
  require shared.is_accounted_for_before(period, found), shared.has_period(period, need)
  require shared.during(period).has_closest(closest),
    need.squared.value().is_at_most(closest.squared_distance.value())
  claim shared.is_accounted_for_before(period + 1, found)

  prove every count: Rational {
    if shared.is_too_close(count) { shared.needs.period_at(count) != period }
  }
}
