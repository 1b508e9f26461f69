// Why the legs that violation.stet skips can't hide a violation, and why what it finds is in order.
part of violation

spec fn ends_before(a: Leg, b: Leg) -> Bool { a.until.value().is_below(b.from.value()) }

proof fn never_together(a: Leg, b: Leg, terms: Terms) {
  require ends_before(a, b) or ends_before(b, a)
  claim keep_apart(a, b, terms)
}

proof fn starts_later(route: Route, i: Int, j: Int) {
  require 0 <= i <= j < route.legs.size
  claim route.legs[i].from.value().is_at_most(route.legs[j].from.value())
}

// Two legs share the time from the later of their starts until the earlier of their ends.
proof fn shared_time(a: Leg, b: Leg, from: Rational, until: Rational, count: Rational) {
  require from
    == if a.from.value().is_below(b.from.value()) { b.from.value() } else { a.from.value() }
  require until
    == if a.until.value().is_below(b.until.value()) { a.until.value() } else { b.until.value() }
  claim (a.covers(count) and b.covers(count)) == count.is_within(from, until)

  if count.is_within(from, until) { order_is_transitive(a.from.value(), from, count) }
}

spec fn Violation.is_on(self, leg: Leg) -> Bool {
  opaque
  leg.from.value().is_at_most(@window.from.value())
    and @window.until.value().is_at_most(leg.until.value())
}

// Violations on a route's next leg come after those on its earlier legs.
proof fn appended_in_order(found: [Violation], more: [Violation], route: Route, next: Int) {
  require 0 <= next < route.legs.size, are_in_time_order(found), are_in_time_order(more)
  require every violation in found {
    any i in 0..next { violation.is_on(route.legs[i]) }
  }

  require every violation in more { violation.is_on(route.legs[next]) }
  claim are_in_time_order(found + more)

  prove every violation in found {
    every later in more {
      every i in 0..next {
        if violation.is_on(route.legs[i]) { violation.is_over_by(later) }
      }
    }
  }
}
