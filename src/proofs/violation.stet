// Why the legs that violation.stet skips can't hide a violation.
part of violation

spec fn ends_before(a: Leg, b: Leg) -> Bool { a.until.value().is_below(b.from.value()) }

proof fn never_together(a: Leg, b: Leg, spacing: Rational) {
  require ends_before(a, b) or ends_before(b, a)
  claim keep_apart(a, b, spacing)
}

proof fn starts_later(route: Route, i: Int, j: Int) {
  require 0 <= i <= j < route.legs.size
  claim route.legs[i].from.value().is_at_most(route.legs[j].from.value())

  if i < j {
    order_is_transitive(
      route.legs[i].from.value(),
      route.legs[i].until.value(),
      route.legs[j].from.value(),
    )
  }
}

// Two legs share the time from the later of their starts until the earlier of their ends.
proof fn shared_time(a: Leg, b: Leg, from: Rational, until: Rational, count: Rational) {
  require from
    == if a.from.value().is_below(b.from.value()) { b.from.value() } else { a.from.value() }
  require until
    == if a.until.value().is_below(b.until.value()) { a.until.value() } else { b.until.value() }
  claim (a.covers(count) and b.covers(count)) == count.is_within(from, until)

  if count.is_within(from, until) { order_is_transitive(a.from.value(), from, count) }
}
