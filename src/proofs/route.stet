// Why a dancer doesn't jump from one leg to the next.
part of route

spec fn Leg.starts_on(self, mark: Mark) -> Bool {
  opaque
  @span.from == mark.count and @motion.is_at(mark.place, mark.count.value())
}

// The leg is over before this mark, or else ends on it.
spec fn Leg.ends_by(self, mark: Mark) -> Bool {
  opaque
  @span.until.value().is_below(mark.count.value())
    or (@span.until == mark.count and @motion.is_at(mark.place, mark.count.value()))
}

proof fn still_over(leg: Leg, mark: Mark, later: Mark) {
  require leg.ends_by(mark), mark.count.value().is_below(later.count.value())
  claim leg.ends_by(later)
}

proof fn legs_join(earlier: Leg, joint: Mark, later: Leg) {
  require earlier.ends_by(joint), later.starts_on(joint)
  claim earlier.leads_to(later)

  prove every count: Rational {
    if earlier.span.covers(count) and later.span.covers(count) {
      earlier.motion.meets(later.motion, count)
    }
  } by {
    motion.meet_on_mark(earlier.motion, later.motion, joint, count)
  }
}

// Legs only get shorter when they're cut, so they stay in order.
proof fn cut_legs_join(earlier: Leg, later: Leg, first: Leg, second: Leg, passage: Passage) {
  require earlier.is_cut_from(first, passage),
    later.is_cut_from(second, passage),
    first.leads_to(second)
  claim earlier.leads_to(later)

  (end, start) = (earlier.span.until.value(), later.span.from.value())
  prove earlier.span.covers(end) and later.span.covers(start)
  prove first.span.covers(end) and second.span.covers(start)
  order_is_transitive(end, first.span.until.value(), second.span.from.value())
  order_is_transitive(end, second.span.from.value(), start)
}
