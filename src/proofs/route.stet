// Why a dancer doesn't jump from one leg to the next.
part of route

spec fn Leg.starts_on(self, mark: Mark) -> Bool {
  opaque
  @from == mark.count and @motion.is_at(mark.place, mark.count.value())
}

// The leg is over before this mark, or else ends on it.
spec fn Leg.ends_by(self, mark: Mark) -> Bool {
  opaque
  @until.value().is_below(mark.count.value())
    or (@until == mark.count and @motion.is_at(mark.place, mark.count.value()))
}

proof fn still_over(leg: Leg, mark: Mark, later: Mark) {
  require leg.ends_by(mark), mark.count.value().is_below(later.count.value())
  claim leg.ends_by(later)
}

proof fn legs_join(earlier: Leg, joint: Mark, later: Leg) {
  require earlier.ends_by(joint), later.starts_on(joint)
  claim earlier.leads_to(later)

  prove every count: Rational {
    if earlier.covers(count) and later.covers(count) { earlier.motion.meets(later.motion, count) }
  } by {
    motion.meet_on_mark(earlier.motion, later.motion, joint, count)
  }
}
