// Why a window's closest approach stands for all of the window in which the pair is too close.
part of violation

// Two dancers on one leg each, during a span.
spec data Scene { a: Leg, b: Leg, span: Span, needs: Needs }

spec fn Scene.distance(self, count: Rational) -> Rational {
  squared_distance(@a.motion, @b.motion, count)
}

spec fn Scene.is_too_close(self, count: Rational) -> Bool {
  is_too_close(@a, @b, count, @needs.terms)
}

// Both legs cover this time, and this is the need in it, except perhaps on its two end counts.
spec fn Scene.is_window(self, need: Need) -> Bool {
  opaque
  need.is_needed_inside(@span, @needs.terms) and every count: Rational {
    if @span.covers(count) { @a.span.covers(count) and @b.span.covers(count) }
  }
}

// What `closest_approach` claims of its result.
spec fn Scene.has_closest(self, closest: Approach) -> Bool {
  (best, least) = (closest.count.value(), closest.squared_distance.value())
  @span.covers(best) and least.equals(@distance(best)) and every count: Rational {
    if @span.covers(count) { least.is_at_most(@distance(count)) }
  }
}

spec fn Scene.is_taken_in_by(self, violation: Violation, need: Need) -> Bool {
  opaque
  every count: Rational {
    if @span.covers(count) and need.is_needed_on(count, @needs.terms) and @is_too_close(count) {
      violation.takes_in(count, @a, @b, @needs.terms)
    }
  }
}

spec fn is_close_at_end(end: Rational, a: Leg, b: Leg, need: Need, terms: Terms) -> Bool {
  distance = squared_distance(a.motion, b.motion, end)
  distance.is_below(terms.need_on(end).squared()) and distance.is_at_most(need.squared.value())
}

spec fn Scene.beside(self, count: Rational, toward: Rational, need: Need) -> Rational {
  count_beside(@a.motion, @b.motion, count, toward, need.squared.value())
}

spec fn Scene.witness_for(self, side: Side, count: Rational, need: Need) -> Rational {
  match side {
    :on => count
    :just_before => @beside(count, @span.from.value(), need)
    :just_after => @beside(count, @span.until.value(), need)
  }
}

// The pair is too close on this count, both for the count's own need and for the window's.
spec fn Scene.is_witness(self, count: Rational, need: Need) -> Bool {
  @span.covers(count) and @is_too_close(count) and @distance(count).is_below(need.squared.value())
}

// What `violation_at` fills in.
spec fn Violation.describes(self, closest: Approach, scene: Scene, need: Need) -> Bool {
  (count, terms) = (@count.value(), scene.needs.terms)
  @count == closest.count
    and @squared_distance == closest.squared_distance
    and scene.a.motion.is_at(@first_place, count)
    and scene.b.motion.is_at(@second_place, count)
    and (@side == :on) == @squared_distance.value().is_below(terms.need_on(count).squared())
    and (@side == :on or (@side == :just_before) == scene.span.from.value().is_below(count))
    and @need.value() == (if @side == :on { terms.need_on(count) } else { need.distance.value() })
    and @witness == scene.witness_for(@side, count, need)
    and @window.span == scene.span
    and @window.starts_too_close
      == is_close_at_end(scene.span.from.value(), scene.a, scene.b, need, terms)
    and @window.ends_too_close
      == is_close_at_end(scene.span.until.value(), scene.a, scene.b, need, terms)
}

proof fn inside_window(scene: Scene, need: Need, s: Rational, count: Rational, t: Rational) {
  require scene.is_window(need), scene.span.covers(s), scene.span.covers(t)
  require count.is_between(s, t) or count.is_between(t, s)
  claim scene.span.covers(count) and scene.a.span.covers(count) and scene.b.span.covers(count)
  claim need.is_needed_on(count, scene.needs.terms)

  (low, high) = if count.is_between(s, t) { (s, t) } else { (t, s) }
  order_is_transitive(scene.span.from.value(), low, count)
  order_is_transitive(count, high, scene.span.until.value())
}

proof fn still_too_close(scene: Scene, count: Rational, same: Rational) {
  require scene.is_too_close(count), count.equals(same)
  claim scene.is_too_close(same)

  same_need(scene.needs, count, same)
  motion.same_count(scene.a.motion, scene.b.motion, count, same)
  order_is_transitive(scene.a.span.from.value(), count, same)
  order_is_transitive(scene.b.span.from.value(), count, same)
  order_is_transitive(same, count, scene.a.span.until.value())
  order_is_transitive(same, count, scene.b.span.until.value())
}

proof fn close_on_the_way(scene: Scene, need: Need, witness: Rational, end: Rational) {
  require scene.is_window(need), scene.is_witness(witness, need), scene.span.covers(end)
  require is_close_at_end(end, scene.a, scene.b, need, scene.needs.terms)
  claim stay_too_close(scene.a, scene.b, witness, end, scene.needs.terms)

  prove scene.is_too_close(end)
  prove every count: Rational {
    if count.is_within(witness, end) or count.is_within(end, witness) { scene.is_too_close(count) }
  } by {
    if witness.equals(count) {
      still_too_close(scene, witness, count)
    } else if end.equals(count) {
      still_too_close(scene, end, count)  // The ends have their own needs, unlike what's between.
    } else {
      inside_window(scene, need, witness, count, end)
      motion.close_in_between(
        scene.a.motion,
        scene.b.motion,
        witness,
        count,
        end,
        need.squared.value(),
      )
    }
  }
}

// If the pair is beyond the window's need at an end, they have that need a little inside it too.
proof fn parts_on_the_way(scene: Scene, need: Need, witness: Rational, end: Rational) {
  require scene.is_window(need), scene.is_witness(witness, need), scene.span.covers(end)
  require not is_close_at_end(end, scene.a, scene.b, need, scene.needs.terms)
  claim not stay_too_close(scene.a, scene.b, witness, end, scene.needs.terms)

  limit = need.squared.value()
  if limit.is_below(scene.distance(end)) {
    if witness.equals(end) {
      motion.same_count(scene.a.motion, scene.b.motion, witness, end)
      equals_compare_alike(scene.distance(witness), scene.distance(end), limit)
    }

    beside = scene.beside(end, witness, need)
    motion.beside_is_alike(scene.a.motion, scene.b.motion, end, witness, limit)
    inside_window(scene, need, witness, beside, end)
    prove not scene.is_too_close(beside)
  } else {
    prove not scene.is_too_close(end)
  }
}

proof fn end_is_judged(scene: Scene, need: Need, witness: Rational, end: Rational) {
  spec is_close = is_close_at_end(end, scene.a, scene.b, need, scene.needs.terms)

  require scene.is_window(need), scene.is_witness(witness, need), scene.span.covers(end)

  claim stay_too_close(scene.a, scene.b, witness, end, scene.needs.terms) == is_close

  if is_close {
    close_on_the_way(scene, need, witness, end)
  } else {
    parts_on_the_way(scene, need, witness, end)
  }
}

// A pair that's nearer than the window's need on one count breaks it for a while beside that count.
proof fn broken_beside(scene: Scene, need: Need, violation: Violation, toward: Rational) {
  spec (count, witness) = (violation.count.value(), violation.witness)
  spec (a, b, terms) = (scene.a, scene.b, scene.needs.terms)

  require scene.is_window(need),
    scene.span.covers(count),
    scene.span.covers(toward),
    not count.equals(toward)
  require scene.distance(count).is_below(need.squared.value())
  require witness == scene.beside(count, toward, need),
    violation.need.value() == need.distance.value()

  claim scene.is_witness(witness, need) and violation.is_broken_on(witness, a, b, terms)
  claim need.squared.value() == violation.need.value().squared()
  claim if toward.is_below(count) { witness.is_below(count) } else { count.is_below(witness) }
  claim violation.is_broken_between(witness, count, a, b, terms)
    and violation.is_broken_between(count, witness, a, b, terms)

  motion.beside_is_alike(a.motion, b.motion, count, toward, need.squared.value())
  inside_window(scene, need, count, witness, toward)
  prove every other: Rational {
    if other.is_between(witness, count) or other.is_between(count, witness) {
      violation.is_broken_on(other, a, b, terms)
    }
  } by {
    inside_window(scene, need, count, other, witness)
    motion.close_in_between(a.motion, b.motion, count, other, witness, need.squared.value())
  }
}

proof fn violation_happens(scene: Scene, need: Need, closest: Approach, violation: Violation) {
  require scene.is_window(need),
    scene.has_closest(closest),
    violation.describes(closest, scene, need)
  require closest.squared_distance.value().is_below(need.squared.value())
  claim violation.happens(scene.a, scene.b, scene.needs.terms)
    and scene.is_witness(violation.witness, need)

  (count, least) = (closest.count.value(), closest.squared_distance.value())
  equals_compare_alike(least, scene.distance(count), need.squared.value())
  equals_compare_alike(least, scene.distance(count), scene.needs.terms.need_on(count).squared())
  order_is_transitive(scene.span.from.value(), count, scene.span.until.value())
  prove scene.a.span.covers(count) and scene.b.span.covers(count)
  prove scene.is_too_close(count) == (violation.side == :on)
  if violation.side == :just_before {
    broken_beside(scene, need, violation, scene.span.from.value())
  } else if violation.side == :just_after {
    prove not need.is_needed_on(count, scene.needs.terms)
    prove not scene.span.from.value().equals(scene.span.until.value())
    equals_compare_alike(count, scene.span.from.value(), scene.span.until.value())
    broken_beside(scene, need, violation, scene.span.until.value())
  }
}

proof fn violation_is_found(scene: Scene, need: Need, closest: Approach, violation: Violation) {
  require scene.is_window(need),
    scene.has_closest(closest),
    violation.describes(closest, scene, need)
  require closest.squared_distance.value().is_below(need.squared.value())
  claim violation.is_found_on(scene.a, scene.b, scene.needs.terms)
    and scene.is_taken_in_by(violation, need)

  violation_happens(scene, need, closest, violation)
  prove every count: Rational {
    if count.equals(violation.witness) { scene.is_too_close(count) }
  } by {
    still_too_close(scene, violation.witness, count)
  }

  end_is_judged(scene, need, violation.witness, scene.span.from.value())
  end_is_judged(scene, need, violation.witness, scene.span.until.value())
  prove every count: Rational {
    if scene.span.covers(count)
        and need.is_needed_on(count, scene.needs.terms)
        and scene.is_too_close(count) {
      violation.takes_in(count, scene.a, scene.b, scene.needs.terms)
    }
  } by {
    close_on_the_way(scene, need, violation.witness, count)
  }
}
