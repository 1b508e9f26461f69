// Why checking a piece that's been cut to a passage is checking that passage of the whole piece.
part of conflict

spec fn is_cut_pair(cut: Pair, whole: Pair, passage: Passage) -> Bool {
  cut.a.is_cut_from(whole.a, passage)
    and cut.b.is_cut_from(whole.b, passage)
    and cut.terms == whole.terms
}

// Returns the leg of the whole route that this one was cut from.
spec fn source_of(leg: Leg, whole: Route, passage: Passage) -> Leg {
  whole.legs.first_where(source => leg.is_cut_from(source, passage)) else leg
}

// Returns what's left of this leg in the cut route.
spec fn rest_of(source: Leg, cut: Route, passage: Passage) -> Leg {
  cut.legs.first_where(leg => leg.is_cut_from(source, passage)) else source
}

proof fn has_source(leg: Leg, cut: Route, whole: Route, passage: Passage) {
  require cut.is_cut_from(whole, passage), cut.legs.has(leg)

  spec source = source_of(leg, whole, passage)
  claim whole.legs.has(source) and leg.is_cut_from(source, passage)
}

proof fn has_rest(source: Leg, cut: Route, whole: Route, passage: Passage, count: Rational) {
  require cut.is_cut_from(whole, passage),
    whole.legs.has(source),
    source.span.covers(count),
    passage.covers(count)

  spec rest = rest_of(source, cut, passage)
  claim cut.legs.has(rest) and rest.span.covers(count) and rest.motion == source.motion

  prove not source.is_outside(passage)
}

proof fn close_in_passage(cut: Pair, whole: Pair, passage: Passage, count: Rational) {
  require is_cut_pair(cut, whole, passage)
  claim cut.is_too_close(count) == (passage.covers(count) and whole.is_too_close(count))

  prove every a in whole.a.legs {
    every b in whole.b.legs {
      if passage.covers(count) and is_too_close(a, b, count, whole.terms) {
        cut.is_too_close(count)
      }
    }
  } by {
    has_rest(a, cut.a, whole.a, passage, count)
    has_rest(b, cut.b, whole.b, passage, count)
    prove is_too_close(rest_of(a, cut.a, passage), rest_of(b, cut.b, passage), count, cut.terms)
  }
}

proof fn no_closer_in_whole(
  cut: Pair,
  whole: Pair,
  passage: Passage,
  count: Rational,
  line: Violation,
) {
  require is_cut_pair(cut, whole, passage), passage.covers(count), cut.is_no_closer(count, line)
  claim whole.is_no_closer(count, line)

  prove every a in whole.a.legs {
    every b in whole.b.legs {
      if a.span.covers(count) and b.span.covers(count) {
        line.squared_distance.value().is_at_most(motion.squared_distance(a.motion, b.motion, count))
      }
    }
  } by {
    has_rest(a, cut.a, whole.a, passage, count)
    has_rest(b, cut.b, whole.b, passage, count)
  }
}

proof fn has_no_gap(passage: Passage, s: Rational, count: Rational, t: Rational) {
  require passage.covers(s), passage.covers(t), count.is_within(s, t) or count.is_within(t, s)
  claim passage.covers(count)

  (low, high) = if count.is_within(s, t) { (s, t) } else { (t, s) }
  if passage.from is some(from) { order_is_transitive(from.value(), low, count) }

  // The same goes for its other end.
  if passage.until is some(until) { order_is_transitive(count, high, until.value()) }
}

// A passage has no gaps, so it can't split an encounter in two.
proof fn same_encounters(cut: Pair, whole: Pair, passage: Passage, s: Rational, t: Rational) {
  require is_cut_pair(cut, whole, passage), passage.covers(s), passage.covers(t)
  claim cut.is_one_encounter(s, t) == whole.is_one_encounter(s, t)

  prove every count: Rational {
    if count.is_within(s, t) or count.is_within(t, s) {
      cut.is_too_close(count) == whole.is_too_close(count)
    }
  } by {
    has_no_gap(passage, s, count, t)              // So this count is in the passage too.
    close_in_passage(cut, whole, passage, count)  // Inside the passage, the cut changes nothing.
  }
}

proof fn happens_on_sources(
  line: Violation,
  a: Leg,
  b: Leg,
  whole_a: Leg,
  whole_b: Leg,
  terms: Terms,
  passage: Passage,
) {
  require a.is_cut_from(whole_a, passage),
    b.is_cut_from(whole_b, passage),
    line.happens(a, b, terms)
  claim line.happens(whole_a, whole_b, terms)
  claim passage.covers(line.count.value()) and passage.covers(line.witness)

  (count, witness) = (line.count.value(), line.witness)
  prove every other: Rational {
    is_too_close(a, b, other, terms)
      == (passage.covers(other) and is_too_close(whole_a, whole_b, other, terms))
  }

  prove if line.is_broken_between(witness, count, a, b, terms) {
    line.is_broken_between(witness, count, whole_a, whole_b, terms)
  }

  prove if line.is_broken_between(count, witness, a, b, terms) {
    line.is_broken_between(count, witness, whole_a, whole_b, terms)
  }
}

proof fn happens_in_whole(cut: Pair, whole: Pair, passage: Passage, line: Violation) {
  require is_cut_pair(cut, whole, passage), really_happens(line, cut, every_count())
  claim really_happens(line, whole, passage)

  prove every a in cut.a.legs {
    every b in cut.b.legs {
      if line.happens(a, b, cut.terms) { really_happens(line, whole, passage) }
    }
  } by {
    has_source(a, cut.a, whole.a, passage)
    has_source(b, cut.b, whole.b, passage)
    happens_on_sources(
      line,
      a,
      b,
      source_of(a, whole.a, passage),
      source_of(b, whole.b, passage),
      cut.terms,
      passage,
    )
  }
}

proof fn true_of_whole(cut: Pair, whole: Pair, passage: Passage, conflict: Conflict) {
  require is_cut_pair(cut, whole, passage), conflict.is_true_of(cut, every_count())
  claim conflict.is_true_of(whole, passage)

  lines = [conflict.closest] + conflict.others
  prove every line in lines { really_happens(line, whole, passage) } by {
    happens_in_whole(cut, whole, passage, line)
  }

  prove every count: Rational {
    if passage.covers(count) and whole.is_too_close(count) {
      whole.has_line_for(count, lines) and whole.is_no_closer(count, conflict.closest)
    }
  } by {
    close_in_passage(cut, whole, passage, count)
    no_closer_in_whole(cut, whole, passage, count, conflict.closest)
  }

  prove every line in lines {
    every later in lines {
      if cut.parts_between(line, later) { whole.parts_between(line, later) }
    }
  } by {
    same_encounters(cut, whole, passage, line.witness, later.witness)
  }
}

proof fn pair_is_cut(cut: Piece, whole: Piece, passage: Passage, first: Int, second: Int) {
  require is_cut_piece(cut, whole, passage), 0 <= first < second < whole.dancers.size
  claim is_cut_pair(pair_in(cut, first, second), pair_in(whole, first, second), passage)
}

pub proof fn passage_is_checked(conflicts: [Conflict], cut: Piece, whole: Piece, passage: Passage) {
  require is_cut_piece(cut, whole, passage), is_true_report(conflicts, cut, every_count())
  claim is_true_report(conflicts, whole, passage)

  size = cut.dancers.size
  prove every first in 0..size {
    every second in first + 1..size {
      if stay_apart(pair_in(cut, first, second), every_count()) {
        stay_apart(pair_in(whole, first, second), passage)
      }
    }
  } by {
    pair_is_cut(cut, whole, passage, first, second)
  }

  prove every conflict in conflicts {
    conflict.is_true_of(pair_in(whole, conflict.first, conflict.second), passage)
  } by {
    (first, second) = (conflict.first, conflict.second)
    true_of_whole(pair_in(cut, first, second), pair_in(whole, first, second), passage, conflict)
  }
}
