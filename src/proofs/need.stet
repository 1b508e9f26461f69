// Why a pair's need is the same throughout each period.
part of need

spec fn value_of(distance: Fraction?) -> Rational? { (try distance).value() }

spec fn Cut.precedes(self, count: Rational) -> Bool {
  if @is_after { @count.value().is_below(count) } else { @count.value().is_at_most(count) }
}

spec fn Cut.is_under(self, other: Cut) -> Bool {
  opaque
  if other.is_after {
    @precedes(other.count.value())
  } else {
    @count.value().is_below(other.count.value())
  }
}

spec fn are_rising(cuts: [Cut]) -> Bool {
  every j in 0..cuts.size {
    every i in 0..j { cuts[i].is_under(cuts[j]) }
  }
}

spec fn period_at(cuts: [Cut], count: Rational) -> Int {
  opaque

  claim 0 <= result <= cuts.size

  cuts.find_where(cut => not cut.precedes(count)) else cuts.size
}

spec fn Cut.is_at(self, count: Rational, is_after: Bool) -> Bool {
  opaque
  @count.value().equals(count) and @is_after == is_after
}

spec fn has_cut(cuts: [Cut], count: Rational, is_after: Bool) -> Bool {
  any cut in cuts { cut.is_at(count, is_after) }
}

spec fn has_edges(cuts: [Cut], rule: Rule) -> Bool {
  has_cut(cuts, rule.span.from.value(), false) and has_cut(cuts, rule.span.until.value(), true)
}

proof fn one_more_cut(cuts: [Cut], next: Cut) {
  require are_rising(cuts), cuts.is_empty() or cuts[cuts.size - 1].is_under(next)
  claim are_rising(cuts + [next]) and next.is_at(next.count.value(), next.is_after)

  prove every i in 0..cuts.size { cuts[i].is_under(next) }
}

proof fn cuts_before(cuts: [Cut], count: Rational) {
  require are_rising(cuts)
  claim every i in 0..cuts.size { cuts[i].precedes(count) == (i < period_at(cuts, count)) }

  period = period_at(cuts, count)
  prove every i in period + 1..cuts.size { not cuts[i].precedes(count) }
}

proof fn cut_before(cuts: [Cut], i: Int, count: Rational) {
  require are_rising(cuts), 0 <= i < cuts.size
  claim cuts[i].precedes(count) == (i < period_at(cuts, count))

  cuts_before(cuts, count)
}

proof fn periods_rise(cuts: [Cut], s: Rational, t: Rational) {
  require are_rising(cuts), s.is_at_most(t)
  claim period_at(cuts, s) <= period_at(cuts, t)

  i = period_at(cuts, t)
  if i < period_at(cuts, s) { cut_before(cuts, i, s) }
}

// A count that's beyond one of a rule's edges is on the other side of that edge's cut.
proof fn cut_divides(cuts: [Cut], edge: Rational, is_after: Bool, count: Rational) {
  require are_rising(cuts), has_cut(cuts, edge, is_after)
  require if is_after { edge.is_below(count) } else { count.is_below(edge) }
  claim period_at(cuts, count) != period_at(cuts, edge)

  if cuts.find_where(cut => cut.is_at(edge, is_after)) is some(i) {
    cut_before(cuts, i, edge)
    cut_before(cuts, i, count)
    rational.equals_compare_alike(cuts[i].count.value(), edge, count)
  }
}

proof fn covers_its_periods(cuts: [Cut], rule: Rule, count: Rational) {
  spec (from, until) = (rule.span.from.value(), rule.span.until.value())

  require are_rising(cuts), has_edges(cuts, rule)

  claim rule.span.covers(count)
    == (period_at(cuts, from) <= period_at(cuts, count) <= period_at(cuts, until))

  if count.is_below(from) {
    cut_divides(cuts, from, false, count)
    periods_rise(cuts, count, from)
  } else if until.is_below(count) {
    periods_rise(cuts, until, count)
  }
}

pub proof fn periods_keep_order(needs: Needs, s: Rational, t: Rational) {
  require s.is_at_most(t)
  claim needs.period_at(s) <= needs.period_at(t)

  periods_rise(needs.cuts, s, t)
}

// What a pair needs doesn't depend on how the count is written.
pub proof fn same_need(needs: Needs, s: Rational, t: Rational) {
  require s.equals(t)
  claim needs.terms.need_on(s) == needs.terms.need_on(t)

  periods_rise(needs.cuts, s, t)
  periods_rise(needs.cuts, t, s)
}

pub proof fn window_is_inside(needs: Needs, period: Int, span: Span) {
  spec window = needs.window_in(period, span)
  spec (from, until) = (span.from.value(), span.until.value())
  spec (start, end) = (window.from.value(), window.until.value())

  require from.is_at_most(until), needs.period_at(from) <= period <= needs.period_at(until)

  claim from.is_at_most(start) and start.is_at_most(end) and end.is_at_most(until)

  cuts = needs.cuts
  if period > needs.period_at(from) {
    cut_before(cuts, period - 1, from)
    cut_before(cuts, period - 1, until)
  }

  if period < needs.period_at(until) {
    cut_before(cuts, period, until)
    if period > 0 { prove cuts[period - 1].is_under(cuts[period]) }
  }
}

// A window has the counts of its period, and perhaps its two ends besides.
pub proof fn window_is_period(needs: Needs, period: Int, span: Span, count: Rational) {
  spec window = needs.window_in(period, span)
  spec (from, until) = (span.from.value(), span.until.value())
  spec (start, end) = (window.from.value(), window.until.value())

  require from.is_at_most(until), needs.period_at(from) <= period <= needs.period_at(until)

  claim if span.covers(count) and needs.period_at(count) == period { window.covers(count) }

  claim if count.is_between(start, end) or (start.equals(end) and window.covers(count)) {
    needs.period_at(count) == period
  }

  cuts = needs.cuts
  if from.is_at_most(count) { periods_rise(cuts, from, count) }
  if period > 0 { cut_before(cuts, period - 1, count) }
  if period < cuts.size { cut_before(cuts, period, count) }
}
