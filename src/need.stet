// How much room a pair needs, which their `with` and `reach` lines change during a piece.
part proofs/need

import ./fraction { Fraction }
import ./rational { Rational, order_is_transitive }
import ./span { Span }

// A `with` line, or a `reach` line if it has no partner.
pub data Rule {
  span: Span,
  distance: Fraction,
  partner: Text?,  // The key of their name.
  line: Int,
} where distance.numerator.sign() >= 0

// All that bears on one pair.
pub spec data Terms {
  spacing: Rational,
  withs: List<Rule>,
  first_reaches: List<Rule>,
  second_reaches: List<Rule>,
}

// What the pair needs on a count, as README.md gives it.
pub spec fn Terms.need_on(self, count: Rational) -> Rational {
  opaque
  zero = Rational { top: 0, bottom: 1 }
  first_reach = largest_on(@first_reaches, count) else zero
  second_reach = largest_on(@second_reaches, count) else zero
  largest_on(@withs, count) else @spacing.plus(first_reach).plus(second_reach)
}

// The largest distance of the rules that cover a count.
pub spec fn largest_on(rules: [Rule], count: Rational) -> Rational? {
  claim match result {
    some(largest) => (any rule in rules {
      rule.span.covers(count) and rule.distance.value() == largest
    })
      and every rule in rules {
        if rule.span.covers(count) { rule.distance.value().is_at_most(largest) }
      }
    none => every rule in rules { not rule.span.covers(count) }
  }

  last = rules.last() else return none
  earlier = largest_on(rules[..rules.size - 1], count)
  if last.span.covers(count) { larger(earlier, last.distance.value()) } else { earlier }
}

pub spec fn larger(earlier: Rational?, distance: Rational) -> Rational {
  if earlier is some(other) and not other.is_below(distance) { other } else { distance }
}

// A place where time is cut in two, just before a count or just after it. No count is on a cut, so
// each is in exactly one period, even where one rule ends and another begins.
data Cut { count: Fraction, is_after: Bool }

fn Cut.is_before(self, count: Fraction) -> Bool {
  claim result == @precedes(count.value())

  if @is_after { @count.is_below(count) } else { not count.is_below(@count) }
}

fn Cut.is_below(self, other: Cut) -> Bool {
  claim result == @is_under(other)

  if other.is_after { @is_before(other.count) } else { @count.is_below(other.count) }
}

// Distances are compared by their squares, so each need's is worked out just once.
pub data Need { distance: Fraction, squared: Fraction }

pub spec fn Need.is_needed_on(self, count: Rational, terms: Terms) -> Bool {
  @distance.value() == terms.need_on(count) and @squared.value() == @distance.value().squared()
}

// This is the need on each count between the span's ends, or on its one count if they're the same.
pub spec fn Need.is_needed_inside(self, span: Span, terms: Terms) -> Bool {
  opaque
  (from, until) = (span.from.value(), span.until.value())
  every count: Rational {
    if count.is_between(from, until) or (from.equals(until) and span.covers(count)) {
      @is_needed_on(count, terms)
    }
  }
}

// All of time, cut into periods in which a pair's need stays the same. Period 0 is before the first
// cut, and a pair with no rules has only that one.
pub type Needs {
  cuts: List<Cut>,
  by_period: List<Need>,
  widest: Size,  // The period with the largest need.
  pub readonly terms: ProofOnly<Terms>,
}
  claim are_rising(@cuts) and @by_period.size == @cuts.size + 1 and @widest < @by_period.size
  claim every count: Rational {
    @by_period[period_at(@cuts, count)].is_needed_on(count, @terms)
  }
  claim every need in @by_period {
    need.squared.value().is_at_most(@by_period[@widest].squared.value())
  }

pub spec fn Needs.period_at(self, count: Rational) -> Int { period_at(@cuts, count) }

// The part of a span that's in this period, with both its ends.
pub spec fn Needs.window_in(self, period: Int, span: Span) -> Span {
  (first, last) = (@period_at(span.from.value()), @period_at(span.until.value()))
  Span {
    from: if period > first and @cuts.get(period - 1) is some(cut) { cut.count } else { span.from },
    until: if period < last and @cuts.get(period) is some(cut) { cut.count } else { span.until },
  }
}

pub fn Needs.of(
  spacing: Fraction,
  withs: [Rule],
  first_reaches: [Rule],
  second_reaches: [Rule],
) -> Needs {
  spec terms = Terms { spacing: spacing.value(), withs, first_reaches, second_reaches }
  claim result.terms == terms

  cuts = in_order(cuts_of(withs) + cuts_of(first_reaches) + cuts_of(second_reaches))
  agreed = largest_by_period(withs, cuts)
  first = largest_by_period(first_reaches, cuts)
  second = largest_by_period(second_reaches, cuts)
  var by_period = List<Need>(), widest: Size = 0
  for period in 0..cuts.size + 1 {
    invariant by_period.size == period and (widest < period or widest == 0)
    invariant every count: Rational {
      if period_at(cuts, count) < period {
        by_period[period_at(cuts, count)].is_needed_on(count, terms)
      }
    }

    invariant every need in by_period {
      need.squared.value().is_at_most(by_period[widest].squared.value())
    }

    distance =
      agreed[period] else with_reach(with_reach(copy spacing, first[period]), second[period])
    by_period.push(Need { squared: distance.squared(), distance })
    if by_period[widest].squared.is_below(by_period[period].squared) { widest = period }
  }

  Needs { cuts, by_period, widest, terms: proof_only(terms) }
}

pub fn Needs.period_of(self, count: Fraction) -> Int {
  claim result == @period_at(count.value())

  period_of(@cuts, count)
}

pub fn Needs.during(self, period: Int) -> read Need {
  claim every count: Rational {
    if @period_at(count) == period { result.is_needed_on(count, @terms) }
  }

  @by_period[period]
}

pub fn Needs.on(self, count: Fraction) -> read Need {
  claim result.is_needed_on(count.value(), @terms)

  @during(@period_of(count))
}

pub fn Needs.largest(self) -> read Need {
  claim every count: Rational {
    @terms.need_on(count).squared().is_at_most(result.squared.value())
  }

  @during(@widest)
}

// The count at which this period gives way to the next. It may be in either of them.
pub fn Needs.end_of(self, period: Int) -> read Fraction { @cuts[period].count }

fn period_of(cuts: [Cut], count: Fraction) -> Int {
  proved require are_rising(cuts)
  claim result == period_at(cuts, count.value())

  proof cuts_before(cuts, count.value())
  period = cuts.partition_point(cut => cut.is_before(count))

  // The search stops at the first cut that isn't before the count.
  prove if period < cuts.size { not cuts[period].precedes(count.value()) }
  period
}

fn cuts_of(rules: [Rule]) -> List<Cut> {
  claim every rule in rules { has_edges(result, rule) }

  rules.map(rule => Cut { count: rule.span.from, is_after: false })
    + rules.map(rule => Cut { count: rule.span.until, is_after: true })
}

// Leaves out repeats, so that no period is empty. The sort isn't proved for a comparison of big
// numbers, so its order is checked.
fn in_order(take cuts: List<Cut>) -> List<Cut> {
  claim are_rising(result)
  claim every cut in old cuts { has_cut(result, cut.count.value(), cut.is_after) }

  cuts.sort_with((a, b) => a.is_below(b))
  var distinct = List<Cut>()
  for i, cut in cuts {
    invariant every k in 0..i { has_cut(distinct, cuts[k].count.value(), cuts[k].is_after) }

    if distinct.is_empty() or distinct[distinct.size - 1].is_below(cut) {
      proof one_more_cut(distinct, cut)
      distinct.push(cut)
    } else {
      if cut.is_below(distinct[distinct.size - 1]) { panic("the cuts aren't sorted") }
    }
  }

  distinct
}

fn largest_by_period(rules: [Rule], cuts: [Cut]) -> List<Fraction?> {
  proved require are_rising(cuts) and every rule in rules { has_edges(cuts, rule) }
  claim result.size == cuts.size + 1
  claim every count: Rational {
    value_of(result[period_at(cuts, count)]) == largest_on(rules, count)
  }

  var largest: List<Fraction?> = List.filled(cuts.size + 1, none)
  for i, rule in rules {
    invariant every count: Rational {
      value_of(largest[period_at(cuts, count)]) == largest_on(rules[..i], count)
    }

    (first, last) = (period_of(cuts, rule.span.from), period_of(cuts, rule.span.until))
    prove every count: Rational {
      rule.span.covers(count) == (first <= period_at(cuts, count) <= last)
    } by {
      covers_its_periods(cuts, rule, count)
    }

    raise(edit largest, first, last, rule.distance)
  }

  largest
}

fn raise(edit largest: [Fraction?], first: Int, last: Int, distance: Fraction) {
  claim every period, before in old largest {
    value_of(largest[period])
      == if first <= period <= last {
        larger(value_of(before), distance.value())
      } else {
        value_of(before)
      }
  }

  for period in first..last + 1 {
    if largest[period] is some(other) and not other.is_below(distance) { continue }
    largest[period] = distance
  }
}

fn with_reach(take distance: Fraction, reach: Fraction?) -> Fraction {
  claim result.value()
    == (old distance).value().plus(value_of(reach) else Rational { top: 0, bottom: 1 })

  if reach is some(more) { distance.plus(more) } else { distance }
}
