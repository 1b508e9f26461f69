// How much room a pair needs, which their `with` and `reach` lines change during a piece.
import ./fraction { Fraction }
import ./rational { Rational }

// A `with` line, or a `reach` line if it has no partner.
pub data Rule {
  from: Fraction,
  until: Fraction,
  distance: Fraction,
  partner: Text?,  // The key of their name.
  line: Int,
}

pub spec fn Rule.covers(self, count: Rational) -> Bool {
  count.is_within(@from.value(), @until.value())
}

// All that bears on one pair.
pub spec data Terms {
  spacing: Rational,
  withs: List<Rule>,
  first_reaches: List<Rule>,
  second_reaches: List<Rule>,
}

// What the pair needs on a count, as README.md gives it.
pub spec fn Terms.need_on(self, count: Rational) -> Rational {
  opaque
  zero = Rational { top: 0, bottom: 1 }
  first_reach = largest_on(@first_reaches, count) else zero
  second_reach = largest_on(@second_reaches, count) else zero
  largest_on(@withs, count) else @spacing.plus(first_reach).plus(second_reach)
}

// The largest distance of the rules that cover a count.
pub spec fn largest_on(rules: [Rule], count: Rational) -> Rational? {
  rule = rules.last() else return none
  earlier = largest_on(rules[..rules.size - 1], count)
  if not rule.covers(count) { return earlier }
  distance = rule.distance.value()
  if earlier is some(other) and not other.is_below(distance) { other } else { distance }
}

// A place where time is cut in two, just before a count or just after it. No count is on a cut, so
// each is in exactly one period, even where one rule ends and another begins.
data Cut { count: Fraction, is_after: Bool }

fn Cut.is_before(self, count: Fraction) -> Bool {
  if @is_after { @count.is_below(count) } else { not count.is_below(@count) }
}

fn Cut.is_below(self, other: Cut) -> Bool {
  if other.is_after { @is_before(other.count) } else { @count.is_below(other.count) }
}

// Distances are compared by their squares, so each need's is worked out just once.
pub data Need { distance: Fraction, squared: Fraction }

// All of time, cut into periods in which a pair's need stays the same. Period 0 is before the first
// cut, and a pair with no rules has only that one.
pub type Needs {
  cuts: List<Cut>,
  by_period: List<Need>,
  widest: Size,  // The period with the largest need.
  pub readonly terms: ProofOnly<Terms>,
}

pub fn Needs.of(
  spacing: Fraction,
  withs: [Rule],
  first_reaches: [Rule],
  second_reaches: [Rule],
) -> Needs {
  cuts = in_order(cuts_of(withs) + cuts_of(first_reaches) + cuts_of(second_reaches))
  agreed = largest_by_period(withs, cuts)
  first = largest_by_period(first_reaches, cuts)
  second = largest_by_period(second_reaches, cuts)
  var by_period = List<Need>(), widest: Size = 0
  for period in 0..cuts.size + 1 {
    distance =
      agreed[period] else with_reach(with_reach(copy spacing, first[period]), second[period])
    by_period.push(Need { squared: distance.squared(), distance })
    if by_period[widest].squared.is_below(by_period[period].squared) { widest = period }
  }

  spec terms = Terms { spacing: spacing.value(), withs, first_reaches, second_reaches }
  Needs { cuts, by_period, widest, terms: proof_only(terms) }
}

pub fn Needs.period_of(self, count: Fraction) -> Int { period_of(@cuts, count) }
pub fn Needs.during(self, period: Int) -> read Need { @by_period[period] }
pub fn Needs.on(self, count: Fraction) -> read Need { @during(@period_of(count)) }
pub fn Needs.largest(self) -> read Need { @during(@widest) }

// The count at which this period gives way to the next. It may be in either of them.
pub fn Needs.end_of(self, period: Int) -> read Fraction { @cuts[period].count }

fn period_of(cuts: [Cut], count: Fraction) -> Int {
  cuts.partition_point(cut => cut.is_before(count))
}

fn cuts_of(rules: [Rule]) -> List<Cut> {
  rules.map(rule => Cut { count: rule.from, is_after: false })
    + rules.map(rule => Cut { count: rule.until, is_after: true })
}

// Leaves out repeats, so that no period is empty.
fn in_order(take cuts: List<Cut>) -> List<Cut> {
  cuts.sort_with((a, b) => a.is_below(b))
  var distinct = List<Cut>()
  for cut in cuts {
    if distinct.is_empty() or distinct[distinct.size - 1].is_below(cut) { distinct.push(cut) }
  }

  distinct
}

fn largest_by_period(rules: [Rule], cuts: [Cut]) -> List<Fraction?> {
  var largest: List<Fraction?> = List.filled(cuts.size + 1, none)
  for rule in rules {
    for period in period_of(cuts, rule.from)..period_of(cuts, rule.until) + 1 {
      if largest[period] is some(other) and not other.is_below(rule.distance) { continue }
      largest[period] = rule.distance
    }
  }

  largest
}

fn with_reach(take distance: Fraction, reach: Fraction?) -> Fraction {
  if reach is some(more) { distance.plus(more) } else { distance }
}
