// Picks out the `with` and `reach` lines that bear on one pair.
import ./need { Needs, Rule, Terms, largest_on }
import ./piece { Dancer, Piece }
import ./rational { Rational, order_is_transitive }

// Only the `with` lines that name the other dancer count, under either of the two.
pub spec fn terms_of(piece: Piece, first: Dancer, second: Dancer) -> Terms {
  Terms {
    spacing: piece.spacing.value(),
    withs: first.rules.filter(rule => rule.partner == second.key)
      + second.rules.filter(rule => rule.partner == first.key),
    first_reaches: first.rules.filter(rule => rule.partner is none),
    second_reaches: second.rules.filter(rule => rule.partner is none),
  }
}

pub fn needs_of(piece: Piece, first: Dancer, second: Dancer) -> Needs {
  claim result.terms == terms_of(piece, first, second)

  withs = rules_with(first, second) + rules_with(second, first)
  Needs.of(piece.spacing, withs, reaches_of(first), reaches_of(second))
}

fn rules_with(dancer: Dancer, other: Dancer) -> List<Rule> {
  dancer.rules.filter(rule => rule.partner == other.key)
}

fn reaches_of(dancer: Dancer) -> List<Rule> { dancer.rules.filter(rule => rule.partner is none) }

// Nothing calls the two proofs below, and they have to stay. They back what README.md says is
// proved of "The need", by saying what `terms_of` comes to in terms of the dancers' own lines.

spec fn is_with(dancer: Dancer, other: Dancer, count: Rational) -> Bool {
  any rule in dancer.rules { rule.partner == other.key and rule.span.covers(count) }
}

// No line about another pair or other counts can take away the spacing, or anyone's reach.
pub proof fn nobody_else_is_excused(piece: Piece, a: Dancer, b: Dancer, count: Rational) {
  spec (spacing, need) = (piece.spacing.value(), terms_of(piece, a, b).need_on(count))

  require not is_with(a, b, count), not is_with(b, a, count)

  claim spacing.is_at_most(need)
  claim every rule in a.rules + b.rules {
    if rule.partner is none and rule.span.covers(count) {
      spacing.plus(rule.distance.value()).is_at_most(need)
    }
  }

  terms = terms_of(piece, a, b)
  zero = Rational { top: 0, bottom: 1 }
  (first, second) = (
    largest_on(terms.first_reaches, count) else zero,
    largest_on(terms.second_reaches, count) else zero,
  )
  prove largest_on(terms.withs, count) is none
  rational.sum_has_room(spacing, zero, first, second)
  prove every rule in a.rules + b.rules {
    if rule.partner is none and rule.span.covers(count) {
      spacing.plus(rule.distance.value()).is_at_most(need)
    }
  } by {
    rational.sum_has_room(spacing, rule.distance.value(), first, second)
  }
}

// Partners need just the largest distance of their own lines, whatever the spacing or any reach.
pub proof fn partners_need_their_distance(piece: Piece, a: Dancer, b: Dancer, count: Rational) {
  spec need = terms_of(piece, a, b).need_on(count)
  spec theirs =
    a.rules.filter(rule => rule.partner == b.key) + b.rules.filter(rule => rule.partner == a.key)

  require is_with(a, b, count) or is_with(b, a, count)

  claim any rule in theirs { rule.span.covers(count) and rule.distance.value() == need }
  claim every rule in theirs {
    if rule.span.covers(count) { rule.distance.value().is_at_most(need) }
  }
}
