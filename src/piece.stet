// The choreography that's checked.
import ./fraction { Fraction }
import ./need { Rule }
import ./rational { Rational, order_is_transitive }
import ./route { Cue, Route, are_in_order }
import ./span { Span }

// A dancer's lines. They can't become a route until the piece's first and last counts are known.
pub data Part { name: Text, key: Text, line: Int, cues: List<Cue> = [], rules: List<Rule> = [] }

// Two spellings of a name have the same `key`.
pub data Dancer { name: Text, key: Text, route: Route, rules: List<Rule> }

// A piece with no dancers has no counts, and so no `span`.
pub data Piece { spacing: Fraction, span: Span?, dancers: List<Dancer> }

spec fn Dancer.plays(self, part: Part) -> Bool {
  @name == part.name and @key == part.key and @rules == part.rules
}

spec fn has_count(parts: [Part], count: Fraction) -> Bool {
  any part in parts {
    any cue in part.cues { cue.mark.count == count }
  }
}

// The piece takes in every count that a dancer has, and is no longer than it has to be.
spec fn is_span(parts: [Part], span: Span) -> Bool {
  has_count(parts, span.from) and has_count(parts, span.until) and every part in parts {
    every cue in part.cues { span.covers(cue.mark.count.value()) }
  }
}

// Each part is one dancer, in the same order, with their own name and rules, and the route of their
// own cues, which follow on from each other.
pub spec fn Piece.is_made_of(self, parts: [Part]) -> Bool {
  opaque
  span = @span else return parts.is_empty() and @dancers.is_empty()
  @dancers.size == parts.size and is_span(parts, span) and every i, part in parts {
    are_in_order(part.cues)
      and @dancers[i].plays(part)
      and @dancers[i].route.follows(part.cues, span)
  }
}

pub fn Piece.of(spacing: Fraction, parts: [Part]) -> Piece {
  proved require every part in parts { part.cues.size > 0 and are_in_order(part.cues) }
  claim result.spacing == spacing and result.is_made_of(parts)

  if parts.is_empty() { return Piece { spacing, span: none, dancers: [] } }
  span = first_and_last_count(parts)
  var dancers = List<Dancer>()
  for i, part in parts {
    invariant dancers.size == i and every k in 0..i {
      dancers[k].plays(parts[k]) and dancers[k].route.follows(parts[k].cues, span)
    }

    route = Route.of(part.cues, span)
    dancers.push(Dancer { name: part.name, key: part.key, route, rules: part.rules })
  }

  Piece { spacing, span, dancers }
}

fn first_and_last_count(parts: [Part]) -> Span {
  proved require parts.size > 0 and parts[0].cues.size > 0
  claim is_span(parts, result)

  counts = parts.flat_map(part => part.cues.map(cue => cue.mark.count))
  extremes(counts)
}

fn extremes(counts: [Fraction]) -> Span {
  require counts.size > 0
  claim counts.has(result.from) and counts.has(result.until)
  claim every count in counts { result.covers(count.value()) }

  var first = counts[0], last = first
  for count in counts {
    if count.is_below(first) { first = count }
    if last.is_below(count) { last = count }
  }

  Span { from: first, until: last }
}
