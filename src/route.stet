// Where one dancer is throughout a piece, given their cues.
part proofs/route

import ./fraction { Fraction }
import ./motion { Mark, Motion, Point }
import ./passage { Passage }
import ./rational { Rational, equal_is_transitive, order_is_transitive }
import ./span { Span }

// Each puts the dancer on a mark. They're off the floor before an `enter`, and after an `exit`.
pub type Action = at | enter | exit

pub data Cue { action: Action, mark: Mark }

// One steady motion, and the counts that it lasts for.
pub data Leg { span: Span, motion: Motion } where not span.until.is_below(span.from)

// The dancer is off the floor on any count that no leg covers.
pub type Route { pub readonly legs: List<Leg> }
  // The legs are in order, and the dancer is never in two places at once.
  claim every j in 0..@legs.size {
    every i in 0..j { @legs[i].leads_to(@legs[j]) }
  }

// This leg is over when the later one begins. If they share that instant, they agree on the place.
pub spec fn Leg.leads_to(self, later: Leg) -> Bool {
  @span.until.value().is_at_most(later.span.from.value()) and @agrees_with(later)
}

pub spec fn Leg.agrees_with(self, other: Leg) -> Bool {
  opaque
  every count: Rational {
    if @span.covers(count) and other.span.covers(count) { @motion.meets(other.motion, count) }
  }
}

// Each count is later than the one before, and the dancer enters just when they've left.
pub spec fn are_in_order(cues: [Cue]) -> Bool {
  every i in 1..cues.size {
    cues[i - 1].mark.count.value().is_below(cues[i].mark.count.value())
      and (cues[i - 1].action == :exit) == (cues[i].action == :enter)
  }
}

spec fn Leg.is_move(self, start: Mark, end: Mark) -> Bool {
  opaque
  @span.from == start.count
    and @motion.is_at(start.place, start.count.value())
    and @span.until == end.count
    and @motion.is_at(end.place, end.count.value())
}

spec fn Leg.is_hold(self, place: Point, span: Span) -> Bool {
  opaque
  @span == span and every count: Rational { @motion.is_at(place, count) }
}

// Unless the cues say that the dancer enters or exits, they stand on their first mark from the
// start of the piece, and on their last mark to the end.
spec fn Leg.is_opening_hold(self, cues: [Cue], piece: Span) -> Bool {
  cues.first() is some(cue)
    and cue.action != :enter
    and @is_hold(cue.mark.place, Span { from: piece.from, until: cue.mark.count })
}

spec fn Leg.is_closing_hold(self, cues: [Cue], piece: Span) -> Bool {
  cues.last() is some(cue)
    and cue.action != :exit
    and @is_hold(cue.mark.place, Span { from: cue.mark.count, until: piece.until })
}

spec fn Leg.is_one_of_the_moves(self, cues: [Cue]) -> Bool {
  any i in 1..cues.size {
    cues[i - 1].action != :exit and @is_move(cues[i - 1].mark, cues[i].mark)
  }
}

// The route is made of just the moves and holds that these cues call for, in a piece with this
// span.
pub spec fn Route.follows(self, cues: [Cue], piece: Span) -> Bool {
  opaque
  opening = cues.first() else return false
  closing = cues[cues.size - 1]

  // The dancer is on the floor whenever they should be.
  has_opening = opening.action == :enter or any leg in @legs { leg.is_opening_hold(cues, piece) }
  has_closing = closing.action == :exit or any leg in @legs { leg.is_closing_hold(cues, piece) }
  has_moves = every i in 1..cues.size {
    if cues[i - 1].action != :exit {
      any leg in @legs { leg.is_move(cues[i - 1].mark, cues[i].mark) }
    }
  }

  // They're never anywhere else.
  has_nothing_else = every leg in @legs {
    leg.is_opening_hold(cues, piece)
      or leg.is_one_of_the_moves(cues)
      or leg.is_closing_hold(cues, piece)
  }

  has_opening and has_moves and has_closing and has_nothing_else
}

// Joins a dancer's cues, in a piece with this span.
pub fn Route.of(cues: [Cue], piece: Span) -> Route {
  require cues.size > 0
  proved require are_in_order(cues)
  claim result.follows(cues, piece)

  // A hold is kept even if it takes no time. It's all that there is of a dancer who enters on the
  // piece's last count, or exits on its first.
  (first, last) = (cues[0], cues[cues.size - 1])
  var route = Route { legs: [] }
  if first.action != :enter {
    route.legs.push(Leg.hold(first.mark.place, Span { from: piece.from, until: first.mark.count }))
  }

  for i in 1..cues.size {
    invariant every leg in route.legs { leg.ends_by(cues[i - 1].mark) }
    invariant every leg in route.legs {
      leg.is_opening_hold(cues, piece) or leg.is_one_of_the_moves(cues)
    }

    invariant first.action == :enter or any leg in route.legs { leg.is_opening_hold(cues, piece) }
    invariant every k in 1..i {
      if cues[k - 1].action != :exit {
        any leg in route.legs { leg.is_move(cues[k - 1].mark, cues[k].mark) }
      }
    }

    (from, to) = (cues[i - 1].mark, cues[i].mark)
    prove every leg in route.legs { leg.ends_by(to) } by { still_over(leg, from, to) }
    if cues[i - 1].action != :exit { route.add(Leg.move(from, to), proof_only(from)) }
  }

  if last.action != :exit {
    hold = Leg.hold(last.mark.place, Span { from: last.mark.count, until: piece.until })
    route.add(hold, proof_only(last.mark))
  }

  route
}

// This is the same motion as the whole leg, on just those of its counts that are in the passage.
pub spec fn Leg.is_cut_from(self, whole: Leg, passage: Passage) -> Bool {
  opaque
  @motion == whole.motion and every count: Rational {
    @span.covers(count) == (passage.covers(count) and whole.span.covers(count))
  }
}

pub spec fn Leg.is_outside(self, passage: Passage) -> Bool {
  opaque
  every count: Rational { not (passage.covers(count) and @span.covers(count)) }
}

// This has all of the whole route that's in the passage, and nothing else.
pub spec fn Route.is_cut_from(self, whole: Route, passage: Passage) -> Bool {
  opaque
  (every leg in @legs {
    any source in whole.legs { leg.is_cut_from(source, passage) }
  })
    and every source in whole.legs {
      source.is_outside(passage) or any leg in @legs { leg.is_cut_from(source, passage) }
    }
}

// Returns the route of a dancer who is only on the floor during the passage. A leg that just
// touches the passage is kept for that instant, which may be all that there is of an entrance or an
// exit.
pub fn Route.cut_to(self, passage: Passage) -> Route {
  claim result.is_cut_from(self, passage)

  var legs = List<Leg>()
  for i, source in @legs {
    invariant every leg in legs {
      any k in 0..i { leg.is_cut_from(@legs[k], passage) }
    }

    // Nothing that's in the passage has been lost.
    invariant every k in 0..i {
      @legs[k].is_outside(passage) or any leg in legs { leg.is_cut_from(@legs[k], passage) }
    }

    next = source.cut_to(passage) else continue
    prove every leg in legs {
      every k in 0..i {
        if leg.is_cut_from(@legs[k], passage) { leg.leads_to(next) }
      }
    } by {
      cut_legs_join(leg, next, @legs[k], source, passage)
    }

    legs.push(next)
  }

  Route { legs }
}

fn Leg.cut_to(self, passage: Passage) -> Leg? {
  claim match result {
    some(leg) => leg.is_cut_from(self, passage)
    none => @is_outside(passage)
  }

  Leg { span: try passage.part_of(@span), motion: @motion }
}

fn Route.add(edit self, take leg: Leg, joint: ProofOnly<Mark>) {
  proved require leg.starts_on(joint) and every earlier in @legs { earlier.ends_by(joint) }
  claim @legs == old @legs + [old leg]

  prove every earlier in @legs { earlier.leads_to(leg) } by { legs_join(earlier, joint, leg) }
  @legs.push(leg)
}

fn Leg.move(start: Mark, end: Mark) -> Leg {
  claim result.is_move(start, end)
  claim result.starts_on(start) and result.ends_by(end)

  Leg { span: Span { from: start.count, until: end.count }, motion: Motion.between(start, end) }
}

fn Leg.hold(place: Point, take span: Span) -> Leg {
  claim result.is_hold(place, old span)
  claim result.starts_on(Mark { count: old span.from, place })
    and result.ends_by(Mark { count: old span.until, place })

  Leg { span, motion: Motion.standing(place) }
}
