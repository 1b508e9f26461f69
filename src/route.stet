// Where one dancer is throughout a piece, given their cues.
import ./fraction { Fraction }
import ./motion { Mark, Motion, Point }
import ./rational { Rational }

// Each puts the dancer on a mark. They're off the floor before an `enter`, and after an `exit`.
pub type Action = at | enter | exit

pub data Cue { action: Action, mark: Mark }

// One steady motion, from one count until another, including both.
pub data Leg { from: Fraction, until: Fraction, motion: Motion } where not until.is_below(from)

// The dancer is off the floor on any count that no leg covers.
pub type Route { pub readonly legs: List<Leg> }
  claim every i in 1..@legs.size { @legs[i - 1].from.value().is_at_most(@legs[i].from.value()) }

pub spec fn Leg.covers(self, count: Rational) -> Bool {
  count.is_within(@from.value(), @until.value())
}

spec fn Leg.is_move(self, start: Mark, end: Mark) -> Bool {
  opaque
  @from == start.count
    and @motion.is_at(start.place, start.count.value())
    and @until == end.count
    and @motion.is_at(end.place, end.count.value())
}

spec fn Leg.is_hold(self, place: Point, from: Fraction, until: Fraction) -> Bool {
  opaque
  @from == from and @until == until and every count: Rational { @motion.is_at(place, count) }
}

// Joins a dancer's cues, which have to be in order, in a piece that runs from `start` to `end`.
// Unless the cues say that they enter or exit, they stand on their first mark from the start, and
// on their last mark to the end.
pub fn Route.of(cues: [Cue], start: Fraction, end: Fraction) -> Route {
  require cues.size > 0
  spec opening = cues[0]
  spec closing = cues[cues.size - 1]

  // The dancer is on the floor whenever they should be.
  claim if opening.action != :enter {
    any leg in result.legs { leg.is_hold(opening.mark.place, start, opening.mark.count) }
  }

  claim every i in 1..cues.size {
    if cues[i - 1].action != :exit {
      any leg in result.legs { leg.is_move(cues[i - 1].mark, cues[i].mark) }
    }
  }

  claim if closing.action != :exit {
    any leg in result.legs { leg.is_hold(closing.mark.place, closing.mark.count, end) }
  }

  // They're never anywhere else.
  claim every leg in result.legs {
    (opening.action != :enter and leg.is_hold(opening.mark.place, start, opening.mark.count))
      or (closing.action != :exit and leg.is_hold(closing.mark.place, closing.mark.count, end))
      or any i in 1..cues.size {
        cues[i - 1].action != :exit and leg.is_move(cues[i - 1].mark, cues[i].mark)
      }
  }

  // A hold is kept even if it takes no time. It's all that there is of a dancer who enters on the
  // piece's last count, or exits on its first.
  (first, last) = (cues[0], cues[cues.size - 1])
  var route = Route { legs: [] }
  if first.action != :enter {
    route.add(Leg.hold(first.mark.place, start, first.mark.count))
  }

  for i in 1..cues.size {
    if cues[i - 1].action != :exit { route.add(Leg.move(cues[i - 1].mark, cues[i].mark)) }
  }

  if last.action != :exit { route.add(Leg.hold(last.mark.place, last.mark.count, end)) }
  route
}

fn Route.add(edit self, take leg: Leg) {
  claim @legs == old @legs + [old leg]

  if @legs.last() is some(last) and leg.from.is_below(last.from) { panic("cues are out of order") }
  @legs.push(leg)
}

fn Leg.move(start: Mark, end: Mark) -> Leg {
  claim result.is_move(start, end)

  Leg { from: start.count, until: end.count, motion: Motion.between(start, end) }
}

fn Leg.hold(place: Point, from: Fraction, until: Fraction) -> Leg {
  claim result.is_hold(place, from, until)

  Leg { from, until, motion: Motion.standing(place) }
}
