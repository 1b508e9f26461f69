// Finds the pairs in a piece that come too close.
part proofs/conflict, proofs/passage

import ./encounter { Pair, closest_of_each_encounter }
import ./excerpt { is_cut_piece }
import ./motion
import ./need { Terms }
import ./pair_rules { needs_of, terms_of }
import ./passage { Passage, every_count }
import ./piece { Piece }
import ./rational { Rational, order_is_transitive }
import ./route { Leg, Route }
import ./violation { Violation, find_violations, is_too_close }

// `first` and `second` are positions in the piece's list of dancers.
pub data Conflict {
  first: Size,
  second: Size,
  closest: Violation,
  others: List<Violation>,  // The closest moment of each other time that the pair is too close.
}

// The program's main promise, which `check_file` in main.stet claims of every report that it
// prints. README.md gives it as "The pairs", "A pair's lines" and "A passage".
pub spec fn is_true_report(conflicts: [Conflict], piece: Piece, passage: Passage) -> Bool {
  opaque
  size = piece.dancers.size
  misses_no_pair = every first in 0..size {
    every second in first + 1..size { is_listed_or_apart(conflicts, piece, first, second, passage) }
  }

  lists_only_true_conflicts = every conflict in conflicts {
    conflict.is_true_of_its_pair(piece, passage)
  }

  // So the size of the list is the number of pairs.
  lists_no_pair_twice = conflicts.all_distinct(conflict => (conflict.first, conflict.second))

  misses_no_pair and lists_only_true_conflicts and lists_no_pair_twice
}

spec fn is_listed_or_apart(
  conflicts: [Conflict],
  piece: Piece,
  first: Int,
  second: Int,
  passage: Passage,
) -> Bool {
  require 0 <= first < second < piece.dancers.size

  (any conflict in conflicts { conflict.first == first and conflict.second == second })
    or stay_apart(pair_in(piece, first, second), passage)
}

spec fn Conflict.is_true_of_its_pair(self, piece: Piece, passage: Passage) -> Bool {
  @first < @second < piece.dancers.size and @is_true_of(pair_in(piece, @first, @second), passage)
}

spec fn pair_in(piece: Piece, first: Int, second: Int) -> Pair {
  opaque

  require 0 <= first < second < piece.dancers.size

  (a, b) = (piece.dancers[first], piece.dancers[second])
  Pair { a: a.route, b: b.route, terms: terms_of(piece, a, b) }
}

// The two dancers keep what they need on every count of the passage, whole or not, that both are on
// the floor.
spec fn stay_apart(pair: Pair, passage: Passage) -> Bool {
  opaque
  every count: Rational {
    if passage.covers(count) { not pair.is_too_close(count) }
  }
}

// Each line really happens, and each encounter in the passage has just one line, for its closest
// approach there. The `closest` line is the closest of all.
spec fn Conflict.is_true_of(self, pair: Pair, passage: Passage) -> Bool {
  opaque
  lines = [@closest] + @others
  (every line in lines { really_happens(line, pair, passage) })
    and (every count: Rational {
      if passage.covers(count) and pair.is_too_close(count) {
        pair.has_line_for(count, lines) and pair.is_no_closer(count, @closest)
      }
    })
    and pair.has_no_encounter_twice_in(@others)
    and every other in @others {
      pair.parts_between(other, @closest) or pair.parts_between(@closest, other)
    }
}

// The dancers are too close at this moment, in these places, at this distance and with this need.
// Its count is in the passage, and so is the time just before or after it that it speaks of.
spec fn really_happens(line: Violation, pair: Pair, passage: Passage) -> Bool {
  passage.covers(line.count.value()) and passage.covers(line.witness) and any leg in pair.a.legs {
    any other in pair.b.legs { line.happens(leg, other, pair.terms) }
  }
}

// Returns the pairs in the order of their closest approach, with ties in the dancers' order.
// For a passage, cut the piece to it first, which `passage_is_checked` proves is enough.
pub fn find_conflicts(piece: Piece) -> List<Conflict> {
  claim is_true_report(result, piece, every_count())

  size = piece.dancers.size
  var conflicts = List<Conflict>()
  for first in 0..size {
    invariant conflicts.all_distinct(conflict => (conflict.first, conflict.second))
    invariant every conflict in conflicts { conflict.is_true_of_its_pair(piece, every_count()) }
    invariant every i in 0..first {
      every j in i + 1..size { is_listed_or_apart(conflicts, piece, i, j, every_count()) }
    }

    for second in first + 1..size {
      // None of this dancer's pairs so far has been missed.
      invariant every j in first + 1..second {
        is_listed_or_apart(conflicts, piece, first, j, every_count())
      }

      invariant every conflict in conflicts {
        conflict.first < first or (conflict.first == first and conflict.second < second)
      }

      if check_pair(piece, first, second) is some(conflict) { conflicts.push(conflict) }
    }
  }

  conflicts.sort_with((a, b) => a.closest.count.is_below(b.closest.count))
  conflicts
}

fn check_pair(piece: Piece, first: Size, second: Size) -> Conflict? {
  require first < second < piece.dancers.size
  spec pair = pair_in(piece, first, second)
  claim match result {
    some(conflict) => conflict.first == first
      and conflict.second == second
      and conflict.is_true_of(pair, every_count())
    none => stay_apart(pair, every_count())
  }

  (a, b) = (piece.dancers[first], piece.dancers[second])
  violations = find_violations(a.route, b.route, needs_of(piece, a, b))
  if violations.is_empty() { return none }
  var lines = closest_of_each_encounter(violations, proof_only(pair))
  prove every line in lines { really_happens(line, pair, every_count()) }
  position = find_closest(lines)
  proof closest_set_apart(lines, position, pair)  // The others are still in order without it.
  closest = lines.remove(position)
  proof closest_stands_for_all(closest, lines, pair)
  Conflict { first, second, closest, others: lines }
}

// Returns the position of the closest violation, or of the first if several tie.
fn find_closest(violations: [Violation]) -> Size {
  require violations.size > 0
  claim result < violations.size
  claim every other in violations { violations[result].is_as_close_as(other) }

  var closest: Size = 0
  for i in 1..violations.size {
    if violations[i].squared_distance.is_below(violations[closest].squared_distance) { closest = i }
  }

  closest
}
