// Cuts a piece down to a passage, so that checking what's left is checking the passage.
import ./passage { Passage, Problem }
import ./piece { Dancer, Piece }
import ./rational { Rational, order_is_transitive }

// The dancers, their rules and the spacing are the same, and so are their moves in the passage.
pub spec fn is_cut_piece(cut: Piece, whole: Piece, passage: Passage) -> Bool {
  cut.spacing == whole.spacing
    and cut.dancers.size == whole.dancers.size
    and every i, dancer in whole.dancers { is_cut_dancer(cut.dancers[i], dancer, passage) }
}

pub spec fn is_cut_dancer(cut: Dancer, whole: Dancer, passage: Passage) -> Bool {
  cut.name == whole.name
    and cut.key == whole.key
    and cut.rules == whole.rules
    and cut.route.is_cut_from(whole.route, passage)
}

spec fn share_a_count(piece: Piece, passage: Passage) -> Bool {
  piece.span is some(span) and any count: Rational { span.covers(count) and passage.covers(count) }
}

// Returns the piece with nobody on the floor outside the passage. The rules are kept whole.
pub fn cut_piece(take piece: Piece, passage: Passage) -> Piece {
  claim if succeeds { is_cut_piece(result, old piece, passage) }
  claim succeeds == (passage.is_whole_piece() or share_a_count(old piece, passage))
  claim if passage.is_whole_piece() { succeeds and identical(result, old piece) }

  if passage.is_whole_piece() { return piece }
  whole = piece.span else fail Problem.no_dancers
  span = passage.part_of(whole) else fail Problem.outside_piece(whole)
  dancers = piece.dancers.map(dancer => cut_dancer(dancer, passage))
  Piece { spacing: piece.spacing, span, dancers }
}

fn cut_dancer(dancer: Dancer, passage: Passage) -> Dancer {
  claim is_cut_dancer(result, dancer, passage)

  Dancer {
    name: dancer.name,
    key: dancer.key,
    route: dancer.route.cut_to(passage),
    rules: dancer.rules,
  }
}
