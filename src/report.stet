// Words the report.
import ./conflict { Conflict }
import ./display { Style }
import ./fraction { Fraction }
import ./motion { Point }
import ./passage { Passage }
import ./piece { Piece }
import ./violation { Side, Violation }

pub fn conflict_text(piece: Piece, conflict: Conflict, style: Style) -> Text {
  (first, second) = (piece.dancers[conflict.first].name, piece.dancers[conflict.second].name)
  var text = "{first} and {second}\n"
  text.add("  closest {violation_text(conflict.closest, first, second, piece.spacing, style)}\n")
  for other in conflict.others {
    text.add("  also {violation_text(other, first, second, piece.spacing, style)}\n")
  }

  text + "\n"
}

pub fn summary_text(piece: Piece, passage: Passage, conflict_count: Int) -> Text {
  verdict = match conflict_count {
    0 => "No pair comes"
    1 => "1 pair comes"
    else => "{conflict_count.with_commas()} pairs come"
  }

  dancers = piece.dancers.size.with_noun("dancer", "dancers")
  has_rules = piece.dancers.any(dancer => not dancer.rules.is_empty())
  limit = if has_rules { "too close" } else { "closer than {display.exact(piece.spacing)}" }
  "Checked {dancers}{passage_text(passage)}. {verdict} {limit}.\n"
}

// Gives the counts that were asked for, even if they're beyond the piece.
fn passage_text(passage: Passage) -> Text {
  match (passage.from, passage.until) {
    (some(from), some(until)) => " from count {display.exact(from)} to count {display.exact(until)}"
    (some(from), none) => " from count {display.exact(from)}"
    (none, some(until)) => " up to count {display.exact(until)}"
    (none, none) => ""
  }
}

fn violation_text(
  violation: Violation,
  first: Str,
  second: Str,
  spacing: Fraction,
  style: Style,
) -> Text {
  moment = "{side_text(violation.side)} count {style.number(violation.count)}"
  distance = style.square_root(violation.squared_distance)
  need = if violation.need.equals(spacing) {
    ""
  } else {
    " (needs {display.exact(violation.need)})"
  }

  first_place = point_text(violation.first_place, style)
  second_place = point_text(violation.second_place, style)
  "{moment}, {distance} apart{need}: {first} at {first_place}, {second} at {second_place}"
}

table side_text(side: Side) -> Str {
  :on          => "on"
  :just_before => "just before"
  :just_after  => "just after"
}

fn point_text(point: Point, style: Style) -> Text {
  "({style.number(point.x)}, {style.number(point.y)})"
}
