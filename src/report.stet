// Words the report.
import ./conflict { Conflict }
import ./display
import ./motion { Point }
import ./piece { Piece }
import ./violation { Violation }

pub fn conflict_text(piece: Piece, conflict: Conflict) -> Text {
  (first, second) = (piece.dancers[conflict.first].name, piece.dancers[conflict.second].name)
  var text = "{first} and {second}\n  closest {violation_text(conflict.closest, first, second)}\n"
  for other in conflict.others { text.add("  also {violation_text(other, first, second)}\n") }
  text + "\n"
}

pub fn summary_text(piece: Piece, conflict_count: Int) -> Text {
  verdict = match conflict_count {
    0 => "No pair comes"
    1 => "1 pair comes"
    else => "{conflict_count} pairs come"
  }

  dancers = piece.dancers.size.with_noun("dancer", "dancers")
  "Checked {dancers}. {verdict} closer than {display.exact(piece.spacing)}.\n"
}

fn violation_text(violation: Violation, first: Str, second: Str) -> Text {
  count = display.rounded(violation.count)
  distance = display.rounded_root(violation.squared_distance)
  first_place = point_text(violation.first_place)
  second_place = point_text(violation.second_place)
  "on count {count}, {distance} apart: {first} at {first_place}, {second} at {second_place}"
}

fn point_text(point: Point) -> Text { "({display.rounded(point.x)}, {display.rounded(point.y)})" }
