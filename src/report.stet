// Words the report.
import ./conflict { Conflict }
import ./display { Style }
import ./motion { Point }
import ./piece { Piece }
import ./violation { Violation }

pub fn conflict_text(piece: Piece, conflict: Conflict, style: Style) -> Text {
  (first, second) = (piece.dancers[conflict.first].name, piece.dancers[conflict.second].name)
  var text = "{first} and {second}\n"
  text.add("  closest {violation_text(conflict.closest, first, second, style)}\n")
  for other in conflict.others {
    text.add("  also {violation_text(other, first, second, style)}\n")
  }

  text + "\n"
}

pub fn summary_text(piece: Piece, conflict_count: Int) -> Text {
  verdict = match conflict_count {
    0 => "No pair comes"
    1 => "1 pair comes"
    else => "{conflict_count.with_commas()} pairs come"
  }

  dancers = piece.dancers.size.with_noun("dancer", "dancers")
  "Checked {dancers}. {verdict} closer than {display.exact(piece.spacing)}.\n"
}

fn violation_text(violation: Violation, first: Str, second: Str, style: Style) -> Text {
  count = style.number(violation.count)
  distance = style.square_root(violation.squared_distance)
  first_place = point_text(violation.first_place, style)
  second_place = point_text(violation.second_place, style)
  "on count {count}, {distance} apart: {first} at {first_place}, {second} at {second_place}"
}

fn point_text(point: Point, style: Style) -> Text {
  "({style.number(point.x)}, {style.number(point.y)})"
}
