// Short ways to write values in tests.
import big { Integer }
import ./fraction { Fraction }
import ./motion { Mark, Point }
import ./need { Rule }
import ./route { Action, Cue }

pub fn number(text: Str) -> Fraction { Fraction.parse(text) else panic("not a number") }

pub fn ratio(top: Int, bottom: Int) -> Fraction {
  Fraction { numerator: Integer.from_int(top), denominator: Integer.from_int(bottom) }
}

pub fn mark(count: Str, x: Str, y: Str) -> Mark {
  Mark { count: number(count), place: Point { x: number(x), y: number(y) } }
}

pub fn is_point(point: Point, x: Str, y: Str) -> Bool {
  point.x.equals(number(x)) and point.y.equals(number(y))
}

pub fn cue(action: Action, count: Str, x: Str, y: Str) -> Cue {
  Cue { action, mark: mark(count, x, y) }
}

pub fn rule(from: Str, until: Str, distance: Str) -> Rule {
  Rule {
    from: number(from),
    until: number(until),
    distance: number(distance),
    partner: none,
    line: 1,
  }
}
