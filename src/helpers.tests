// Short ways to write values in tests.
import big { Integer }
import ./fraction { Fraction }
import ./motion { Mark, Point }
import ./need { Rule }
import ./route { Action, Cue }
import ./span { Span }

// All of Unicode's spaces, apart from the tab and the line breaks, which a dancer's name can't
// hold.
const spaces = " \u{a0}\u{1680}\u{2000}\u{2001}\u{2002}\u{2003}\u{2004}\u{2005}\u{2006}\u{2007}"
  + "\u{2008}\u{2009}\u{200a}\u{202f}\u{205f}\u{3000}"

type SpaceKind = Int where 0 <= it <= 16

// A run of spaces, for a test to draw.
pub data Spaces { kinds: List<SpaceKind> } where 1 <= kinds.size <= 3

pub fn Spaces.text(self) -> Text { @kinds.map(kind => "{spaces.char_list()[kind]}").join("") }

pub fn number(text: Str) -> Fraction { Fraction.parse(text) else panic("not a number") }

pub fn ratio(top: Int, bottom: Int) -> Fraction {
  Fraction { numerator: Integer.from_int(top), denominator: Integer.from_int(bottom) }
}

pub fn span_of(from: Str, until: Str) -> Span { Span { from: number(from), until: number(until) } }

pub fn mark(count: Str, x: Str, y: Str) -> Mark {
  Mark { count: number(count), place: Point { x: number(x), y: number(y) } }
}

pub fn is_point(point: Point, x: Str, y: Str) -> Bool {
  point.x.equals(number(x)) and point.y.equals(number(y))
}

pub fn cue(action: Action, count: Str, x: Str, y: Str) -> Cue {
  Cue { action, mark: mark(count, x, y) }
}

pub fn rule(from: Str, until: Str, distance: Str) -> Rule {
  Rule { span: span_of(from, until), distance: number(distance), partner: none, line: 1 }
}
