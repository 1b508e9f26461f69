// These tests draw pieces and passages, and compare the command's report with the model's.
import big { Integer }
import server/scenarios
import ./command { expect_answer_of_model, with_tool }
import ./model { Dancer, Limits, Line, Number, Rule, Spot }
import ./model_file

// A small floor and few counts, so that ties, shared counts and near misses are common.
type Small = Int where 0 <= it <= 4
type Bottom = Int where 1 <= it <= 2
type Step { wait: Small, x: Small, y: Small, bottom: Bottom, toggles: Small }
type Steps = List<Step> where 1 <= it.size <= 5
pub type Cast = List<Steps> where 2 <= it.size <= 4

// Takes a small number n to n * factor + offset.
pub data Stretch { factor: Number = Number(1), offset: Number = Number(0) }

fn Stretch.of(self, number: Number) -> Number { number.mul(@factor).add(@offset) }

fn lines_of(steps: [Step], time: Stretch, floor: Stretch) -> List<Line> {
  var lines = List<Line>(), thirds = -3, is_off = steps[0].toggles == 4
  for step in steps {
    thirds += step.wait + 1
    keyword = if is_off { "enter" } else if step.toggles == 3 { "exit" } else { "at" }
    is_off = keyword == "exit"
    spot = Spot { x: floor.of(Number(step.x - 1, step.bottom)), y: floor.of(Number(step.y - 1)) }
    lines.push(Line { keyword, count: time.of(Number(thirds, 3)), spot })
  }

  lines
}

pub fn piece_of(cast: Cast, spacing: Number, time: Stretch, floor: Stretch) -> model.Piece {
  var dancers = List<Dancer>()
  for i, steps in cast {
    dancers.push(Dancer { name: "D{i}", lines: lines_of(steps, time, floor) })
  }

  model.Piece { spacing, dancers }
}

pub fn file_of(piece: model.Piece) -> Text {
  var file = "spacing {piece.spacing.fraction_text()}\n"
  for dancer in piece.dancers {
    file.add("dancer {dancer.name}\n")
    for line in dancer.lines {
      numbers = [line.count, line.spot.x, line.spot.y].map(number => number.fraction_text())
      file.add("{line.keyword} {numbers.join(" ")}\n")
    }

    for rule in dancer.rules {
      numbers = [rule.from, rule.to, rule.distance].map(number => number.fraction_text()).join(" ")
      file.add(match rule.partner {
        some(partner) => "with {numbers} {piece.dancers[partner].name.lower_ascii()}\n"
        none => "reach {numbers}\n"
      })
    }
  }

  file
}

fn expect_both_styles(piece: model.Piece) {
  with_tool(() => {
    for is_exact in [false, true] {
      expect_answer_of_model(file_of(piece), piece, is_exact: is_exact)
    }
  })
}

test "the report matches a plain model's" (cast: Cast, halves: Small) with scenarios {
  expect_both_styles(piece_of(cast, Number(halves + 1, 2), Stretch {}, Stretch {}))
}

// Multiples of 1/2000 are often halfway between two thousandths.
table Magnitude         | top: Str                                  | bottom: Str {
  halves_of_thousandths | "1"                                       | "2000"
  sevenths              | "1000"                                    | "7"
  tiny                  | "1"                                       | "100000000000000000000000000000000000000003"
  near_64_bits          | "9223372036854775807"                     | "1"
  huge                  | "340282366920938463463374607431768211507" | "13"
}

fn Magnitude.number(self) -> Number {
  Number.of(
    Integer.parse_decimal(@top) else panic("not a number"),
    Integer.parse_decimal(@bottom) else panic("not a number"),
  )
}

type Sign = Int where -1 <= it <= 1
type Scale { factor: Magnitude, offset: Magnitude, sign: Sign }

fn Scale.stretch(self) -> Stretch {
  Stretch { factor: @factor.number(), offset: @offset.number().mul(Number(@sign)) }
}

// Many pairs are at precisely the unnudged spacing, so a nudge puts them just inside or outside.
test "the report matches a plain model's on huge and tiny numbers" (
  cast: Cast,
  halves: Small,
  time: Scale,
  floor: Scale,
  nudge: Sign,
) with scenarios {
  spacing =
    Number(halves + 1, 2).add(Magnitude.tiny.number().mul(Number(nudge))).mul(floor.factor.number())
  expect_both_styles(piece_of(cast, spacing, time.stretch(), floor.stretch()))
}

type Thirds = Int where 0 <= it <= 8

// A `with` or `reach` line. Its counts are thirds, as the dancers' are, or halfway between two.
type DrawnRule {
  dancer: Small,
  partner: Small,
  from: Thirds,
  length: Thirds,
  halves: Small,
  bottom: Bottom,
}

pub type DrawnRules = List<DrawnRule> where 1 <= it.size <= 8

pub fn with_rules(
  take piece: model.Piece,
  rules: [DrawnRule],
  time: Stretch,
  unit: Number,
) -> model.Piece {
  size = piece.dancers.size
  for rule in rules {
    (dancer, partner) = (rule.dancer % size, rule.partner % size)
    from = Number(rule.from - 3, 3)
    piece.dancers[dancer].rules.push(Rule {
      from: time.of(from),
      to: time.of(from.add(Number(rule.length + 1, 3 * rule.bottom))),
      distance: Number(rule.halves, 2).mul(unit),
      partner: if partner == dancer { none } else { partner },
    })
  }

  piece
}

test "the report matches a plain model's with partners and props" (
  cast: Cast,
  halves: Small,
  rules: DrawnRules,
) with scenarios {
  piece = piece_of(cast, Number(halves, 2), Stretch {}, Stretch {})
  expect_both_styles(with_rules(piece, rules, Stretch {}, Number(1)))
}

test "the report matches a plain model's with partners and props, on huge and tiny numbers" (
  cast: Cast,
  rules: DrawnRules,
  time: Scale,
  floor: Scale,
  nudge: Sign,
) with scenarios {
  unit = Number(1).add(Magnitude.tiny.number().mul(Number(nudge))).mul(floor.factor.number())
  piece = piece_of(cast, unit, time.stretch(), floor.stretch())
  expect_both_styles(with_rules(piece, rules, time.stretch(), unit))
}

// Generated pieces seldom put a pair at precisely a need on the count where it changes. Here B is a
// whole distance from A on each count, and the rules begin and end on those counts.
test "the report matches a plain model's for two rules on whole counts" with scenarios {
  lines = each("at 0 -2 0\nat 4 2 0", "at 0 0 0\nat 2 2 0\nat 4 0 0", "enter 1 1 0\nexit 3 1 0")
  kinds = ["with COUNTS 0 A", "with COUNTS 1 A", "with COUNTS 2 A", "reach COUNTS 1"]
  (first, second) = (each(kinds), each(kinds))
  with_tool(() => {
    for counts in ["0 1", "0 2", "1 2", "1 3"] {
      for other_counts in ["0 1", "1 2", "1 4", "2 3", "3 4"] {
        rules = "{first.replace("COUNTS", counts)}\n{second.replace("COUNTS", other_counts)}"
        file = "spacing 1\ndancer A\nat 0 0 0\ndancer B\n{lines}\n{rules}"
        expect_answer_of_model(file, model_file.read(file))
      }
    }
  })
}

// A passage's counts are on the dancers' thirds, or halfway between two, and may be off either end.
type Sixths = Int where 0 <= it <= 24

// These are the passage, and the two that are open at one end.
fn limits_of(start: Sixths, length: Sixths, time: Stretch) -> List<Limits> {
  (from, to) = (time.of(Number(start - 6, 6)), time.of(Number(start + length - 6, 6)))
  [Limits { from, to }, Limits { from }, Limits { to }]
}

test "a passage's report matches a plain model's" (
  cast: Cast,
  halves: Small,
  rules: DrawnRules?,
  start: Sixths,
  length: Sixths,
) with scenarios {
  plain = piece_of(cast, Number(halves + 1, 2), Stretch {}, Stretch {})
  piece = with_rules(plain, rules else [], Stretch {}, Number(1))
  with_tool(() => {
    for limits in limits_of(start, length, Stretch {}) {
      expect_answer_of_model(file_of(piece), piece, limits)
    }
  })
}

test "a passage's exact report matches a plain model's on huge and tiny counts" (
  cast: Cast,
  rules: DrawnRules?,
  time: Scale,
  start: Sixths,
  length: Sixths,
) with scenarios {
  plain = piece_of(cast, Number(2), time.stretch(), Stretch {})
  piece = with_rules(plain, rules else [], time.stretch(), Number(1))
  with_tool(() => {
    for limits in limits_of(start, length, time.stretch()) {
      expect_answer_of_model(file_of(piece), piece, limits, is_exact: true)
    }
  })
}

// Here a passage often ends just where a rule does, a dancer exits or the pair has what it needs.
test "a passage's report matches a plain model's for a rule on whole counts" with scenarios {
  lines = each("at 0 -2 0\nat 4 2 0", "at 0 0 0\nat 2 2 0\nat 4 0 0", "exit 1 0 0\nenter 3 1 0")
  kind = each("with COUNTS 0 A", "with COUNTS 1 A", "with COUNTS 2 A", "reach COUNTS 1")
  rule = kind.replace("COUNTS", each("0 2", "1 2", "1 3", "2 4"))
  piece = model_file.read("spacing 1\ndancer A\nat 0 0 0\ndancer B\n{lines}\n{rule}")
    else panic("not a piece")
  with_tool(() => {
    for from in -1..=4 {
      for to in from + 1..=5 {
        limits = Limits { from: Number(from), to: Number(to) }
        expect_answer_of_model(file_of(piece), piece, limits)
      }
    }
  })
}
