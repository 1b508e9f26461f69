import ./display
import ./helpers { cue, is_point, number, rule, span_of }
import ./need { Rule }
import ./passage { Passage }
import ./piece { Dancer }
import ./route { Cue, Route }
import ./violation { Side }

// The piece runs from count 0 to count 10, with a spacing of 1. The rules are the first dancer's,
// and each dancer's key is their position.
fn conflicts_of(
  cast: [List<Cue>],
  rules: [Rule] = [],
  passage: Passage = Passage {},
) -> List<Conflict> {
  span = span_of("0", "10")
  var dancers = List<Dancer>()
  for i, cues in cast {
    route = Route.of(cues, span)
    dancers.push(Dancer { name: "", key: "{i}", route, rules: if i == 0 { rules } else { [] } })
  }

  find_conflicts(excerpt.cut_piece(Piece { spacing: number("1"), span, dancers }, passage))
}

fn standing(x: Str, y: Str) -> List<Cue> { [cue(:at, "0", x, y)] }

fn are_on(violations: [Violation], counts: [Str]) -> Bool {
  violations.size == counts.size
    and every i in 0..counts.size { violations[i].count.equals(number(counts[i])) }
}

test "pairs are listed by when they're closest, and then in the dancers' order" {
  walker: List<Cue> = [cue(:at, "0", "0", "0"), cue(:at, "10", "10", "0")]
  found = conflicts_of([standing("8", "0.5"), standing("3", "0.5"), standing("3", "-0.5"), walker])
  expect found.map(conflict => (conflict.first, conflict.second)) == [(1, 3), (2, 3), (0, 3)]
}

test "a pair is listed once, with the closest of its approaches" {
  walker: List<Cue> = [
    cue(:at, "0", "-5", "0.5"),
    cue(:at, "2", "5", "0.5"),
    cue(:at, "3", "5", "0.25"),
    cue(:at, "5", "-5", "0.25"),
    cue(:at, "7", "5", "0.25"),
  ]
  [conflict] = conflicts_of([standing("0", "0"), walker]) else panic("expected one pair")
  expect conflict.closest.count.equals(number("4"))  // Count 6 is as close, but later.
  expect is_point(conflict.closest.second_place, "0", "0.25")
  expect are_on(conflict.others, ["1", "6"])
}

test "two dancers who only stand can be too close" {
  expect conflicts_of([standing("0", "0"), standing("0.6", "0.79")]).size == 1
  expect conflicts_of([standing("0", "0"), standing("0.6", "0.8")]).is_empty()
}

// Returns the other encounters of a dancer who steps from 0.5 away to `x` away, and back.
fn others_after_step_to(x: Str) -> List<Violation> {
  stepper: List<Cue> = [cue(:at, "1", "0.5", "0"), cue(:at, "2", x, "0"), cue(:at, "3", "0.5", "0")]
  conflicts_of([standing("0", "0"), stepper])[0].others
}

test "an encounter only ends once the pair has the spacing again" {
  expect others_after_step_to("0.999").is_empty()
  expect are_on(others_after_step_to("1"), ["3"])
}

test "an exit ends an encounter" {
  visitor: List<Cue> = [cue(:exit, "2", "0.5", "0"), cue(:enter, "3", "0.25", "0")]
  [conflict] = conflicts_of([standing("0", "0"), visitor]) else panic("expected one pair")
  expect conflict.closest.count.equals(number("3")) and are_on(conflict.others, ["0"])
}

fn partnered(from: Str, until: Str, distance: Str) -> Rule {
  Rule { ..rule(from, until, distance), partner: "1" }
}

// Returns the side, the count and the need of each line for a dancer and one who stands at (0, 0).
fn lines_for(
  cues: List<Cue>,
  rules: [Rule],
  passage: Passage = Passage {},
) -> List<(Side, Text, Text)> {
  conflicts_of([standing("0", "0"), cues], rules, passage)
    .flat_map(conflict => [conflict.closest] + conflict.others)
    .map(line => (line.side, display.exact(line.count), display.exact(line.need)))
}

// Walks along y = 0, and is at (0, 0) on count 5.
fn passing() -> List<Cue> { [cue(:at, "0", "-5", "0"), cue(:at, "10", "5", "0")] }

test "a with line excuses only its own pair" {
  cast = [standing("0", "0"), standing("0.5", "0"), standing("0", "0.5")]
  found = conflicts_of(cast, [partnered("0", "10", "0.5")])
  expect found.map(conflict => (conflict.first, conflict.second)) == [(0, 2), (1, 2)]
}

test "a with line excuses only its own counts" {
  expect lines_for(passing(), [partnered("4", "6", "0")]).is_empty()
  expect lines_for(passing(), [partnered("4.001", "5.5", "0")])
    == [(:just_after, "5.5", "1"), (:just_before, "4.001", "1")]
}

test "a pair that's too close on a with line's edge too is closest on that count" {
  stopping: List<Cue> = [cue(:at, "0", "5", "0"), cue(:at, "5", "0.25", "0")]
  expect lines_for(stopping, [partnered("5", "10", "0.5")]) == [(:on, "5", "0.5")]
  expect lines_for(stopping, [partnered("5", "10", "0.25")]) == [(:just_before, "5", "1")]
}

test "an encounter goes on through a change of need, even at precisely the smaller one" {
  // They're 1 apart on counts 4 and 6, where the reach still applies.
  expect lines_for(passing(), [rule("0", "4", "1"), rule("6", "9", "1")]) == [(:on, "5", "1")]

  // Here they have the spacing for an instant, or a little longer.
  expect lines_for(passing(), [rule("0", "3.999", "1")]) == [(:on, "5", "1"), (:on, "3.999", "2")]
  expect lines_for(passing(), [partnered("0", "3.999", "2"), rule("3", "4", "0")]).size == 2
}

test "two rules that share only an instant both apply then" {
  rules = [partnered("0", "5", "0"), partnered("5", "10", "0.1")]
  expect lines_for(passing(), rules) == [(:on, "5", "0.1")]
}

test "nobody is too close just before they enter, or just after they exit" {
  visitor: List<Cue> = [cue(:enter, "2", "0", "0"), cue(:exit, "3", "0", "0")]
  expect lines_for(visitor, [partnered("2", "3", "0")]).is_empty()
}

fn from_count(count: Str) -> Passage { Passage { from: number(count) } }
fn up_to_count(count: Str) -> Passage { Passage { until: number(count) } }

test "an encounter that a passage cuts through is closest at the cut" {
  expect lines_for(passing(), [], from_count("5.5")) == [(:on, "5.5", "1")]
  expect lines_for(passing(), [], up_to_count("13/3")) == [(:on, "13/3", "1")]

  // They have precisely the spacing on counts 4 and 6.
  expect lines_for(passing(), [], each(from_count("6"), up_to_count("4"))).is_empty()
}

test "a pair that keeps its distance is closest on the passage's first count" {
  expect lines_for(standing("0.5", "0"), [], from_count("3")) == [(:on, "3", "1")]
  expect lines_for(standing("0.5", "0"), [], from_count("-3")) == [(:on, "0", "1")]
}

test "no line is for just before a passage, or just after it" {
  lift = [partnered("4.5", "5.5", "0")]
  expect lines_for(passing(), lift, from_count("4.5")) == [(:just_after, "5.5", "1")]
  expect lines_for(passing(), lift, up_to_count("5.5")) == [(:just_before, "4.5", "1")]
  expect lines_for(passing(), lift, from_count("5.5")) == [(:just_after, "5.5", "1")]
  expect lines_for(passing(), lift, up_to_count("4.5")) == [(:just_before, "4.5", "1")]
}

test "a reach that ends on a passage's first count still applies on that count" {
  expect lines_for(passing(), [rule("0", "7", "2")], from_count("7")) == [(:on, "7", "3")]
}

test "a passage has to share a count with the piece, and one is enough" {
  near = standing("0.5", "0")
  expect lines_for(near, [], from_count("10")) == [(:on, "10", "1")]
  expect lines_for(near, [], up_to_count("0")) == [(:on, "0", "1")]
  expect lines_for(
    near,
    [],
    each(from_count("10.001"), up_to_count("-0.001")),
  ) fails :outside_piece(_)
}
