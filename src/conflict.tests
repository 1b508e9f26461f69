import ./helpers { cue, is_point, number }
import ./piece { Dancer }
import ./route { Cue }

// The piece runs from count 0 to count 10, with a spacing of 1.
fn conflicts_of(dancers: [List<Cue>]) -> List<Conflict> {
  routes = dancers.map(cues => Route.of(cues, number("0"), number("10")))
  find_conflicts(Piece {
    spacing: number("1"),
    dancers: routes.map(route => Dancer { name: "", route }),
  })
}

fn standing(x: Str, y: Str) -> List<Cue> { [cue(:at, "0", x, y)] }

fn are_on(violations: [Violation], counts: [Str]) -> Bool {
  violations.size == counts.size
    and every i in 0..counts.size { violations[i].count.equals(number(counts[i])) }
}

test "pairs are listed by when they're closest, and then in the dancers' order" {
  walker: List<Cue> = [cue(:at, "0", "0", "0"), cue(:at, "10", "10", "0")]
  found = conflicts_of([standing("8", "0.5"), standing("3", "0.5"), standing("3", "-0.5"), walker])
  expect found.map(conflict => (conflict.first, conflict.second)) == [(1, 3), (2, 3), (0, 3)]
}

test "a pair is listed once, with the closest of its approaches" {
  walker: List<Cue> = [
    cue(:at, "0", "-5", "0.5"),
    cue(:at, "2", "5", "0.5"),
    cue(:at, "3", "5", "0.25"),
    cue(:at, "5", "-5", "0.25"),
    cue(:at, "7", "5", "0.25"),
  ]
  [conflict] = conflicts_of([standing("0", "0"), walker]) else panic("expected one pair")
  expect conflict.closest.count.equals(number("4"))  // Count 6 is as close, but later.
  expect is_point(conflict.closest.second_place, "0", "0.25")
  expect are_on(conflict.others, ["1", "6"])
}

test "two dancers who only stand can be too close" {
  expect conflicts_of([standing("0", "0"), standing("0.6", "0.79")]).size == 1
  expect conflicts_of([standing("0", "0"), standing("0.6", "0.8")]).is_empty()
}

// Returns the other encounters of a dancer who steps from 0.5 away to `x` away, and back.
fn others_after_step_to(x: Str) -> List<Violation> {
  stepper: List<Cue> = [cue(:at, "1", "0.5", "0"), cue(:at, "2", x, "0"), cue(:at, "3", "0.5", "0")]
  conflicts_of([standing("0", "0"), stepper])[0].others
}

test "an encounter only ends once the pair has the spacing again" {
  expect others_after_step_to("0.999").is_empty()
  expect are_on(others_after_step_to("1"), ["3"])
}

test "an exit ends an encounter" {
  visitor: List<Cue> = [cue(:exit, "2", "0.5", "0"), cue(:enter, "3", "0.25", "0")]
  [conflict] = conflicts_of([standing("0", "0"), visitor]) else panic("expected one pair")
  expect conflict.closest.count.equals(number("3")) and are_on(conflict.others, ["0"])
}
