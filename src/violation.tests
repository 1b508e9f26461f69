import ./helpers { cue, is_point, number, span_of }
import ./route { Cue }

// The piece runs from count 0 to count 10.
fn check(a: [Cue], b: [Cue], spacing: Str) -> List<Violation> {
  span = span_of("0", "10")
  find_violations(Route.of(a, span), Route.of(b, span), Needs.of(number(spacing), [], [], []))
}

test "dancers with different timing cross between counts" {
  across = [cue(:at, "0", "-7", "0"), cue(:at, "6", "11", "0")]
  down = [cue(:at, "2", "0", "10"), cue(:at, "3", "0", "-20")]
  [violation] = check(across, down, "0.1") else panic("expected one violation")
  expect violation.count.equals(number("7/3")) and violation.squared_distance.equals(number("0"))
  expect is_point(violation.first_place, "0", "0") and is_point(violation.second_place, "0", "0")
}

test "precisely the spacing passes, and anything closer fails" {
  // This passes (0, 0) at a distance of 0.5, at (0.3, 0.4).
  passing = [cue(:at, "0", "0.7", "0.1"), cue(:at, "10", "-0.5", "1")]
  standing = [cue(:at, "0", "0", "0")]
  expect check(passing, standing, "0.5").is_empty()
  expect check(passing, standing, "0.5{"0".repeat(100)}1").size == 1
}

test "an exit and an entrance on the same count share that instant" {
  leaving = [cue(:at, "0", "9", "0"), cue(:exit, "4", "0", "0")]
  expect check(leaving, [cue(:enter, "4", "0", "0")], "1").size == 1
  expect check([cue(:enter, "4", "0", "0")], leaving, "1").size == 1
  expect check(leaving, [cue(:enter, "4.000001", "0", "0")], "1").is_empty()
}
