import ./helpers { is_point, mark, number }

test "a dancer covers the same ground on each count" {
  motion = Motion.between(mark("4", "1", "10"), mark("7", "2", "-5"))
  expect is_point(motion.place_at(number("4")), "1", "10")
  expect is_point(motion.place_at(number("5")), "4/3", "5")
  expect is_point(motion.place_at(number("5.5")), "1.5", "2.5")
  expect is_point(motion.place_at(number("7")), "2", "-5")
}

test "counts and places may be fractions" {
  motion = Motion.between(mark("-1/3", "0.1", "1/7"), mark("1/2", "0.6", "6/7"))
  expect is_point(motion.place_at(number("0")), "0.3", "3/7")
}

test "a dancer who stands stays put" {
  motion = Motion.standing(mark("0", "1/3", "-2.5").place)
  expect is_point(motion.place_at(number(each("-9", "0", "22/7"))), "1/3", "-2.5")
}

fn is_closest(a: Motion, b: Motion, count: Str, squared_distance: Str) -> Bool {
  approach = closest_approach(a, b, number("4"), number("5"))
  approach.count.equals(number(count))
    and approach.squared_distance.equals(number(squared_distance))
}

// Moves along y = 0 from count 4 to count 5.
fn walk(from: Str, to: Str) -> Motion { Motion.between(mark("4", from, "0"), mark("5", to, "0")) }
fn stand(x: Str, y: Str) -> Motion { Motion.standing(mark("0", x, y).place) }

test "two dancers who swap places meet between the counts" {
  expect is_closest(walk("0", "6"), walk("6", "0"), "4.5", "0")
}

test "a dancer is closest to one who stands while passing them" {
  expect is_closest(walk("0", "3"), stand("1", "1/2"), "13/3", "1/4")
}

test "dancers who only part or only near each other are closest at an end" {
  expect is_closest(walk("2", "6"), stand("0", "0"), "4", "4")
  expect is_closest(walk("6", "3"), stand("0", "0"), "5", "9")
}

test "dancers who keep their distance are closest at the start" {
  expect is_closest(walk("0", "6"), walk("2", "8"), "4", "4")
  expect is_closest(stand("0", "0"), stand("3", "4"), "4", "25")
}
