import ./helpers { is_point, mark, number }

test "a dancer covers the same ground on each count" {
  motion = Motion.between(mark("4", "1", "10"), mark("7", "2", "-5"))
  expect is_point(motion.place_at(number("4")), "1", "10")
  expect is_point(motion.place_at(number("5")), "4/3", "5")
  expect is_point(motion.place_at(number("5.5")), "1.5", "2.5")
  expect is_point(motion.place_at(number("7")), "2", "-5")
}

test "counts and places may be fractions" {
  motion = Motion.between(mark("-1/3", "0.1", "1/7"), mark("1/2", "0.6", "6/7"))
  expect is_point(motion.place_at(number("0")), "0.3", "3/7")
}

test "a dancer who stands stays put" {
  motion = Motion.standing(mark("0", "1/3", "-2.5").place)
  expect is_point(motion.place_at(number(each("-9", "0", "22/7"))), "1/3", "-2.5")
}
