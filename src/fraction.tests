import ./helpers { number, ratio }

test "whole numbers, decimals and fractions are read exactly" {
  expect number("3").equals(ratio(3, 1))
  expect number("+007").equals(ratio(7, 1))
  expect number("-0").equals(ratio(0, 1))
  expect number("0.1").equals(ratio(1, 10))
  expect number("-2.50").equals(ratio(-5, 2))
  expect number("-.05").equals(ratio(-1, 20))
  expect number("4.").equals(ratio(4, 1))
  expect number("-13/3").equals(ratio(-13, 3))
}

test "anything else isn't a number" {
  text = each(
    "",
    "-",
    ".",
    "/",
    "1/0",
    "0/0",
    "1/",
    "/2",
    "1/-2",
    "1.5/2",
    "1/2/3",
    "1.2.3",
    "--1",
    "-+1",
    "1e3",
    "1,5",
    "1_000",
    "1.-5",
    "inf",
    "½",
  )
  expect Fraction.parse(text) is none
}

test "the last of thousands of digits still counts" {
  nines = "9".repeat(6000)
  expect number("0.{nines}").is_below(number("1"))
  expect number("{nines}8").is_below(number("{nines}9"))
}

type Bottom = i32 where it > 0

test "fractions compare as their cross products do" (a: i32, b: Bottom, c: i32, d: Bottom) {
  expect number("{a}/{b}").is_below(number("{c}/{d}")) == (Int(a) * d < Int(c) * b)
}
