import ./helpers { number, rule }

fn Needs.is_on(self, count: Str, need: Str) -> Bool {
  @on(number(count)).distance.equals(number(need))
}

test "a pair with no rules always needs the spacing" {
  expect Needs.of(number("1.5"), [], [], []).is_on(each("-9", "0", "22/7"), "1.5")
}

test "a rule covers both of its counts, and nothing beyond them" {
  rules = [rule("-1/3", "2.5", "0.5")]
  (held, reaching) = (Needs.of(number("1"), rules, [], []), Needs.of(number("1"), [], rules, []))
  inside = each("-1/3", "0", "5/2")
  expect held.is_on(inside, "0.5") and reaching.is_on(inside, "1.5")

  outside = each("-0.3334", "2.5001")
  expect held.is_on(outside, "1") and reaching.is_on(outside, "1")
}

test "each dancer's largest reach is added to the spacing" {
  first = [rule("2", "6", "0.5"), rule("0", "4", "1.5")]
  needs = Needs.of(number("1"), [], first, [rule("6", "8", "1/4")])
  expect needs.is_on(each("0", "3", "4"), "2.5") and needs.is_on("5", "1.5")
  expect needs.is_on("6", "1.75") and needs.is_on("7", "1.25")
}

test "the largest with line applies, whatever the spacing or the reach" {
  withs = [rule("0", "8", "0"), rule("16/2", "9", "5"), rule("6", "12", "0.5")]
  needs = Needs.of(number("1"), withs, [rule("0", "20", "2")], [])
  expect needs.is_on("5", "0") and needs.is_on(each("6", "7.999", "9.001", "12"), "0.5")
  expect needs.is_on(each("8", "9"), "5") and needs.is_on("12.001", "3")
  expect needs.largest().distance.equals(number("5"))
}
