// The algebra behind the claims in motion.stet.
part of motion

// On one axis, the formula in `Motion.between` gives `from` on count t0, and `to` on count t1.
proof fn meets_both_ends(
  first: Rational,
  last: Rational,
  from: Int,
  to: Int,
  bottom: Int,
  t0: Rational,
  t1: Rational,
) {
  spec departure = t0.top * t1.bottom
  spec arrival = t1.top * t0.bottom
  spec origin = from * arrival - to * departure
  spec velocity = (to - from) * (t0.bottom * t1.bottom)

  require bottom > 0
  require first.top == origin * t0.bottom + velocity * t0.top
  require last.top == origin * t1.bottom + velocity * t1.top
  require first.bottom == bottom * (arrival - departure) * t0.bottom
  require last.bottom == bottom * (arrival - departure) * t1.bottom

  claim first.equals(Rational { top: from, bottom }) and last.equals(Rational { top: to, bottom })
}
