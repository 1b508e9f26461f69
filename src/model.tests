// A slow, plain checker that's written from SPEC.md and README.md, and shares no code with the
// program but the library of big integers. It has its own fractions, and finds a closest approach
// and a square root by different methods.
import big { Integer }

// A fraction in lowest terms.
pub data Number { top: Integer, bottom: Integer }

pub fn Number.new(top: Int, bottom: Int = 1) -> Number {
  Number.of(Integer.from_int(top), Integer.from_int(bottom))
}

pub fn Number.of(top: Integer, bottom: Integer) -> Number {
  common = top.magnitude.gcd(bottom.magnitude).to_integer().mul_int(bottom.sign())
  Number { top: divided(top, common), bottom: divided(bottom, common) }
}

fn divided(top: Integer, bottom: Integer) -> Integer {
  (top.div_rem_floor(bottom) else panic("divided by 0")).quotient
}

pub fn Number.add(self, other: Number) -> Number {
  Number.of(@top.mul(other.bottom).add(other.top.mul(@bottom)), @bottom.mul(other.bottom))
}

pub fn Number.mul(self, other: Number) -> Number {
  Number.of(@top.mul(other.top), @bottom.mul(other.bottom))
}

fn Number.sub(self, other: Number) -> Number { @add(Number { ..other, top: other.top.neg() }) }
fn Number.div(self, other: Number) -> Number { @mul(Number.of(other.bottom, other.top)) }

pub fn Number.is_below(self, other: Number) -> Bool {
  @top.mul(other.bottom).compare(other.top.mul(@bottom)) < 0
}

pub fn Number.fraction_text(self) -> Text { "{@top}/{@bottom}" }

fn thousandths(count: Integer) -> Number { Number.of(count, Integer.from_int(1000)) }

// Does long division, and gives up if anything is left after nine places.
fn Number.exact_text(self) -> Text {
  whole = divided(@top.abs(), @bottom)
  var left = @top.abs().sub(whole.mul(@bottom)), places = ""
  while not left.is_zero() {
    if places.size == 9 { return @fraction_text() }
    digit = divided(left.mul_int(10), @bottom)
    places.add("{digit}")
    left = left.mul_int(10).sub(digit.mul(@bottom))
  }

  "{if @top.negative { "-" } else { "" }}{whole}{if places == "" { "" } else { "." }}{places}"
}

// A half is rounded away from 0.
fn Number.text(self, is_exact: Bool) -> Text {
  raised = Number { ..self, top: @top.abs() }.mul(Number(1000)).add(Number(1, 2))
  nearest = thousandths(divided(raised.top, raised.bottom).mul_int(@top.sign()))
  if is_exact or nearest == self { @exact_text() } else { "~{nearest.exact_text()}" }
}

// Rounds the root down to a multiple of 1 / `parts`, which it finds a bit at a time.
fn Number.root_in(self, parts: Integer) -> Number {
  limit = divided(@top.mul(parts).mul(parts), @bottom)
  var count = Integer.from_int(0)
  for bit in reverse 0..=limit.magnitude.bit_length() / 2 {
    more = count.add(Integer.from_int(1).shl(bit))
    if more.mul(more).compare(limit) <= 0 { count = more }
  }

  Number.of(count, parts)
}

// If the root is a fraction, its bottom divides the square's.
fn Number.root_text(self, is_exact: Bool) -> Text {
  root = @root_in(if is_exact { @bottom } else { Integer.from_int(1000) })
  if root.mul(root) == self { return root.exact_text() }
  if is_exact { "sqrt({@exact_text()})" } else { "~{root.exact_text()}" }
}

pub data Spot { x: Number, y: Number }

fn Spot.sub(self, other: Spot) -> Spot { Spot { x: @x.sub(other.x), y: @y.sub(other.y) } }
fn Spot.dot(self, other: Spot) -> Number { @x.mul(other.x).add(@y.mul(other.y)) }
fn Spot.text(self, is_exact: Bool) -> Text { "({@x.text(is_exact)}, {@y.text(is_exact)})" }

pub data Line { keyword: Text, count: Number, spot: Spot }

// A `with` line has its partner's position in the cast, and a `reach` line has none.
pub data Rule { from: Number, to: Number, distance: Number, partner: Int? }
pub data Dancer { name: Text, lines: List<Line>, rules: List<Rule> = [] }
pub data Piece { spacing: Number, dancers: List<Dancer> }

// The values of `--from` and `--to`.
pub data Limits { from: Number? = none, to: Number? = none }

fn Limits.allow(self, count: Number) -> Bool {
  not count.is_below(@from else count) and not (@to else count).is_below(count)
}

fn Limits.counts(self) -> List<Number> { [@from, @to].filter_map(count => count) }

// There's no report unless `--from` is below `--to`, and some count is in both passage and piece.
pub fn Limits.suit(self, piece: Piece) -> Bool {
  if @counts() is [from, to] and not from.is_below(to) { return false }
  counts = piece.dancers.flat_map(dancer => dancer.lines.map(line => line.count))
  (if @from is some(from) { counts.any(count => not count.is_below(from)) } else { true })
    and if @to is some(to) { counts.any(count => not to.is_below(count)) } else { true }
}

fn mix(from: Number, to: Number, share: Number) -> Number { from.add(to.sub(from).mul(share)) }

// Returns none if the dancer is off the floor.
fn spot_on(lines: [Line], count: Number) -> Spot? {
  if lines.first_where(line => line.count == count) is some(line) { return line.spot }
  before = lines.last_where(line => line.count.is_below(count))
  after = lines.first_where(line => count.is_below(line.count))
  if before is some(line) and line.keyword == "exit" { return none }
  if after is some(line) and line.keyword == "enter" { return none }
  from = before else return after?.spot
  to = after else return from.spot
  share = count.sub(from.count).div(to.count.sub(from.count))
  Spot { x: mix(from.spot.x, to.spot.x, share), y: mix(from.spot.y, to.spot.y, share) }
}

fn gap_on(a: [Line], b: [Line], count: Number) -> Spot? {
  (try spot_on(a, count)).sub(try spot_on(b, count))
}

// Between two neighboring counts, the gap runs along a straight line. This returns the count on
// which it passes (0, 0), or the middle if it doesn't.
fn count_between(a: [Line], b: [Line], from: Number, to: Number) -> Number {
  middle = mix(from, to, Number(1, 2))
  first = gap_on(a, b, from) else return middle
  last = gap_on(a, b, to) else return middle
  if gap_on(a, b, middle) is none or first == last { return middle }
  way = first.sub(last)
  share = first.dot(way).div(way.dot(way))
  if Number(0).is_below(share) and share.is_below(Number(1)) {
    mix(from, to, share)
  } else {
    middle
  }
}

// The distances of a dancer's lines that name this partner, or nobody, and cover this count.
fn distances_on(dancer: Dancer, partner: Int?, count: Number) -> List<Number> {
  dancer.rules
    .filter(rule => rule.partner == partner)
    .filter(rule => not count.is_below(rule.from) and not rule.to.is_below(count))
    .map(rule => rule.distance)
}

fn greatest(distances: [Number]) -> Number {
  distances.first_where(one => distances.all(other => not one.is_below(other))) else Number(0)
}

fn need_on(piece: Piece, i: Int, j: Int, count: Number) -> Number {
  (a, b) = (piece.dancers[i], piece.dancers[j])
  agreed = distances_on(a, j, count) + distances_on(b, i, count)
  if agreed.size > 0 { return greatest(agreed) }
  piece.spacing
    .add(greatest(distances_on(a, none, count)))
    .add(greatest(distances_on(b, none, count)))
}

// A count, or the instant beside it on the way to `toward`. Nothing starts or ends on that way.
data Instant { words: Text, count: Number, toward: Number }

fn instant_on(count: Number) -> Instant { Instant { words: "on", count, toward: count } }

fn instants_of(piece: Piece, limits: Limits, a: Dancer, b: Dancer) -> List<Instant> {
  var counts = piece.dancers.flat_map(dancer => dancer.lines.map(line => line.count))
  counts.sort_with((x, y) => x.is_below(y))
  (start, end) = (counts[0], counts[counts.size - 1])
  edges = (a.rules + b.rules).flat_map(rule => [rule.from, rule.to]) + limits.counts()
  counts += edges.filter(edge => start.is_below(edge) and edge.is_below(end))
  counts.sort_with((x, y) => x.is_below(y))
  counts.dedup()
  var instants: List<Instant> = [instant_on(start)]
  for k in 1..counts.size {
    (from, to) = (counts[k - 1], counts[k])
    between = count_between(a.lines, b.lines, from, to)
    instants.push(Instant { words: "just after", count: from, toward: between })
    instants.push(instant_on(between))
    instants.push(Instant { words: "just before", count: to, toward: between })
    instants.push(instant_on(to))
  }

  instants.filter(instant => limits.allow(instant.count) and limits.allow(instant.toward))
}

data Sighting { instant: Instant, squared_distance: Number, need: Number, a: Spot, b: Spot }

// Returns none unless the pair is too close at this instant.
fn sight(piece: Piece, i: Int, j: Int, instant: Instant) -> Sighting? {
  (first, second) = (piece.dancers[i].lines, piece.dancers[j].lines)
  (a, b) = (try spot_on(first, instant.count), try spot_on(second, instant.count))
  gap = a.sub(b)
  is_shrinking = gap.dot((try gap_on(first, second, instant.toward)).sub(gap)).is_below(Number(0))
  need = need_on(piece, i, j, instant.toward)
  is_close =
    gap.dot(gap).is_below(need.mul(need)) or (gap.dot(gap) == need.mul(need) and is_shrinking)
  if is_close {
    Sighting { instant, squared_distance: gap.dot(gap), need, a, b }
  } else {
    none
  }
}

// Returns the closest moment of each unbroken run of moments at which the pair is too close.
fn encounters(piece: Piece, limits: Limits, i: Int, j: Int) -> List<Sighting> {
  var found = List<Sighting>(), was_close = false
  for instant in instants_of(piece, limits, piece.dancers[i], piece.dancers[j]) {
    if sight(piece, i, j, instant) is some(now) {
      if not was_close { found.push(now) }
      edit best = found[found.size - 1]

      // "Just before" is only for a count on which the pair is allowed.
      if now.squared_distance.is_below(best.squared_distance)
          or best.instant.words == "just before" {
        best = now
      }

      was_close = true
    } else {
      was_close = false
    }
  }

  found
}

fn Sighting.text(self, first: Str, second: Str, spacing: Number, is_exact: Bool) -> Text {
  var text = "{@instant.words} count {@instant.count.text(is_exact)}, "
  text.add("{@squared_distance.root_text(is_exact)} apart")
  if @need != spacing { text.add(" (needs {@need.text(true)})") }
  "{text}: {first} at {@a.text(is_exact)}, {second} at {@b.text(is_exact)}"
}

// Returns the part of the report for each pair.
fn pair_reports(piece: Piece, limits: Limits, is_exact: Bool) -> List<Text> {
  var pairs = List<(Number, Text)>()
  for i, a in piece.dancers {
    for j in i + 1..piece.dancers.size {
      b = piece.dancers[j]
      var found = encounters(piece, limits, i, j)
      closest_at = found.find_where(one => {
        found.all(other => not other.squared_distance.is_below(one.squared_distance))
      }) else continue

      closest = found.remove(closest_at)
      var text = "{a.name} and {b.name}\n"
      text.add("  closest {closest.text(a.name, b.name, piece.spacing, is_exact)}\n")
      for other in found {
        text.add("  also {other.text(a.name, b.name, piece.spacing, is_exact)}\n")
      }

      pairs.push((closest.instant.count, "{text}\n"))
    }
  }

  pairs.sort_with((x, y) => x.0.is_below(y.0))
  pairs.map(pair => pair.1)
}

// Returns the exit code and the whole report, for fewer than a thousand pairs.
pub fn check(piece: Piece, limits: Limits, is_exact: Bool) -> (u8, Text) {
  pairs = pair_reports(piece, limits, is_exact)
  dancers = if piece.dancers.size == 1 { "1 dancer" } else { "{piece.dancers.size} dancers" }
  verdict = match pairs.size {
    0 => "No pair comes"
    1 => "1 pair comes"
    else => "{pairs.size} pairs come"
  }

  is_plain = piece.dancers.all(dancer => dancer.rules.is_empty())
  ending = if is_plain { "closer than {piece.spacing.text(true)}" } else { "too close" }
  var summary = "Checked {dancers}"
  if limits.from is some(from) { summary.add(" from count {from.text(true)}") }
  if limits.to is some(to) {
    summary.add("{if limits.from is none { " up" } else { "" }} to count {to.text(true)}")
  }

  summary.add(". {verdict} {ending}.\n")
  (if pairs.is_empty() { 0 } else { 1 }, pairs.join("") + summary)
}
