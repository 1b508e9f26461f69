// A slow, plain checker that's written from SPEC.md and README.md, and shares no code with the
// program. It has its own fractions, and finds a closest approach by a different method.

// A fraction in lowest terms. The tests' numbers are small enough for an Int.
pub data Number { top: Int, bottom: Int }

pub fn Number.new(top: Int, bottom: Int = 1) -> Number {
  common = top.gcd(bottom) * bottom.sign()
  Number { top: top / common, bottom: bottom / common }
}

fn Number.add(self, other: Number) -> Number {
  Number(@top * other.bottom + other.top * @bottom, @bottom * other.bottom)
}

fn Number.sub(self, other: Number) -> Number { @add(Number(-other.top, other.bottom)) }
fn Number.mul(self, other: Number) -> Number { Number(@top * other.top, @bottom * other.bottom) }
fn Number.div(self, other: Number) -> Number { Number(@top * other.bottom, @bottom * other.top) }

fn Number.is_below(self, other: Number) -> Bool {
  i128(@top) * other.bottom < i128(other.top) * @bottom
}

fn Number.text(self) -> Text {
  if 1000 % @bottom != 0 { return "{@top}/{@bottom}" }
  "{F64(@top) / F64(@bottom)}"
}

fn Number.root_text(self) -> Text {
  root = Number(@top.isqrt(), @bottom.isqrt())
  if root.mul(root) == self and 1000 % root.bottom == 0 { root.text() } else { "sqrt({@text()})" }
}

pub data Spot { x: Number, y: Number }

fn Spot.sub(self, other: Spot) -> Spot { Spot { x: @x.sub(other.x), y: @y.sub(other.y) } }
fn Spot.dot(self, other: Spot) -> Number { @x.mul(other.x).add(@y.mul(other.y)) }
fn Spot.text(self) -> Text { "({@x.text()}, {@y.text()})" }

pub data Line { keyword: Text, count: Number, spot: Spot }

fn mix(from: Number, to: Number, share: Number) -> Number { from.add(to.sub(from).mul(share)) }

// Returns none if the dancer is off the floor.
fn spot_on(lines: [Line], count: Number) -> Spot? {
  if lines.first_where(line => line.count == count) is some(line) { return line.spot }
  before = lines.last_where(line => line.count.is_below(count))
  after = lines.first_where(line => count.is_below(line.count))
  if before is some(line) and line.keyword == "exit" { return none }
  if after is some(line) and line.keyword == "enter" { return none }
  from = before else return after?.spot
  to = after else return from.spot
  share = count.sub(from.count).div(to.count.sub(from.count))
  Spot { x: mix(from.spot.x, to.spot.x, share), y: mix(from.spot.y, to.spot.y, share) }
}

fn gap_on(a: [Line], b: [Line], count: Number) -> Spot? {
  (try spot_on(a, count)).sub(try spot_on(b, count))
}

// Between two neighboring counts, the gap runs along a straight line. This returns the count on
// which it passes (0, 0), or the middle if it doesn't.
fn count_between(a: [Line], b: [Line], from: Number, to: Number) -> Number {
  middle = mix(from, to, Number(1, 2))
  first = gap_on(a, b, from) else return middle
  last = gap_on(a, b, to) else return middle
  if gap_on(a, b, middle) is none or first == last { return middle }
  way = first.sub(last)
  share = first.dot(way).div(way.dot(way))
  if 0 < share.top < share.bottom { mix(from, to, share) } else { middle }
}

data Sighting { count: Number, squared_distance: Number, text: Text }

// Returns the closest moment of each unbroken run of moments at which the pair is too close.
fn encounters(dancers: [List<Line>], i: Int, j: Int, spacing: Number) -> List<Sighting> {
  (a, b) = (dancers[i], dancers[j])
  var counts = dancers.flat_map(lines => lines.map(line => line.count))
  counts.sort_with((x, y) => x.is_below(y))
  counts.dedup()
  var moments: List<Number> = [counts[0]]
  for k in 1..counts.size {
    moments += [count_between(a, b, counts[k - 1], counts[k]), counts[k]]
  }

  var found = List<Sighting>(), was_close = false
  for count in moments {
    sighting = sight(dancers, i, j, count)
    if sighting is some(now) and now.squared_distance.is_below(spacing.mul(spacing)) {
      if not was_close { found.push(now) }
      edit best = found[found.size - 1]
      if now.squared_distance.is_below(best.squared_distance) { best = now }
      was_close = true
    } else {
      was_close = false
    }
  }

  found
}

fn sight(dancers: [List<Line>], i: Int, j: Int, count: Number) -> Sighting? {
  (a, b) = (try spot_on(dancers[i], count), try spot_on(dancers[j], count))
  squared_distance = a.sub(b).dot(a.sub(b))
  places = "D{i} at {a.text()}, D{j} at {b.text()}"
  text = "on count {count.text()}, {squared_distance.root_text()} apart: {places}"
  Sighting { count, squared_distance, text }
}

// Returns the part of the report for each pair, as --exact words it. Dancer i is named Di.
pub fn pair_reports(dancers: [List<Line>], spacing: Number) -> List<Text> {
  var pairs = List<(Number, Text)>()
  for i in 0..dancers.size {
    for j in i + 1..dancers.size {
      var found = encounters(dancers, i, j, spacing)
      closest_at = found.find_where(one => {
        found.all(other => not other.squared_distance.is_below(one.squared_distance))
      }) else continue

      closest = found.remove(closest_at)
      others = found.map(other => "  also {other.text}\n").join("")
      pairs.push((closest.count, "D{i} and D{j}\n  closest {closest.text}\n{others}\n"))
    }
  }

  pairs.sort_with((x, y) => x.0.is_below(y.0))
  pairs.map(pair => pair.1)
}
