import ./helpers { cue, is_point, number, span_of }

// The piece runs from count 0 to count 10.
fn route_of(cues: [Cue]) -> Route { Route.of(cues, span_of("0", "10")) }

fn Route.places_on(self, text: Str) -> List<Point> {
  count = number(text)
  @legs
    .filter(leg => not count.is_below(leg.span.from) and not leg.span.until.is_below(count))
    .map(leg => leg.motion.place_at(count))
}

fn Route.is_at(self, count: Str, x: Str, y: Str) -> Bool {
  places = @places_on(count)
  places.size > 0 and places.all(place => is_point(place, x, y))
}

fn Route.is_off(self, count: Str) -> Bool { @places_on(count).is_empty() }

test "a dancer stands before their first mark and after their last" {
  route = route_of([cue(:at, "2", "1", "1"), cue(:at, "4", "5", "3")])
  expect route.is_at(each("0", "1", "2"), "1", "1")
  expect route.is_at("3", "3", "2")
  expect route.is_at(each("4", "10"), "5", "3")
}

test "a dancer with one mark stands there throughout" {
  expect route_of([cue(:at, "3", "1", "2")]).is_at(each("0", "3", "10"), "1", "2")
}

test "a dancer is on the floor from each entrance to the next exit, including both" {
  route = route_of([
    cue(:enter, "1", "0", "0"),
    cue(:exit, "3", "4", "0"),
    cue(:enter, "6", "9", "9"),
    cue(:exit, "7", "9", "8"),
  ])
  expect route.is_off(each("0.999", "3.001", "5.999", "7.001"))
  expect route.is_at("1", "0", "0") and route.is_at("3", "4", "0")
  expect route.is_at("6", "9", "9") and route.is_at("7", "9", "8")
}

test "a dancer may be on the floor for just the first or the last instant" {
  route = route_of([cue(:exit, "0", "1", "1"), cue(:enter, "10", "2", "2")])
  expect route.is_at("0", "1", "1") and route.is_off("5") and route.is_at("10", "2", "2")
}

fn Route.between(self, from: Str, until: Str) -> Route {
  @cut_to(Passage { from: number(from), until: number(until) })
}

test "a route that's cut to a passage is the same inside it, and has nothing outside it" {
  route = route_of([cue(:at, "2", "1", "1"), cue(:at, "4", "5", "3")]).between("3", "6")
  expect route.is_at("3", "3", "2") and route.is_at("3.5", "4", "2.5")
  expect route.is_at(each("4", "6"), "5", "3")
  expect route.is_off(each("0", "2.999", "6.001", "10"))
}

test "a passage keeps an exit on its first count, and an entrance on its last" {
  route = route_of([cue(:exit, "3", "4", "0"), cue(:enter, "6", "9", "9")])
  cut = route.between("3", "6")
  expect cut.is_at("3", "4", "0") and cut.is_off("4") and cut.is_at("6", "9", "9")
  expect route.between("3.001", "5.999").legs.is_empty()
}

test "a passage that's open or too long doesn't lengthen a route" {
  route = route_of([cue(:at, "3", "1", "2")])
  cut = route.cut_to(each(Passage { from: number("-5") }, Passage { until: number("15") }))
  expect cut.legs == route.legs
}
