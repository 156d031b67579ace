import ./samples { point }

fn road(points: [Point]) -> Road {
  Road.through(points) else panic("the test's road has no length")
}

fn both_ways(line: Road, leg: Size, part: i128, whole: i128) -> Text {
  place = Place { leg, along: Fraction { part, whole } }
  "{line.distance_before(place)} {line.distance_after(place)}"
}

test "a distance is rounded both ways, unless it's exact" {
  line = road([point(0, 0), point(30, 40), point(30, 40), point(40, 50)])
  expect line.legs.size == 2
  expect both_ways(line, 0, 1, 2) == "25.0 25.0"
  expect both_ways(line, 0, 1, 3) == "16.6 16.7"
  expect both_ways(line, 0, 1, 1 << 90) == "0.0 0.1"
  expect both_ways(line, 1, 1, 2) == "57.0 57.1"
  expect line.length() == 64.2
  expect line.point_near(Place { leg: 0, along: Fraction { part: 1, whole: 6 } }) == point(5, 7)
}

test "a length that's a hair over a whole number is rounded up" {
  expect both_ways(road([point(-1_000_000_000, 0), point(1_000_000_000, 1)]), 0, 1, 1)
    == "2000000000.0 2000000000.1"
}

expect Road.through([]) is none
expect Road.through([point(1, 1), point(1, 1)]) is none
