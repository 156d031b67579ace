// The road's line, and distances along it.
//
// A leg's length is seldom a whole number, so it's kept between two close bounds. A stretch can
// then be rounded outward, and never look shorter than it is.
import ./geometry { Area, Coordinate, Point, squared_distance }
import ./leg { Leg }
import ./span { Fraction, leg_end }
import ./vector { Vector }

pub type Tenths = Decimal(1)

// Lengths are worked out in billionths of a unit.
const fine = 1_000_000_000

data Length { low: i128, high: i128 }

// `starts` has the distance to the start of each leg, and then to the end of the road.
pub type Road { pub readonly legs: List<Leg>, starts: List<Length> }

pub data Place { leg: Size, along: Fraction }

// Returns none unless there are two different points. A point that repeats the last adds nothing.
pub fn Road.through(points: [Point]) -> Road? {
  var legs = List<Leg>(), total = Length { low: 0, high: 0 }
  var starts: List<Length> = [total]
  for i in 1..points.size {
    (start, end) = (points[i - 1], points[i])
    if start == end { continue }
    length = fine_root(squared_distance(start, end))
    total = Length { low: total.low + length.low, high: total.high + length.high }
    legs.push(Leg { start, end })
    starts.push(total)
  }

  if legs.is_empty() { none } else { Road { legs, starts } }
}

// The square root in billionths, rounded down and up.
fn fine_root(square: Area) -> Length {
  require square >= 0

  claim 0 <= result.low <= result.high <= result.low + 1
  claim result.low * result.low <= square * fine * fine <= result.high * result.high

  target = i128(square) * fine * fine
  var low: i128 = 0, high: i128 = 3 * fine * fine
  while high - low > 1 {
    // The root stays between low and high.
    invariant 0 <= low < high <= 3 * fine * fine and low * low <= target < high * high

    middle = (low + high) / 2
    if middle * middle <= target { low = middle } else { high = middle }
  }

  Length { low, high: if low * low == target { low } else { high } }
}

// The distance from the start of the road, rounded down.
pub fn Road.distance_before(self, place: Place) -> Tenths {
  distance = place.along.between(@starts[place.leg].low, @starts[place.leg + 1].low, :floor)
  Tenths.units(Int(distance / (fine / 10)))
}

// The distance from the start of the road, rounded up.
pub fn Road.distance_after(self, place: Place) -> Tenths {
  distance = place.along.between(@starts[place.leg].high, @starts[place.leg + 1].high, :ceiling)
  Tenths.units(Int((distance + fine / 10 - 1) / (fine / 10)))
}

pub fn Road.length(self) -> Tenths {
  @distance_after(Place { leg: @legs.size - 1, along: leg_end })
}

// The nearest point with whole coordinates.
pub fn Road.point_near(self, place: Place) -> Point {
  Leg { start, end } = @legs[place.leg]
  Point {
    x: Int(place.along.between(start.x, end.x, :half_even)),
    y: Int(place.along.between(start.y, end.y, :half_even)),
  }
}

pub fn Road.position(self, place: Place) -> Vector {
  (start, end) = (Vector.of(@legs[place.leg].start), Vector.of(@legs[place.leg].end))
  start + (end - start) * (F64(place.along.part) / F64(place.along.whole))
}

// About where the road is at a distance, and its heading there, which has length 1. Beyond its
// ends, the road goes straight on.
pub fn Road.station(self, distance: F64) -> (Vector, Vector) {
  number = @starts[1..@legs.size].partition_point(start => start.in_units() <= distance)
  (start, end) = (Vector.of(@legs[number].start), Vector.of(@legs[number].end))
  heading = (end - start) / (end - start).length()
  (start + heading * (distance - @starts[number].in_units()), heading)
}

fn Length.in_units(self) -> F64 { F64(@low) / F64(fine) }
