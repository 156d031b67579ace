// The road's line, and distances along it.
//
// A leg's length is seldom a whole number, so it's kept between two close bounds. A stretch can
// then be rounded outward, and never look shorter than it is.
import ./geometry { Area, Coordinate, Point, squared_distance }
import ./leg { Leg }
import ./span { Fraction, leg_end, leg_start }
import ./vector { Vector }

part proofs/road

pub type Tenths = Decimal(1)

pub fn as_float(distance: Tenths) -> F64 { F64(distance.units) / 10.0 }

// Lengths are worked out in billionths of a unit.
const fine = 1_000_000_000

data Length { low: i128, high: i128 }

// `starts` has the distance to the start of each leg, and then to the end of the road.
pub type Road { pub readonly legs: List<Leg>, starts: List<Length> }
  claim @legs.size > 0 and @starts.size == @legs.size + 1
  claim @starts[0] == Length { low: 0, high: 0 }
  claim every i in 0..@legs.size { measures(@legs[i], @starts[i], @starts[i + 1]) }

// The leg's true length is between what it adds to `low` and what it adds to `high`, and those are
// at most a billionth apart.
spec fn measures(leg: Leg, before: Length, after: Length) -> Bool {
  opaque
  (low, high) = (after.low - before.low, after.high - before.high)
  (dx, dy) = (leg.end.x - leg.start.x, leg.end.y - leg.start.y)
  before.low >= 0
    and before.high >= 0
    and 0 <= low <= high <= low + 1
    and low * low <= (dx * dx + dy * dy) * fine * fine <= high * high
}

pub data Place { leg: Size, along: Fraction }

pub spec fn Place.is_at_most(self, other: Place) -> Bool {
  @leg < other.leg or (@leg == other.leg and @along.is_at_most(other.along))
}

pub fn Place.is_before(self, other: Place) -> Bool {
  claim result == not other.is_at_most(self)

  @leg < other.leg or (@leg == other.leg and @along.is_before(other.along))
}

// Whether there's some road between this place and a later one. A bend's two places have none.
pub fn Place.falls_short_of(self, other: Place) -> Bool {
  is_one_bend = other.leg == @leg + 1 and @along.part == @along.whole and other.along.part == 0
  @is_before(other) and not is_one_bend
}

// Whether `next` is this place, or the same bend as it's seen from the next leg.
pub spec fn Place.meets(self, next: Place) -> Bool {
  next == self or (leg_end.is_at_most(@along) and next.leg == @leg + 1 and next.along == leg_start)
}

// Returns none unless there are two different points. A point that repeats the last adds nothing.
pub fn Road.through(points: [Point]) -> Road? {
  claim (result is none) == every i in 1..points.size { points[i - 1] == points[i] }
  claim if result is some(road) { road.legs == legs_through(points) }

  var legs = List<Leg>(), total = Length { low: 0, high: 0 }
  var starts: List<Length> = [total]
  for i in 1..points.size {
    invariant legs == legs_through(points[..min(i, points.size)])
    invariant starts.size == legs.size + 1 and starts[legs.size] == total
    invariant starts[0] == Length { low: 0, high: 0 } and total.low >= 0 and total.high >= 0

    // Each leg so far has its length between two starts.
    invariant every j in 0..legs.size { measures(legs[j], starts[j], starts[j + 1]) }

    (start, end) = (points[i - 1], points[i])
    if start == end { continue }
    length = fine_root(squared_distance(start, end))
    total = Length { low: total.low + length.low, high: total.high + length.high }
    prove measures(Leg { start, end }, starts[legs.size], total)
    legs.push(Leg { start, end })
    starts.push(total)
  }

  if legs.is_empty() { none } else { Road { legs, starts } }
}

pub spec fn legs_through(points: [Point]) -> [Leg] {
  if points.size < 2 { return [] }
  (start, end) = (points[points.size - 2], points[points.size - 1])
  legs_through(points[..points.size - 1]) + if start == end { [] } else { [Leg { start, end }] }
}

// The square root in billionths, rounded down and up.
fn fine_root(square: Area) -> Length {
  require square >= 0

  claim 0 <= result.low <= result.high <= result.low + 1
  claim result.low * result.low <= square * fine * fine <= result.high * result.high

  target = i128(square) * fine * fine
  var low: i128 = 0, high: i128 = 3 * fine * fine
  while high - low > 1 {
    // The root stays between low and high.
    invariant 0 <= low < high <= 3 * fine * fine and low * low <= target < high * high

    middle = (low + high) / 2
    if middle * middle <= target { low = middle } else { high = middle }
  }

  Length { low, high: if low * low == target { low } else { high } }
}

// The distance from the start of the road, rounded down.
pub fn Road.distance_before(self, place: Place) -> Tenths {
  claim @rounds_down_to(place, result)

  distance = place.along.between(@starts[place.leg].low, @starts[place.leg + 1].low, :floor)
  Tenths.units(Int(distance / (fine / 10)))
}

// The distance from the start of the road, rounded up.
pub fn Road.distance_after(self, place: Place) -> Tenths {
  claim @rounds_up_to(place, result)

  distance = place.along.between(@starts[place.leg].high, @starts[place.leg + 1].high, :ceiling)
  Tenths.units(Int((distance + fine / 10 - 1) / (fine / 10)))
}

// This is the last tenth that's no further along than the place.
pub spec fn Road.rounds_down_to(self, place: Place, distance: Tenths) -> Bool {
  @has_passed(place, distance.units) and not @has_passed(place, distance.units + 1)
}

// This is the first tenth that's as far along as the place.
pub spec fn Road.rounds_up_to(self, place: Place, distance: Tenths) -> Bool {
  @is_within(place, distance.units) and not @is_within(place, distance.units - 1)
}

// Whether the place is at least this far along, even by the low bounds on the legs' lengths.
pub spec fn Road.has_passed(self, place: Place, tenths: Int) -> Bool {
  opaque
  if place.leg >= @legs.size { return false }
  Fraction { part, whole } = place.along
  low = @starts[place.leg].low * (whole - part) + @starts[place.leg + 1].low * part
  tenths * fine * whole <= 10 * low
}

// Whether the place is at most this far along, even by the high bounds.
pub spec fn Road.is_within(self, place: Place, tenths: Int) -> Bool {
  opaque
  if place.leg >= @legs.size { return false }
  Fraction { part, whole } = place.along
  high = @starts[place.leg].high * (whole - part) + @starts[place.leg + 1].high * part
  10 * high <= tenths * fine * whole
}

pub fn Road.length(self) -> Tenths {
  @distance_after(Place { leg: @legs.size - 1, along: leg_end })
}

// The nearest point with whole coordinates.
pub fn Road.point_near(self, place: Place) -> Point {
  Leg { start, end } = @legs[place.leg]
  Point {
    x: Int(place.along.between(start.x, end.x, :half_even)),
    y: Int(place.along.between(start.y, end.y, :half_even)),
  }
}

pub fn Road.position(self, place: Place) -> Vector {
  (start, end) = (Vector.of(@legs[place.leg].start), Vector.of(@legs[place.leg].end))
  start + (end - start) * (F64(place.along.part) / F64(place.along.whole))
}

// About where the road is at a distance, and its heading there, which has length 1. Beyond its
// ends, the road goes straight on.
pub fn Road.station(self, distance: F64) -> (Vector, Vector) {
  number = @starts[1..@legs.size].partition_point(start => start.in_units() <= distance)
  (start, end) = (Vector.of(@legs[number].start), Vector.of(@legs[number].end))
  heading = (end - start) / (end - start).length()
  (start + heading * (distance - @starts[number].in_units()), heading)
}

fn Length.in_units(self) -> F64 { F64(@low) / F64(fine) }
