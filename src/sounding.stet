// The exact thickness at one point of the strip.
import ./bounds { Bounds }
import ./exact { Exact }
import ./geometry { Coordinate, Point }
import ./polygon { Position }
import ./road { Place, Tenths }
import ./span { Fraction }
import ./survey { Thickness }
import ./whole { Whole }

// `along` goes from 0 at the leg's start to 1 at its end. The position is in the crew's
// coordinates.
pub data Sounding { thickness: Exact, leg: Size, along: Exact, position: Position }

// Of equal points, the first along the road goes first, then the least x, and then the least y.
pub fn Sounding.is_before(self, other: Sounding) -> Bool {
  var order = @thickness.compare(other.thickness)
  if order == 0 { order = @progress().compare(other.progress()) }
  if order == 0 { order = @position.x.compare(other.position.x) }
  if order == 0 { order = @position.y.compare(other.position.y) }
  order < 0
}

// This is false only if nothing in the bounds, with no reading below `least_reading`, can go before
// this sounding, at the place or later.
pub fn Sounding.may_yield_to(self, least_reading: Thickness, from: Place, bounds: Bounds) -> Bool {
  var order = Exact(least_reading).compare(@thickness)
  if order == 0 {
    along = Exact(from.along.part).over(Whole(from.along.whole))
    order = along.plus(Exact(from.leg)).compare(@progress())
  }

  if order == 0 { order = Exact(bounds.low.x).compare(@position.x) }
  order <= 0
}

// A bend has one value, whichever leg it's seen from.
fn Sounding.progress(self) -> Exact { @along.plus(Exact(@leg)) }

pub fn first(take a: Sounding?, take b: Sounding?) -> Sounding? {
  if b is some(other) and (a is not some(one) or other.is_before(one)) { b } else { a }
}

// The thickness, rounded down.
pub fn Sounding.tenths(self) -> Tenths {
  Tenths.units(@thickness.scaled(Whole(10)).floor().as_int())
}

pub fn Sounding.place(self) -> Place { Place { leg: @leg, along: fraction(@along, :floor) } }

// The nearest point with whole coordinates.
pub fn Sounding.point_near(self) -> Point {
  Point { x: @position.x.nearest().as_int(), y: @position.y.nearest().as_int() }
}

// This is exact on a leg that runs along x or y. On another, it may be rounded, by less than a
// billionth of a unit.
pub fn fraction(along: Exact, rounding: Round) -> Fraction {
  if along.to_ratio() is some((part, whole)) { return Fraction { part, whole } }
  parts = along.scaled(Whole(1 << 62))
  rounded = if rounding is :floor { parts.floor() } else { parts.ceiling() }
  Fraction { part: rounded.as_int(), whole: 1 << 62 }
}
