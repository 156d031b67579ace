// An upright rectangle, which includes its outline.
must only panic explicitly

import ./geometry { Point, turn }
import ./leg { Leg }
import ./span { Fraction }
import ./triangle { Triangle, weight }

pub data Bounds { low: Point, high: Point }

pub fn Bounds.between(a: Point, b: Point) -> Bounds {
  Bounds { low: a, high: a }.union(Bounds { low: b, high: b })
}

pub fn Bounds.union(self, other: Bounds) -> Bounds {
  Bounds {
    low: Point { x: min(@low.x, other.low.x), y: min(@low.y, other.low.y) },
    high: Point { x: max(@high.x, other.high.x), y: max(@high.y, other.high.y) },
  }
}

pub fn Bounds.including(self, point: Point) -> Bounds { @union(Bounds { low: point, high: point }) }

// Whether the straight line from a to b touches the rectangle.
pub fn Bounds.is_touched(self, a: Point, b: Point) -> Bool {
  if max(a.x, b.x) < @low.x or min(a.x, b.x) > @high.x { return false }
  if max(a.y, b.y) < @low.y or min(a.y, b.y) > @high.y { return false }

  corners = [@low, @high, Point { x: @low.x, y: @high.y }, Point { x: @high.x, y: @low.y }]
  corners.any(corner => turn(a, b, corner) >= 0) and corners.any(corner => turn(a, b, corner) <= 0)
}

pub fn Bounds.around(triangle: Triangle) -> Bounds {
  Bounds.between(triangle.a.at, triangle.b.at).including(triangle.c.at)
}

pub spec fn Bounds.holds(self, other: Bounds) -> Bool {
  @low.x <= other.low.x
    and other.high.x <= @high.x
    and @low.y <= other.low.y
    and other.high.y <= @high.y
}

// Whether some place on the leg is in the rectangle.
pub spec fn Bounds.is_entered(self, leg: Leg) -> Bool {
  opaque
  any place: Fraction { @has(leg.x_at(place), leg.y_at(place), place.whole) }
}

// Whether it has the point (x / scale, y / scale).
pub spec fn Bounds.has(self, x: Int, y: Int, scale: Int) -> Bool {
  @low.x * scale <= x <= @high.x * scale and @low.y * scale <= y <= @high.y * scale
}

// A place in a triangle is a mean of its corners, so it's in the rectangle around them.
pub proof fn is_entered_around(triangle: Triangle, leg: Leg, place: Fraction) {
  require leg.is_inside(triangle, place)

  claim Bounds.around(triangle).is_entered(leg)

  (x, y, scale) = (leg.x_at(place), leg.y_at(place), place.whole)
  (a, b, c) = (triangle.a.at, triangle.b.at, triangle.c.at)
  (u, v, w) = (weight(b, c, x, y, scale), weight(c, a, x, y, scale), weight(a, b, x, y, scale))
  (area, around) = (turn(a, b, c), Bounds.around(triangle))
  mean_is_between(around.low.x, around.high.x, u, a.x, v, b.x, w, c.x, area, x, scale)
  mean_is_between(around.low.y, around.high.y, u, a.y, v, b.y, w, c.y, area, y, scale)
}

// A leg can't enter a rectangle without touching each one around it.
pub proof fn Bounds.is_touched_first(self, leg: Leg) {
  claim every inner: Bounds {
    if @holds(inner) and inner.is_entered(leg) { @is_touched(leg.start, leg.end) }
  }

  prove every inner: Bounds, place: Fraction {
    if @holds(inner) and inner.has(leg.x_at(place), leg.y_at(place), place.whole) {
      @is_touched(leg.start, leg.end)
    }
  } by {
    @is_touched_at(leg, place)
  }
}

proof fn Bounds.is_touched_at(self, leg: Leg, place: Fraction) {
  require @has(leg.x_at(place), leg.y_at(place), place.whole)

  claim @is_touched(leg.start, leg.end)

  // The place is on the leg, so the rectangle's corners aren't all to one side of that.
  (start, end) = (leg.start, leg.end)
  ramp_reaches(@low.x, @high.x, start.x, end.x, place)
  ramp_reaches(@low.y, @high.y, start.y, end.y, place)
  @has_corner_on_each_side(start, end, leg.x_at(place), leg.y_at(place), place.whole)
}

proof fn ramp_reaches(low: Int, high: Int, start: Int, end: Int, place: Fraction) {
  require low * place.whole
    <= start * (place.whole - place.part) + end * place.part
    <= high * place.whole

  claim min(start, end) <= high and max(start, end) >= low
}

proof fn mean_is_between(
  low: Int,
  high: Int,
  u: Int,
  a: Int,
  v: Int,
  b: Int,
  w: Int,
  c: Int,
  area: Int,
  x: Int,
  scale: Int,
) {
  require u >= 0,
    v >= 0,
    w >= 0,
    area > 0,
    u + v + w == area * scale,
    u * a + v * b + w * c == area * x
  require low <= a <= high, low <= b <= high, low <= c <= high

  claim low * scale <= x <= high * scale
}

proof fn Bounds.has_corner_on_each_side(self, a: Point, b: Point, x: Int, y: Int, scale: Int) {
  require scale > 0, @has(x, y, scale), weight(a, b, x, y, scale) == 0

  spec left = Point {
    x: if b.y >= a.y { @low.x } else { @high.x },
    y: if b.x >= a.x { @high.y } else { @low.y },
  }

  spec right = Point {
    x: if b.y >= a.y { @high.x } else { @low.x },
    y: if b.x >= a.x { @low.y } else { @high.y },
  }

  claim turn(a, b, left) >= 0 and turn(a, b, right) <= 0

  prove (b.x - a.x) * (left.y * scale - y) >= 0 and (b.y - a.y) * (left.x * scale - x) <= 0
  prove (b.x - a.x) * (right.y * scale - y) <= 0 and (b.y - a.y) * (right.x * scale - x) >= 0
}
