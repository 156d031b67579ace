// An upright rectangle, which includes its outline.
must only panic explicitly

import ./geometry { Point, turn }
import ./leg { Leg }
import ./span { Fraction }
import ./triangle { Triangle, weight }

pub data Bounds { low: Point, high: Point }

pub fn Bounds.between(a: Point, b: Point) -> Bounds {
  Bounds { low: a, high: a }.union(Bounds { low: b, high: b })
}

pub fn Bounds.union(self, other: Bounds) -> Bounds {
  Bounds {
    low: Point { x: min(@low.x, other.low.x), y: min(@low.y, other.low.y) },
    high: Point { x: max(@high.x, other.high.x), y: max(@high.y, other.high.y) },
  }
}

pub fn Bounds.including(self, point: Point) -> Bounds { @union(Bounds { low: point, high: point }) }

// Whether the straight line from a to b touches the rectangle.
pub fn Bounds.is_touched(self, a: Point, b: Point) -> Bool {
  if max(a.x, b.x) < @low.x or min(a.x, b.x) > @high.x { return false }
  if max(a.y, b.y) < @low.y or min(a.y, b.y) > @high.y { return false }

  corners = [@low, @high, Point { x: @low.x, y: @high.y }, Point { x: @high.x, y: @low.y }]
  corners.any(corner => turn(a, b, corner) >= 0) and corners.any(corner => turn(a, b, corner) <= 0)
}

pub spec fn Bounds.holds(self, triangle: Triangle) -> Bool {
  @has(triangle.a.at.x, triangle.a.at.y, 1)
    and @has(triangle.b.at.x, triangle.b.at.y, 1)
    and @has(triangle.c.at.x, triangle.c.at.y, 1)
}

// Whether it has the point (x / scale, y / scale).
pub spec fn Bounds.has(self, x: Int, y: Int, scale: Int) -> Bool {
  @low.x * scale <= x <= @high.x * scale and @low.y * scale <= y <= @high.y * scale
}

// A leg can't enter a triangle without touching each rectangle around it.
pub proof fn Bounds.is_touched_first(self, triangle: Triangle, leg: Leg, place: Fraction) {
  require @holds(triangle), leg.is_inside(triangle, place)

  claim @is_touched(leg.start, leg.end)

  (x, y, scale) = (leg.x_at(place), leg.y_at(place), place.whole)
  (a, b, c) = (triangle.a.at, triangle.b.at, triangle.c.at)
  (u, v, w) = (weight(b, c, x, y, scale), weight(c, a, x, y, scale), weight(a, b, x, y, scale))

  // The place is a mean of the triangle's corners, so it's in the rectangle.
  area = turn(a, b, c)
  mean_is_between(@low.x, @high.x, u, a.x, v, b.x, w, c.x, area, x, scale)
  mean_is_between(@low.y, @high.y, u, a.y, v, b.y, w, c.y, area, y, scale)

  // It's also on the leg, so the rectangle's corners aren't all to one side of that.
  (start, end) = (leg.start, leg.end)
  prove min(start.x, end.x) <= @high.x and max(start.x, end.x) >= @low.x
  prove min(start.y, end.y) <= @high.y and max(start.y, end.y) >= @low.y
  @has_corner_on_each_side(start, end, x, y, scale)
}

proof fn mean_is_between(
  low: Int,
  high: Int,
  u: Int,
  a: Int,
  v: Int,
  b: Int,
  w: Int,
  c: Int,
  area: Int,
  x: Int,
  scale: Int,
) {
  require u >= 0,
    v >= 0,
    w >= 0,
    area > 0,
    u + v + w == area * scale,
    u * a + v * b + w * c == area * x
  require low <= a <= high, low <= b <= high, low <= c <= high

  claim low * scale <= x <= high * scale
}

proof fn Bounds.has_corner_on_each_side(self, a: Point, b: Point, x: Int, y: Int, scale: Int) {
  require scale > 0, @has(x, y, scale), weight(a, b, x, y, scale) == 0

  spec left = Point {
    x: if b.y >= a.y { @low.x } else { @high.x },
    y: if b.x >= a.x { @high.y } else { @low.y },
  }

  spec right = Point {
    x: if b.y >= a.y { @high.x } else { @low.x },
    y: if b.x >= a.x { @low.y } else { @high.y },
  }

  claim turn(a, b, left) >= 0 and turn(a, b, right) <= 0

  prove (b.x - a.x) * (left.y * scale - y) >= 0 and (b.y - a.y) * (left.x * scale - x) <= 0
  prove (b.x - a.x) * (right.y * scale - y) <= 0 and (b.y - a.y) * (right.x * scale - x) >= 0
}
