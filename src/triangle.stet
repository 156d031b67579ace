// Three holes, and the flat slope of ice that's estimated between them.
must only panic explicitly

import ./geometry { Area, Point, squared_distance, turn }
import ./survey { Hole, Thickness }

// The corners go counterclockwise.
pub data Triangle { a: Hole, b: Hole, c: Hole } where turn(a.at, b.at, c.at) > 0

pub fn Triangle.squared_longest_side(self) -> Area {
  (a, b, c) = (@a.at, @b.at, @c.at)
  max(squared_distance(a, b), max(squared_distance(b, c), squared_distance(c, a)))
}

pub fn Triangle.thinnest(self) -> Thickness { min(@a.thickness, min(@b.thickness, @c.thickness)) }
pub fn Triangle.thickest(self) -> Thickness { max(@a.thickness, max(@b.thickness, @c.thickness)) }

// The claims below speak of the point (x / scale, y / scale), for a positive scale.

// Whether the point is inside the triangle or on its outline.
pub spec fn Triangle.has(self, x: Int, y: Int, scale: Int) -> Bool {
  weight(@b.at, @c.at, x, y, scale) >= 0
    and weight(@c.at, @a.at, x, y, scale) >= 0
    and weight(@a.at, @b.at, x, y, scale) >= 0
}

// This has the sign of the estimate at the point, less `level`. The estimate is the mean of the
// three readings, each weighted by the area that the point makes with the opposite side.
pub spec fn Triangle.excess(self, x: Int, y: Int, scale: Int, level: Int) -> Int {
  weight(@b.at, @c.at, x, y, scale) * (@a.thickness - level)
    + weight(@c.at, @a.at, x, y, scale) * (@b.thickness - level)
    + weight(@a.at, @b.at, x, y, scale) * (@c.thickness - level)
}

pub spec fn weight(from: Point, to: Point, x: Int, y: Int, scale: Int) -> Int {
  (to.x - from.x) * (y - from.y * scale) - (to.y - from.y) * (x - from.x * scale)
}

pub spec fn Triangle.has_corner(self, hole: Hole) -> Bool { hole == @a or hole == @b or hole == @c }

// At a hole, the estimate is the reading.
pub proof fn Triangle.corner_is_exact(self, hole: Hole, level: Int) {
  require @has_corner(hole)

  claim @has(hole.at.x, hole.at.y, 1)
  claim @excess(hole.at.x, hole.at.y, 1, level)
    == turn(@a.at, @b.at, @c.at) * (hole.thickness - level)
}

// Between two points, the estimate changes evenly, and we never leave the triangle.
pub proof fn Triangle.mixes(
  self,
  px: Int,
  py: Int,
  ps: Int,
  i: Int,
  qx: Int,
  qy: Int,
  qs: Int,
  j: Int,
  level: Int,
) {
  claim @excess(px * i + qx * j, py * i + qy * j, ps * i + qs * j, level)
    == @excess(px, py, ps, level) * i + @excess(qx, qy, qs, level) * j
  claim if i >= 0 and j >= 0 and @has(px, py, ps) and @has(qx, qy, qs) {
    @has(px * i + qx * j, py * i + qy * j, ps * i + qs * j)
  }
}

pub proof fn Triangle.has_one_estimate(self, x: Int, y: Int, scale: Int, low: Int, high: Int) {
  require scale > 0, low < high
  claim @excess(x, y, scale, low) > @excess(x, y, scale, high)

  prove @excess(x, y, scale, low) - @excess(x, y, scale, high)
    == turn(@a.at, @b.at, @c.at) * scale * (high - low)
}
