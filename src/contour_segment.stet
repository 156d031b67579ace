// Where a contour crosses one triangle.
//
// A contour is the edge of the ice that's thinner than its level. So a hole that's exactly at the
// level counts with the thicker ice, and a contour through it needs no special case.
must only panic explicitly

import ./geometry { Point }
import ./survey { Hole, Thickness }
import ./triangle { Triangle }

// The exact point (x / scale, y / scale).
pub data Spot { x: Int, y: Int, scale: Int }

pub fn Spot.of(point: Point) -> Spot { Spot { x: point.x, y: point.y, scale: 1 } }

// A side of a triangle that a contour crosses. The triangles on both sides name it the same way.
pub data Crossing { thin: Hole, thick: Hole }

pub fn Crossing.spot(self, level: Thickness) -> Spot {
  (below, above) = (level - @thin.thickness, @thick.thickness - level)
  Spot {
    x: @thin.at.x * above + @thick.at.x * below,
    y: @thin.at.y * above + @thick.at.y * below,
    scale: above + below,
  }
}

// The thinner ice is on the left of the way from `entry` to `exit`.
pub data Segment { entry: Crossing, exit: Crossing }

pub fn across(triangle: Triangle, level: Thickness) -> Segment? {
  claim (result is not none) == (triangle.thinnest() < level <= triangle.thickest())
  claim if result is some(segment) {
    is_on_contour(triangle, level, segment.entry.spot(level))
      and is_on_contour(triangle, level, segment.exit.spot(level))
  }

  (a, b, c) = (triangle.a, triangle.b, triangle.c)
  entry = try (crossing(a, b, level) else crossing(b, c, level) else crossing(c, a, level))
  exit = try (crossing(b, a, level) else crossing(c, b, level) else crossing(a, c, level))
  proof crossing_is_on_contour(triangle, level, entry)
  proof crossing_is_on_contour(triangle, level, exit)
  Segment { entry, exit }
}

fn crossing(thin: Hole, thick: Hole, level: Thickness) -> Crossing? {
  if thin.thickness < level <= thick.thickness { Crossing { thin, thick } } else { none }
}

spec fn is_on_contour(triangle: Triangle, level: Int, spot: Spot) -> Bool {
  spot.scale > 0
    and triangle.has(spot.x, spot.y, spot.scale)
    and triangle.excess(spot.x, spot.y, spot.scale, level) == 0
}

proof fn crossing_is_on_contour(triangle: Triangle, level: Thickness, side: Crossing) {
  require triangle.has_corner(side.thin), triangle.has_corner(side.thick)
  require side.thin.thickness < level <= side.thick.thickness

  claim is_on_contour(triangle, level, side.spot(level))

  (p, q) = (side.thin.at, side.thick.at)
  (below, above) = (level - side.thin.thickness, side.thick.thickness - level)
  triangle.corner_is_exact(side.thin, level)
  triangle.corner_is_exact(side.thick, level)
  triangle.mixes(p.x, p.y, 1, above, q.x, q.y, 1, below, level)
}

// No point is on a triangle's segments for two levels. A point of a segment is a mix of its two
// ends, and its parts say how much of each. They're any size, so equal points can get equal scales.
pub proof fn levels_never_meet(
  triangle: Triangle,
  low: Thickness,
  high: Thickness,
  low_parts: (Int, Int),
  high_parts: (Int, Int),
) {
  require low < high, low_parts.0 >= 0, low_parts.1 >= 0, low_parts.0 + low_parts.1 > 0

  claim if across(triangle, low) is some(one) and across(triangle, high) is some(other) {
    mix(one, low, low_parts) != mix(other, high, high_parts)
  }

  if across(triangle, low) is some(one) and across(triangle, high) is some(other) {
    // A shared point would have both levels as its estimate.
    mix_is_level(triangle, one, low, low_parts)
    mix_is_level(triangle, other, high, high_parts)
    (x, y, scale) = mix(one, low, low_parts)
    triangle.has_one_estimate(x, y, scale, low, high)
  }
}

spec fn mix(segment: Segment, level: Thickness, parts: (Int, Int)) -> (Int, Int, Int) {
  (p, q, i, j) = (segment.entry.spot(level), segment.exit.spot(level), parts.0, parts.1)
  (p.x * i + q.x * j, p.y * i + q.y * j, p.scale * i + q.scale * j)
}

proof fn mix_is_level(triangle: Triangle, segment: Segment, level: Thickness, parts: (Int, Int)) {
  require is_on_contour(triangle, level, segment.entry.spot(level))
  require is_on_contour(triangle, level, segment.exit.spot(level))

  spec point = mix(segment, level, parts)
  claim triangle.excess(point.0, point.1, point.2, level) == 0

  (p, q) = (segment.entry.spot(level), segment.exit.spot(level))
  triangle.mixes(p.x, p.y, p.scale, parts.0, q.x, q.y, q.scale, parts.1, level)
}
