// The triangles that are small enough to estimate from.
must only panic explicitly

import ./geometry { Point, max_coordinate }
import ./triangle { Triangle }

// The largest is longer than any side can be, so it retains every triangle.
pub type Side = Int where 1 <= it <= 3 * max_coordinate, "must be between 1 and 3,000,000,000"

// Discards each triangle that has a side longer than `max_side`.
pub fn retained(triangles: [Triangle], max_side: Side) -> List<Triangle> {
  claim every each in result { triangles.has(each) and is_small(each, max_side) }
  claim every each in triangles {
    if is_small(each, max_side) { result.has(each) }
  }

  triangles.filter(each => each.squared_longest_side() <= max_side * max_side)
}

pub spec fn is_small(triangle: Triangle, max_side: Int) -> Bool {
  (a, b, c) = (triangle.a.at, triangle.b.at, triangle.c.at)
  is_within(a, b, max_side) and is_within(b, c, max_side) and is_within(c, a, max_side)
}

spec fn is_within(a: Point, b: Point, distance: Int) -> Bool {
  (b.x - a.x) * (b.x - a.x) + (b.y - a.y) * (b.y - a.y) <= distance * distance
}
