// Three holes, and the flat slope of ice that's estimated between them.
must only panic explicitly

import ./geometry { Area, squared_distance, turn }
import ./survey { Hole }

// The corners go counterclockwise.
pub data Triangle { a: Hole, b: Hole, c: Hole } where turn(a.at, b.at, c.at) > 0

pub fn Triangle.squared_longest_side(self) -> Area {
  (a, b, c) = (@a.at, @b.at, @c.at)
  max(squared_distance(a, b), max(squared_distance(b, c), squared_distance(c, a)))
}
