// Ways to write down and generate holes, for the other tests.
import ./geometry { Coordinate, Point }
import ./survey { Hole, Thickness }

pub fn point(x: Coordinate, y: Coordinate) -> Point { Point { x, y } }

pub fn hole(x: Coordinate, y: Coordinate, thickness: Thickness) -> Hole {
  Hole { at: point(x, y), thickness }
}
