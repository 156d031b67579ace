// Ways to write down and generate holes, for the other tests.
import random
import ./geometry { Coordinate, Point }
import ./survey { Hole, Thickness }

pub fn point(x: Coordinate, y: Coordinate) -> Point { Point { x, y } }

pub fn hole(x: Coordinate, y: Coordinate, thickness: Thickness) -> Hole {
  Hole { at: point(x, y), thickness }
}

// Scatters holes over a square. On a small one, many are in line or on a circle, and with few
// thicknesses, many of those tie again.
pub fn scatter(edit rng: random.Rng, count: Int, width: Int, thicknesses: Int) -> List<Hole> {
  var holes = List<Hole>()
  for _ in 0..count {
    holes.push(hole(rng.below(width), rng.below(width), rng.below(thicknesses)))
  }

  holes
}
