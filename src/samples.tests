// Ways to write down and generate holes, and a model of the ice, for the other tests.
import random
import ./geometry { Coordinate, Point }
import ./survey { Hole, Thickness }
import ./triangle { Triangle }

pub fn point(x: Coordinate, y: Coordinate) -> Point { Point { x, y } }

pub fn hole(x: Coordinate, y: Coordinate, thickness: Thickness) -> Hole {
  Hole { at: point(x, y), thickness }
}

// Scatters holes over a square. On a small one, many are in line or on a circle, and with few
// thicknesses, many of those tie again.
pub fn scatter(edit rng: random.Rng, count: Int, width: Int, thicknesses: Int) -> List<Hole> {
  var holes = List<Hole>()
  for _ in 0..count {
    holes.push(hole(rng.below(width), rng.below(width), rng.below(thicknesses)))
  }

  holes
}

// The model looks at one point, (x, y) / scale, and solves for the slope of each triangle in turn.
pub fn ice_at(triangles: [Triangle], x: i128, y: i128, scale: i128, threshold: Thickness) -> Str {
  for triangle in triangles {
    (a, b, c) = (triangle.a, triangle.b, triangle.c)
    (ux, uy, vx, vy) = (b.at.x - a.at.x, b.at.y - a.at.y, c.at.x - a.at.x, c.at.y - a.at.y)
    (px, py) = (x - scale * a.at.x, y - scale * a.at.y)
    (u, v, all) = (px * vy - py * vx, py * ux - px * uy, scale * (ux * vy - uy * vx))
    if u < 0 or v < 0 or u + v > all { continue }
    estimate = all * a.thickness + u * (b.thickness - a.thickness) + v * (c.thickness - a.thickness)
    return if estimate < all * threshold { "thin" } else { "not below" }
  }

  "unmeasured"
}
