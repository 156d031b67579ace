// Says roughly where the unmeasured ice is, so that no hole is suggested far from it.
import ./bounds { Bounds }
import ./leg { Leg }
import ./rim { Rim }
import ./shape_index { Index }
import ./triangle { Triangle }
import ./vector { Vector }

pub type Ground { triangles: Index<Triangle>, rims: Index<Rim> }

pub fn Ground.new(take triangles: List<Triangle>) -> Ground {
  rims = Index(rim.around(triangles))
  Ground { triangles: Index(triangles), rims }
}

// This may also be true for a gap that's further off, by up to a triangle's side.
pub fn Ground.has_gap_within(self, place: Vector, radius: F64) -> Bool {
  at = place.nearest_point() else return true
  var walk = @rims.walk()
  if @rims.next(edit walk, (bounds, _) => distance(bounds, place) <= radius + 1.0) is not none {
    return true
  }

  // With no rim nearby, the ice around the place is all measured or all unmeasured.
  spot = Leg { start: at, end: at }
  @triangles.near(spot).all(each => spot.visit(each) is none)
}

fn distance(bounds: Bounds, place: Vector) -> F64 {
  (low, high) = (Vector.of(bounds.low), Vector.of(bounds.high))
  (Vector { x: place.x.clamp(low.x, high.x), y: place.y.clamp(low.y, high.y) } - place).length()
}
