// The outline of the retained triangles, which is where measured ice ends.
import ./survey { Hole }
import ./triangle { Triangle }

// A side of just one triangle. That's on its left, and unmeasured ice is on its right.
pub data Rim { from: Hole, to: Hole }

pub fn around(triangles: [Triangle]) -> List<Rim> {
  // Two triangles that share a side go along it in opposite directions.
  var unpaired = Set<Rim>()
  for Triangle { a, b, c } in triangles {
    for (from, to) in [(a, b), (b, c), (c, a)] {
      if not unpaired.swap_remove(Rim { from: to, to: from }) { unpaired.add(Rim { from, to }) }
    }
  }

  unpaired.keys()
}
