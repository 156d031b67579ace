// Joins the triangles' segments into whole lines of equal thickness.
import ./contour_segment { Crossing, Spot }
import ./survey { Thickness, max_thickness }
import ./triangle { Triangle }

pub type Interval = Int where 1 <= it <= max_thickness, "must be between 1 and 1,000,000"

// The thinner ice is on the left. A loop ends with its first spot, and every spot is in lowest
// terms.
pub data Contour { level: Thickness, spots: List<Spot> }

// The first of 1, 2, 5, 10, 20 and so on that gives at most ten steps across the triangles.
pub fn round_interval(triangles: [Triangle]) -> Interval {
  (thinnest, thickest) = thickness_range(triangles) else return 1
  round_number_from((thickest - thinnest).ceil_div(10))
}

// The first of 1, 2, 5, 10, 20 and so on that's at least `least`.
pub fn round_number_from(least: Int) -> Int {
  var power = 1
  loop {
    for step in [power, 2 * power, 5 * power] {
      if step >= least { return step }
    }

    power *= 10
  }
}

// The threshold and the multiples of `interval` that the triangles span, from thin to thick.
pub fn levels(triangles: [Triangle], interval: Interval, threshold: Thickness) -> List<Thickness> {
  var found: List<Thickness> = [threshold]
  if thickness_range(triangles) is some((thinnest, thickest)) {
    for step in thinnest / interval + 1..=thickest / interval { found.push(step * interval) }
  }

  found.sort()
  found.dedup()
  found
}

fn thickness_range(triangles: [Triangle]) -> (Thickness, Thickness)? {
  thinnest = try triangles.min_by(each => each.thinnest())
  thickest = try triangles.max_by(each => each.thickest())
  (thinnest.thinnest(), thickest.thickest())
}

// The levels have to go from thin to thick.
pub fn trace_all(triangles: [Triangle], sorted_levels: [Thickness]) -> List<Contour> {
  var crossed = List.filled(sorted_levels.size, List<Size>())
  for index, triangle in triangles {
    first = sorted_levels.partition_point(level => level <= triangle.thinnest())
    end = sorted_levels.partition_point(level => level <= triangle.thickest())
    for at in first..end { crossed[at].push(index) }
  }

  var contours = List<Contour>()
  for at, level in sorted_levels {
    var exits = Map<Crossing, Crossing>()
    for index in crossed[at] {
      segment = contour_segment.across(triangles[index], level) else panic("it spans the level")
      exits[segment.entry] = segment.exit
    }

    contours.append(join(exits, level))
  }

  contours
}

// Where a segment leaves one triangle, the next enters its neighbor.
fn join(take exits: Map<Crossing, Crossing>, level: Thickness) -> List<Contour> {
  // An open line has to be followed from its start. What's left after those is loops.
  entries = exits.keys()
  continued = Set.of(exits.values())
  var contours = List<Contour>()
  for start in entries.filter(entry => not continued.has(entry)) + entries {
    var at = start, spots: List<Spot> = [lowest_terms(start.spot(level))]
    while exits.swap_remove(at) is some(next) {
      spots.push(lowest_terms(next.spot(level)))
      at = next
    }

    // A line that goes through a hole crosses several sides there, and may be just that one spot.
    spots.dedup()
    if spots.size > 1 { contours.push(Contour { level, spots }) }
  }

  contours
}

fn lowest_terms(spot: Spot) -> Spot {
  divisor = spot.x.gcd(spot.y).gcd(spot.scale)
  Spot { x: spot.x / divisor, y: spot.y / divisor, scale: spot.scale / divisor }
}
