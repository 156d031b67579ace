// The strip's shape in floats, for advice and for drawing. No finding depends on it.
import ./leg { Leg }
import ./road { Place, Road, Tenths }
import ./span { leg_end, leg_start }
import ./vector { Vector }
import ./geometry

// The headings have length 1. `angle` is positive for a turn to the left, and negative for one
// to the right or right back.
data Bend { at: Vector, before: Vector, after: Vector, angle: F64 }

fn Bend.between(first: Leg, second: Leg) -> Bend {
  (before, after) = (heading(first), heading(second))
  sine = before.to_left().dot(after)
  leftward = geometry.turn(first.start, first.end, second.end)
  size = sine.abs().atan2(before.dot(after))
  Bend {
    at: Vector.of(second.start),
    before,
    after,
    angle: if leftward > 0 { size } else { -size },
  }
}

fn heading(leg: Leg) -> Vector {
  step = Vector.of(leg.end) - Vector.of(leg.start)
  step / step.length()
}

// A part of the strip's width, by offsets to the left of the line.
pub data Lane { from: F64, to: F64 }

// A convex part of the strip, which begins at a distance along the road.
pub type Area { distance: Tenths, shape: Shape }

type Shape =
  | rectangle(start: Vector, heading: Vector, length: F64, lane: Lane)
  | wedge(Bend, radius: F64)

// The lane's areas between two places. A wedge is given whole, if the lane is on its side at all.
pub fn areas(road: Road, from: Place, to: Place, lane: Lane) -> List<Area> {
  var all = List<Area>()
  for leg in from.leg..=to.leg {
    first = if leg == from.leg { from } else { Place { leg, along: leg_start } }
    last = if leg == to.leg { to } else { Place { leg, along: leg_end } }
    distance = road.distance_before(first)
    if leg > 0 and first.along.part == 0 {
      bend = Bend.between(road.legs[leg - 1], road.legs[leg])
      radius = if bend.angle > 0.0 { -lane.from } else { lane.to }
      if radius > 0.0 { all.push(Area { distance, shape: :wedge(bend, radius) }) }
    }

    start = road.position(first)
    length = (road.position(last) - start).length()
    all.push(Area { distance, shape: :rectangle(start, heading(road.legs[leg]), length, lane) })
  }

  all
}

// The center and the radius of a circle that holds the area.
pub fn Area.circle(self) -> (Vector, F64) {
  match @shape {
    :rectangle(start, ahead, length, lane) =>
      (start + ahead * (length / 2.0), length / 2.0 + max(lane.to, -lane.from))
    :wedge(bend, radius) => (bend.at, radius)
  }
}

// The area's nearest point to a position, and that point's distance along the road.
pub fn Area.nearest(self, position: Vector) -> (Vector, F64) {
  begins = F64(@distance.units) / 10.0
  match @shape {
    :rectangle(start, ahead, length, lane) => {
      along = (position - start).dot(ahead).clamp(0.0, length)
      across = (position - start).dot(ahead.to_left()).clamp(lane.from, lane.to)
      (start + ahead * along + ahead.to_left() * across, begins + along)
    }
    :wedge(bend, radius) => (bend.at + bend.nearest(position - bend.at, radius), begins)
  }
}

// Both are measured from the bend's point.
fn Bend.nearest(self, away: Vector, radius: F64) -> Vector {
  outward = if @angle > 0.0 { -1.0 } else { 1.0 }
  (first, last) = (@before.to_left() * outward, @after.to_left() * outward)
  is_between = away.dot(@before) > 0.0 and away.dot(@after) < 0.0
  if is_between { return away * min(1.0, radius / away.length()) }
  edge = if away.dot(first) > away.dot(last) { first } else { last }
  edge * away.dot(edge).clamp(0.0, radius)
}
