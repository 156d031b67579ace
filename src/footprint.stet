// The strip's shape in floats, for advice and for drawing. No finding depends on it.
import ./leg { Leg }
import ./road { Place, Road, Tenths, as_float }
import ./span { leg_end, leg_start }
import ./vector { Vector }
import ./geometry

// The headings have length 1. `angle` is positive for a turn to the left, and negative for one
// to the right or right back.
data Bend { at: Vector, before: Vector, after: Vector, angle: F64 }

fn Bend.between(first: Leg, second: Leg) -> Bend {
  (before, after) = (heading(first), heading(second))
  sine = before.to_left().dot(after)
  leftward = geometry.turn(first.start, first.end, second.end)
  size = sine.abs().atan2(before.dot(after))
  Bend {
    at: Vector.of(second.start),
    before,
    after,
    angle: if leftward > 0 { size } else { -size },
  }
}

fn step(leg: Leg) -> Vector { Vector.of(leg.end) - Vector.of(leg.start) }
fn heading(leg: Leg) -> Vector { step(leg) / step(leg).length() }

// The strip's outline, up its left edge and back down its right. An arc is drawn as straight steps
// that stray from it by at most `tolerance`.
pub fn outline(road: Road, width: F64, tolerance: F64) -> List<Vector> {
  back = road.legs.reversed().map(leg => Leg { start: leg.end, end: leg.start })
  left_edge(road.legs, width / 2.0, tolerance) + left_edge(back, width / 2.0, tolerance)
}

fn left_edge(legs: [Leg], radius: F64, tolerance: F64) -> List<Vector> {
  (first, last) = (legs[0], legs[legs.size - 1])
  var points: List<Vector> = [Vector.of(first.start) + heading(first).to_left() * radius]
  for i in 1..legs.size {
    bend = Bend.between(legs[i - 1], legs[i])
    if bend.angle < 0.0 {
      points.append(bend.arc(radius, tolerance))
    } else {
      points.append(
        bend.inner_corner(radius, min(step(legs[i - 1]).length(), step(legs[i]).length()))
      )
    }
  }

  points + [Vector.of(last.end) + heading(last).to_left() * radius]
}

fn Bend.arc(self, radius: F64, tolerance: F64) -> List<Vector> {
  steps = (-@angle * (radius / (8.0 * tolerance)).sqrt() + 1.0).floor().to_int()
    else panic("an arc is finite")
  List.filled_by(steps + 1, i => {
    turned = @angle * F64(i) / F64(steps)
    @at + (@before.to_left() * turned.cos() - @before * turned.sin()) * radius
  })
}

// The two edges end where they cross. But if a leg is too short for that, the square end of the
// other's strip may stick out, so both ends are drawn in to the bend's point.
fn Bend.inner_corner(self, radius: F64, shorter_leg: F64) -> List<Vector> {
  (cut, corner) = (radius * (@angle / 2.0).tan(), @at + @before.to_left() * radius)
  if 2.0 * cut <= shorter_leg {
    [corner - @before * cut]
  } else {
    [corner, @at, @at + @after.to_left() * radius]
  }
}

// A part of the strip's width, by offsets to the left of the line.
pub data Lane { from: F64, to: F64 }

// A convex part of the strip, which begins at a distance along the road.
pub type Region { distance: Tenths, form: RegionForm }

type RegionForm =
  | rectangle(start: Vector, heading: Vector, length: F64, lane: Lane)
  | wedge(Bend, radius: F64)

// The lane's regions between two places. A wedge is given whole, if the lane is on its side at all.
pub fn regions(road: Road, from: Place, to: Place, lane: Lane) -> List<Region> {
  var all = List<Region>()
  for leg in from.leg..=to.leg {
    first = if leg == from.leg { from } else { Place { leg, along: leg_start } }
    last = if leg == to.leg { to } else { Place { leg, along: leg_end } }
    distance = road.distance_before(first)
    if leg > 0 and first.along.part == 0 {
      bend = Bend.between(road.legs[leg - 1], road.legs[leg])
      radius = if bend.angle > 0.0 { -lane.from } else { lane.to }
      if radius > 0.0 { all.push(Region { distance, form: :wedge(bend, radius) }) }
    }

    start = road.position(first)
    length = (road.position(last) - start).length()
    all.push(Region { distance, form: :rectangle(start, heading(road.legs[leg]), length, lane) })
  }

  all
}

// The center and the radius of a circle that holds the region.
pub fn Region.circle(self) -> (Vector, F64) {
  match @form {
    :rectangle(start, ahead, length, lane) =>
      (start + ahead * (length / 2.0), length / 2.0 + max(lane.to, -lane.from))
    :wedge(bend, radius) => (bend.at, radius)
  }
}

// The region's nearest point to a position, and that point's distance along the road.
pub fn Region.nearest(self, position: Vector) -> (Vector, F64) {
  begins = as_float(@distance)
  match @form {
    :rectangle(start, ahead, length, lane) => {
      along = (position - start).dot(ahead).clamp(0.0, length)
      across = (position - start).dot(ahead.to_left()).clamp(lane.from, lane.to)
      (start + ahead * along + ahead.to_left() * across, begins + along)
    }
    :wedge(bend, radius) => (bend.at + bend.nearest(position - bend.at, radius), begins)
  }
}

// Both are measured from the bend's point.
fn Bend.nearest(self, away: Vector, radius: F64) -> Vector {
  outward = if @angle > 0.0 { -1.0 } else { 1.0 }
  (first, last) = (@before.to_left() * outward, @after.to_left() * outward)
  is_between = away.dot(@before) > 0.0 and away.dot(@after) < 0.0
  if is_between { return away * min(1.0, radius / away.length()) }
  edge = if away.dot(first) > away.dot(last) { first } else { last }
  edge * away.dot(edge).clamp(0.0, radius)
}
