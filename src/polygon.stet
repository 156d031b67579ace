// Convex polygons with exact corners, which lines can cut down to a side, a point or nothing.
//
// Positions are measured from an origin that's close by, which keeps the numbers small.
import ./exact { Exact }
import ./geometry { Point }
import ./whole { Whole }

pub data Position { x: Exact, y: Exact }

pub fn Position.of(point: Point, origin: Point) -> Position {
  Position { x: Exact(point.x - origin.x), y: Exact(point.y - origin.y) }
}

pub fn Position.is_at(self, other: Position) -> Bool {
  @x.compare(other.x) == 0 and @y.compare(other.y) == 0
}

pub fn Position.squared_distance(self) -> Exact { @x.times(@x).plus(@y.times(@y)) }

// A quantity that changes evenly over the plane. As a limit, it keeps what's at zero or above.
pub data Slope { per_x: Whole, per_y: Whole, at_origin: Exact }

pub fn Slope.new(per_x: i128, per_y: i128, take at_origin: Exact) -> Slope {
  Slope { per_x: Whole(per_x), per_y: Whole(per_y), at_origin }
}

pub fn Slope.left_of(from: Point, to: Point, origin: Point) -> Slope {
  Slope(from.y - to.y, to.x - from.x, Exact(geometry.turn(from, to, origin)))
}

pub fn Slope.at(self, position: Position) -> Exact {
  position.x.scaled(@per_x).plus(position.y.scaled(@per_y)).plus(@at_origin)
}

// The level, less this slope.
pub fn Slope.below(self, level: Exact) -> Slope {
  Slope { per_x: @per_x.negated(), per_y: @per_y.negated(), at_origin: level.minus(@at_origin) }
}

// This is positive if the two rise in roughly one direction.
pub fn Slope.dot(self, other: Slope) -> Whole {
  @per_x.times(other.per_x).plus(@per_y.times(other.per_y))
}

// Where both are zero. They mustn't be parallel.
fn Slope.crossing(self, other: Slope) -> Position {
  divisor = @per_x.times(other.per_y).minus(@per_y.times(other.per_x))
  Position {
    x: other.at_origin.scaled(@per_y).minus(@at_origin.scaled(other.per_y)).over(divisor),
    y: @at_origin.scaled(other.per_x).minus(other.at_origin.scaled(@per_x)).over(divisor),
  }
}

// The line through the origin that's square to this one.
fn Slope.turned(self) -> Slope {
  Slope { per_x: @per_y.negated(), per_y: @per_x, at_origin: Exact(0) }
}

// Where it's zero on a circle around the origin. The slope must be whole at the origin.
fn Slope.on_circle(self, diameter: Int) -> List<Position> {
  steepness = @dot(self)
  room =
    steepness.times(Whole(diameter).squared()).minus(@at_origin.scaled(Whole(2)).floor().squared())
  if room.sign() < 0 { return [] }
  half_chord = Exact.root_of(room).over(Whole(2))
  [half_chord, Exact(0).minus(half_chord)].map(offset => @crossing(Slope {
    ..@turned(),
    at_origin: offset,
  }))
}

// `onward` is the number of the limit that the side to the next corner lies on. Each new corner is
// worked out from two limits, and not from older corners, so the numbers don't grow with each cut.
data Corner { at: Position, onward: Size }

pub type Polygon { limits: List<Slope>, corners: List<Corner> }

// The points go counterclockwise. Two points make a polygon that's only a side.
pub fn Polygon.through(points: [Point], origin: Point) -> Polygon {
  Polygon {
    limits: List.filled_by(
      points.size,
      i => Slope.left_of(points[i], points[(i + 1) % points.size], origin),
    ),
    corners: List.filled_by(points.size, i => Corner {
      at: Position.of(points[i], origin),
      onward: i,
    }),
  }
}

pub fn Polygon.positions(self) -> List<Position> { @corners.map(corner => corner.at) }

// The least and the greatest that the slope is in a polygon that has some corner.
pub fn Polygon.range(self, slope: Slope) -> (Exact, Exact) {
  values = @corners.map(corner => slope.at(corner.at))
  (some(low), some(high)) =
    (exact.least(values), exact.greatest(values)) else panic("it has a corner")
  (low, high)
}

pub fn Polygon.lies_along(self, slope: Slope) -> Bool {
  @corners.all(corner => slope.at(corner.at).sign() == 0)
}

pub fn Polygon.cut(edit self, limit: Slope) {
  signs = @corners.map(corner => limit.at(corner.at).sign())
  if signs.all(sign => sign >= 0) { return }

  var kept = List<Corner>()
  for i, corner in @corners {
    (here, next) = (signs[i], signs[(i + 1) % signs.size])
    if here == 0 and next < 0 {
      kept.push(Corner { at: corner.at, onward: @limits.size })
    } else if here >= 0 {
      kept.push(corner)
    }

    if here * next < 0 {
      onward = if here > 0 { @limits.size } else { corner.onward }
      kept.push(Corner { at: @limits[corner.onward].crossing(limit), onward })
    }
  }

  @corners = kept
  @limits.push(limit)
}

// The square of the least distance from the origin, which mustn't be inside the outline.
pub fn Polygon.squared_distance(self) -> Exact? {
  var squares = @corners.map(corner => corner.at.squared_distance())
  for i, corner in @corners {
    side = @limits[corner.onward]
    (square, next) = (side.turned(), @corners[(i + 1) % @corners.size])
    if square.at(corner.at).sign() * square.at(next.at).sign() < 0 {
      squares.push(side.at_origin.times(side.at_origin).over(side.dot(side)))
    }
  }

  exact.least(squares)
}

// Positions that are in both the polygon and a circle around the origin. They include the one where
// the slope is least, and of several such, the one with the least x and then the least y. The
// polygon must have come from three points or more, and its limits must be whole at the origin.
pub fn Polygon.low_points_in_circle(self, diameter: Int, slope: Slope) -> List<Position> {
  squared_radius = Exact(diameter * diameter).over(Whole(4))
  inside = @positions().filter(at => at.squared_distance().compare(squared_radius) <= 0)
  if inside.size == @corners.size { return inside }

  // Along the arc, it's least straight downhill from the origin. On level ice, a tie goes west.
  downhill = if slope.dot(slope).sign() == 0 { Slope(1, 0, Exact(0)) } else { slope }
  on_arc =
    downhill.turned().on_circle(diameter) + @limits.flat_map(limit => limit.on_circle(diameter))
  inside + on_arc.filter(at => @limits.all(limit => limit.at(at).sign() >= 0))
}
