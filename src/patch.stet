// One convex part of the strip, and what one triangle, hole or rim shows of the ice in it.
import ./bounds { Bounds }
import ./contour_segment { Spot }
import ./exact { Exact }
import ./extent { Extent, Sides }
import ./geometry { Point, turn }
import ./leg { Leg }
import ./polygon { Polygon, Position, Slope }
import ./rim { Rim }
import ./road { Place, Road, Tenths }
import ./sounding { Sounding, fraction }
import ./span { Fraction, leg_end, leg_start }
import ./survey { Hole, Thickness }
import ./triangle { Triangle }
import ./whole { Whole }

pub type Width = Int where 1 <= it <= 1_000_000, "must be between 1 and 1,000,000"

// The shortest whole step in a leg's direction.
data Heading { x: Int, y: Int }

fn Heading.of(leg: Leg) -> Heading {
  (x, y) = (leg.end.x - leg.start.x, leg.end.y - leg.start.y)
  Heading { x: x / x.gcd(y), y: y / x.gcd(y) }
}

fn Heading.to_left(self) -> Heading { Heading { x: -@y, y: @x } }
fn Heading.reversed(self) -> Heading { Heading { x: -@x, y: -@y } }
fn Heading.dot(self, x: Int, y: Int) -> Int { @x * x + @y * y }
fn Heading.square(self) -> Int { @dot(@x, @y) }
fn Heading.slope(self) -> Slope { Slope(@x, @y, Exact(0)) }

// A rectangle runs the length of its leg. `end` is the heading's slope at the leg's end, and `edge`
// is its slope to the left at the strip's edge, rounded down. A wedge is at the start of its leg,
// and comes after a leg with the heading `before`.
type PatchForm = rectangle(end: Int, edge: Int) | wedge(before: Heading)

// Positions are measured from `origin`, the start of the leg. A wedge also has a circle as a limit.
pub type Patch {
  pub readonly leg: Size,
  origin: Point,
  heading: Heading,
  width: Width,
  form: PatchForm,
  limits: List<Slope>,
}

// The patches go in order along the road.
pub fn along(road: Road, width: Width) -> List<Patch> {
  var patches = List<Patch>()
  for number, leg in road.legs {
    (origin, heading) = (leg.start, Heading.of(leg))
    if number > 0 and Heading.of(road.legs[number - 1]) != heading {
      before = Heading.of(road.legs[number - 1])
      limits: List<Slope> = [before.slope(), heading.reversed().slope()]
      patches.push(Patch { leg: number, origin, heading, width, form: :wedge(before), limits })
    }

    end = heading.dot(leg.end.x - origin.x, leg.end.y - origin.y)
    edge = Exact.root_of(Whole(heading.square())).scaled(Whole(width)).over(Whole(2))
    left = heading.to_left()
    limits: List<Slope> = [
      heading.slope(),
      heading.slope().below(Exact(end)),
      left.slope().below(edge),
      left.reversed().slope().below(edge),
    ]
    form: PatchForm = :rectangle(end, edge.floor().as_int())
    patches.push(Patch { leg: number, origin, heading, width, form, limits })
  }

  patches
}

// An extent that covers all of the patch that's in the bounds. This is the quick test that keeps a
// search away from the exact work below, so it may be too large, but never too small.
pub fn Patch.reach(self, bounds: Bounds) -> Extent? {
  (west, east) = (bounds.low.x - @origin.x, bounds.high.x - @origin.x)
  (south, north) = (bounds.low.y - @origin.y, bounds.high.y - @origin.y)
  box = Offsets { west, east, south, north }
  match @form {
    :rectangle(end, edge) => {
      (from, to) = box.range(@heading)
      (right, left) = box.range(@heading.to_left())
      if to < 0 or from > end or right > edge or left < -edge { return none }
      Extent {
        from: Place { leg: @leg, along: Fraction { part: max(from, 0), whole: end } },
        to: Place { leg: @leg, along: Fraction { part: min(to, end), whole: end } },
        sides: Sides { left: @nearest_of(right, left), right: @nearest_of(-left, -right) },
      }
    }
    :wedge(before) => {
      (x, y) = (0.clamp(west, east), 0.clamp(south, north))
      if 4 * (i128(x) * x + y * y) > @width * @width { return none }
      if box.range(before).1 < 0 or box.range(@heading).0 > 0 { return none }

      // The limits of a narrow wedge run close together on the inner side too.
      if before.dot(@heading.x, @heading.y) > 0 {
        is_left_turn = before.to_left().dot(@heading.x, @heading.y) > 0
        (right, left) = box.range(before.to_left())
        if (is_left_turn and right > 0) or (not is_left_turn and left < 0) { return none }
      }

      @at_bend(before, Tenths.units((100 * (x * x + y * y)).isqrt()))
    }
  }
}

// An upright rectangle, measured from a patch's origin.
data Offsets { west: Int, east: Int, south: Int, north: Int }

// The least and the greatest that the heading's slope is in the rectangle.
fn Offsets.range(self, heading: Heading) -> (Int, Int) {
  (west, east) = (heading.x * @west, heading.x * @east)
  (south, north) = (heading.y * @south, heading.y * @north)
  (min(west, east) + min(south, north), max(west, east) + max(south, north))
}

// How near to the line a range of the slope across it comes, on the side where that's positive.
fn Patch.nearest_of(self, low: Int, high: Int) -> Tenths? {
  if high < 0 { return none }
  if low <= 0 {
    0.0
  } else {
    Tenths.units(Int(100 * i128(low) * low / @heading.square()).isqrt())
  }
}

// The hole's reading, if it's in the patch.
pub fn Patch.reading(self, hole: Hole) -> Sounding? {
  at = Position.of(hole.at, @origin)
  if @limits.any(limit => limit.at(at).sign() < 0) { return none }
  if @form is :wedge(_) and @compare_with_radius(at.squared_distance()) > 0 { return none }
  @sounding(at, Exact(hole.thickness))
}

// The triangle's thinnest point in the patch.
pub fn Patch.thinnest(self, triangle: Triangle) -> Sounding? {
  @thinnest_of(@part_of([triangle.a.at, triangle.b.at, triangle.c.at]), Plane.of(triangle, @origin))
}

// Where the triangle is below the threshold in the patch, and its thinnest point there.
pub fn Patch.thin_part(self, triangle: Triangle, threshold: Thickness) -> (Extent, Sounding)? {
  if @uncut_thin_part(triangle, threshold) is some(found) { return found }

  plane = Plane.of(triangle, @origin)
  var part = @part_of([triangle.a.at, triangle.b.at, triangle.c.at])
  least = try @thinnest_of(part, plane)
  if least.thickness.compare(Exact(threshold)) >= 0 { return none }

  // This keeps the contour too, which isn't thin, although thin ice comes as near to it as you
  // like.
  shortfall = plane.slope.below(Exact(threshold).scaled(plane.area))
  part.cut(shortfall)
  extent = @extent_of(part, across => {
    part.positions().any(at => across.at(at).sign() == 0 and shortfall.at(at).sign() > 0)
  })

  (extent, least)
}

// A shortcut for most of a wide strip's triangles, which are wholly in a rectangle and to one side
// of its line. Their thin parts have no roots in them. This is none for any other triangle.
fn Patch.uncut_thin_part(self, triangle: Triangle, threshold: Thickness) -> (Extent, Sounding)? {
  :rectangle(end, edge) = @form else return none
  holes = [triangle.a, triangle.b, triangle.c]
  is_left = @measure(@heading.to_left(), Spot.of(triangle.a.at)) > 0
  across = if is_left { @heading.to_left() } else { @heading.to_left().reversed() }
  for hole in holes {
    spot = Spot.of(hole.at)
    if not (0 <= @measure(@heading, spot) <= end and 0 < @measure(across, spot) <= edge) {
      return none
    }
  }

  thin_holes = holes.filter(hole => hole.thickness < threshold)
  var corners = thin_holes.map(hole => Spot.of(hole.at))
  if contour_segment.across(triangle, threshold) is some(segment) {
    corners.extend([segment.entry.spot(threshold), segment.exit.spot(threshold)])
  }

  var from = leg_end, to = leg_start, near = leg_end
  for spot in corners {
    ahead = Fraction { part: @measure(@heading, spot), whole: i128(end) * spot.scale }
    aside = Fraction { part: @measure(across, spot), whole: i128(edge) * spot.scale }
    if ahead.is_before(from) { from = ahead }
    if to.is_before(ahead) { to = ahead }
    if aside.is_before(near) { near = aside }
  }

  lowest = try thin_holes.min_by(hole => {
    (hole.thickness, @measure(@heading, Spot.of(hole.at)), hole.at.x, hole.at.y)
  })

  distance = @in_tenths(Exact(near.part).over(Whole(near.whole / edge)))
  extent = Extent {
    from: Place { leg: @leg, along: from },
    to: Place { leg: @leg, along: to },
    sides: if is_left {
      Sides { left: distance, right: none }
    } else {
      Sides { left: none, right: distance }
    },
  }

  (extent, @sounding(Position.of(lowest.at, @origin), Exact(lowest.thickness)))
}

// The heading's slope at the spot, times the spot's scale.
fn Patch.measure(self, heading: Heading, spot: Spot) -> i128 {
  i128(heading.x) * (spot.x - @origin.x * spot.scale)
    + i128(heading.y) * (spot.y - @origin.y * spot.scale)
}

// Where the unmeasured ice beside the rim is in the patch.
pub fn Patch.gap_beside(self, rim: Rim) -> Extent? {
  part = @part_of([rim.from.at, rim.to.at])
  ends = part.positions()
  if ends.all(at => at.is_at(ends[0])) { return none }
  if @form is :wedge(_) and @compare_with_radius(try part.squared_distance()) >= 0 { return none }

  // The rim itself is measured. So if it lies along a limit, the gap has to be on the patch's side.
  outward = Slope.left_of(rim.to.at, rim.from.at, @origin)
  if @limits.any(limit => part.lies_along(limit) and limit.dot(outward).sign() < 0) { return none }
  @extent_of(part, across => part.lies_along(across) and across.dot(outward).sign() > 0)
}

// A triangle's estimate is `slope` over `area`.
data Plane { slope: Slope, area: Whole }

fn Plane.of(triangle: Triangle, origin: Point) -> Plane {
  Triangle { a, b, c } = triangle
  var per_x: i128 = 0, per_y: i128 = 0, at_origin: i128 = 0
  for (corner, from, to) in [(a, b.at, c.at), (b, c.at, a.at), (c, a.at, b.at)] {
    per_x += i128(from.y - to.y) * corner.thickness
    per_y += i128(to.x - from.x) * corner.thickness
    at_origin += i128(turn(from, to, origin)) * corner.thickness
  }

  Plane { slope: Slope(per_x, per_y, Exact(at_origin)), area: Whole(turn(a.at, b.at, c.at)) }
}

// What's within the straight limits.
fn Patch.part_of(self, points: [Point]) -> Polygon {
  var part = Polygon.through(points, @origin)
  for limit in @limits { part.cut(limit) }
  part
}

fn Patch.compare_with_radius(self, squared_distance: Exact) -> Int {
  squared_distance.scaled(Whole(4)).compare(Exact(@width * @width))
}

fn Patch.thinnest_of(self, part: Polygon, plane: Plane) -> Sounding? {
  candidates = match @form {
    :rectangle(_, _) => part.positions()
    :wedge(_) => part.low_points_in_circle(@width, plane.slope)
  }

  var least: Sounding? = none
  for at in candidates {
    least = sounding.first(least, @sounding(at, plane.slope.at(at).over(plane.area)))
  }

  least
}

fn Patch.sounding(self, at: Position, take thickness: Exact) -> Sounding {
  along = match @form {
    :rectangle(end, _) => @heading.slope().at(at).over(Whole(end))
    :wedge(_) => Exact(0)
  }

  position = Position { x: at.x.plus(Exact(@origin.x)), y: at.y.plus(Exact(@origin.y)) }
  Sounding { thickness, leg: @leg, along, position }
}

// The part has some corner. If it only touches one side of the road, along the line, `counts` says
// whether the finding is on that side, which it's given as a slope that rises away from the line.
fn Patch.extent_of(self, part: Polygon, counts: fn(Slope) -> Bool) -> Extent {
  match @form {
    :wedge(before) =>
      @at_bend(before, root_in_tenths(part.squared_distance() else panic("it has a corner")))
    :rectangle(end, _) => {
      (from, to) = part.range(@heading.slope())
      (left, right) = (@heading.to_left().slope(), @heading.to_left().reversed().slope())
      Extent {
        from: Place { leg: @leg, along: fraction(from.over(Whole(end)), :floor) },
        to: Place { leg: @leg, along: fraction(to.over(Whole(end)), :ceiling) },
        sides: Sides { left: @nearness(part, left, counts), right: @nearness(part, right, counts) },
      }
    }
  }
}

fn Patch.nearness(self, part: Polygon, across: Slope, counts: fn(Slope) -> Bool) -> Tenths? {
  (near, far) = part.range(across)
  if far.sign() < 0 or (far.sign() == 0 and not counts(across)) { return none }
  if near.sign() <= 0 { 0.0 } else { @in_tenths(near) }
}

// The distance from the line at which the slope across it has a value, rounded down.
fn Patch.in_tenths(self, across: Exact) -> Tenths {
  root_in_tenths(across.times(across).over(Whole(@heading.square())))
}

// A wedge is on the outer side of its bend, or on both if the road turns right back.
fn Patch.at_bend(self, before: Heading, distance: Tenths) -> Extent {
  leftward = before.to_left().dot(@heading.x, @heading.y)
  bend = Place { leg: @leg, along: leg_start }
  Extent {
    from: bend,
    to: bend,
    sides: Sides {
      left: if leftward <= 0 { distance } else { none },
      right: if leftward >= 0 { distance } else { none },
    },
  }
}

// The square root, rounded down.
fn root_in_tenths(square: Exact) -> Tenths {
  Tenths.units(square.scaled(Whole(100)).floor().floor_root().as_int())
}
