// Suggests where to drill next.
//
// A thin stretch gets one hole at its thinnest estimate. An unmeasured stretch gets a ladder: pairs
// of holes on both sides of the road, since holes on the road's own line would make no triangles.
// If the road has a width, the rungs have as many holes as it takes to span that.
// This is only advice, so it's worked out in floats.
import math { tau }
import ./assessment { Assessment }
import ./footprint { Area, Lane }
import ./geometry { Point, max_coordinate }
import ./ground { Ground }
import ./road { Place, Road, Tenths }
import ./span { leg_end }
import ./stretches { Stretch }
import ./vector { Grid, Vector }
import ./warning { Warning }

pub table Reason | text: Str {
  check_thin     | "check the thinnest estimate"
  fill_gap       | "measure a gap"
}

pub data Suggestion { at: Point, distance: Tenths, reason: Reason }

// `has_more` says that the list was cut short.
pub data Plan { suggestions: List<Suggestion>, has_more: Bool }

// Thin stretches come first, and then the gaps, each in order along the road.
pub fn plan(found: Assessment, most: Size) -> Plan {
  // Limiting this by the road's size keeps the holes near it, even if any side is allowed.
  size = max(as_float(found.road.length()), F64(found.limits.width else 0))
  side = min(F64(found.limits.max_side), max(size, 12.0))
  var planner = Planner { road: found.road, side, most, taken: Grid(side) }
  for hole in found.holes { planner.taken.add(Vector.of(hole.at)) }

  var drilled = Set.of(found.holes.map(hole => hole.at))
  for warning in found.warnings {
    (:thin(least), some(at)) = (warning.stretch.finding, warning.thinnest_at) else continue
    if drilled.has(at) { continue }
    drilled.add(at)
    planner.add(Suggestion {
      at,
      distance: found.road.distance_before(least.place),
      reason: :check_thin,
    })
  }

  unmeasured = found.warnings.filter(each => each.stretch.finding is :unmeasured)
  if found.limits.width is some(width) {
    ground = Ground(found.triangles)
    for warning in unmeasured {
      planner.cover(warning.stretch, lane_of(warning, F64(width)), ground)
    }
  } else {
    for gap in gaps(found.road, unmeasured, side / 2.0) {
      first = planner.suggestions.size
      planner.add_ladder(gap)
      planner.surround_bends(gap)
      if planner.suggestions.size == first { planner.fill_circles_over(gap.from) }
      planner.suggestions[first..].sort_by(each => each.distance)
    }
  }

  Plan { suggestions: planner.suggestions, has_more: planner.has_more }
}

// A warning that's only on one side needs nothing nearer to the line than it comes itself.
fn lane_of(warning: Warning, width: F64) -> Lane {
  match (warning.sides.left, warning.sides.right) {
    (some(near), none) => Lane { from: as_float(near), to: width / 2.0 }
    (none, some(near)) => Lane { from: -width / 2.0, to: -as_float(near) }
    else => Lane { from: -width / 2.0, to: width / 2.0 }
  }
}

data Gap { from: Place, to: Place }

// Unmeasured stretches that are within `reach` of each other share a ladder.
fn gaps(road: Road, unmeasured: [Warning], reach: F64) -> List<Gap> {
  var joined = List<Gap>()
  for Warning { stretch, .. } in unmeasured {
    if edit joined.last() is some(last)
        and as_float(road.distance_before(stretch.from) - road.distance_after(last.to)) <= reach {
      last.to = stretch.to
    } else {
      joined.push(Gap { from: stretch.from, to: stretch.to })
    }
  }

  joined
}

// The aim is that every circle which is `side` across and reaches a gap has a hole in it. Delaunay
// circles are empty, so those over the gap are then smaller, and their triangles are retained.
type Planner {
  road: read Road,
  side: F64,
  most: Size,
  taken: Grid,  // the holes that are drilled or suggested
  suggestions: List<Suggestion> = [],
  has_more: Bool = false,
  // so that a strip which covers the same ice again needn't try it again
  settled: Set<Square> = Set(),
}

// The rungs are half of `side` wide, and at most two thirds of it apart. On a straight road that
// meets the aim, even if each hole is a twelfth of `side` out of place.
fn Planner.add_ladder(edit self, gap: Gap) {
  from = as_float(@road.distance_before(gap.from)) - @side / 4.0
  to = as_float(@road.distance_after(gap.to)) + @side / 4.0
  steps = ((to - from) * 1.5 / @side).ceil().to_int() else panic("a gap's length is finite")
  for step in 0..=steps {
    if @has_more { return }
    distance = from + (to - from) * F64(step) / F64(steps)
    (center, heading) = @road.station(distance)
    across = heading.to_left() * (@side / 4.0)
    on_road = @on_road(distance)
    @offer(center + across, on_road)
    @offer(center - across, on_road)
  }
}

// A ladder cuts the corner at a sharp bend. So this tries circles all around each bend and each end
// of the gap, and puts a hole in any that's empty.
fn Planner.surround_bends(edit self, gap: Gap) {
  var places: List<Place> = [gap.from], last: Vector? = none
  for leg in gap.from.leg..gap.to.leg { places.push(Place { leg, along: leg_end }) }
  places.push(gap.to)

  for place in places {
    if @has_more { return }
    bend = Vector.of(@road.point_near(place))
    if last is some(tried) and (bend - tried).length() < @slack() { continue }
    last = bend

    for step in 0..32 {
      angle = tau * F64(step) / 32.0
      outward = Vector { x: angle.cos(), y: angle.sin() } * @side
      if not @taken.has_within(bend + outward * 0.5, @side * 0.45) {
        @offer(bend + outward * 0.25, @road.distance_before(place))
      }
    }
  }
}

// A gap always lies in an empty circle that's `side` across, but the ladder and the bends can both
// miss it. So this tries every circle over the place, from the nearest, and puts a hole in the
// middle of any that's empty. Each such circle has one of these centers within a twentieth of
// `side` of its own.
fn Planner.fill_circles_over(edit self, place: Place) {
  if @has_more { return }
  var offsets = List<Vector>()
  for x in -7..=7 {
    for y in -7..=7 {
      offsets.push(Vector { x: F64(x), y: F64(y) } * (@side / 15.0))
    }
  }

  offsets.retain(offset => offset.length() <= @side * 0.55)
  for offset in offsets.sorted_by(each => each.length()) {
    center = @road.position(place) + offset
    if not @taken.has_within(center, @side * 0.45) { @offer(center, @road.distance_before(place)) }
  }
}

// Meets the aim for one unmeasured stretch of the strip.
fn Planner.cover(edit self, gap: Stretch, lane: Lane, ground: Ground) {
  if @has_more { return }
  first = @suggestions.size
  @add_wide_ladder(gap, lane, ground)
  for area in footprint.areas(@road, gap.from, gap.to, lane) {
    for square in @squares_over(area) { _ = @fill_circles_in(square, area, ground) }
  }

  @suggestions[first..].sort_by(each => each.distance)
}

// This reaches a quarter of `side` beyond the gap, with its holes at most 0.6 of `side` apart. It
// needn't be exact, since the circles are tried afterward.
fn Planner.add_wide_ladder(edit self, gap: Stretch, lane: Lane, ground: Ground) {
  along = @spread(as_float(@road.distance_before(gap.from)), as_float(@road.distance_after(gap.to)))
  across = @spread(lane.from, lane.to)
  for rung in 0..=along.steps {
    (center, heading) = @road.station(along.at(rung))
    for step in 0..=across.steps {
      if @has_more { return }
      ideal = center + heading.to_left() * across.at(step)
      if not @taken.has_within(ideal, @side * 0.3) and ground.has_gap_within(ideal, @side * 0.4) {
        @offer(ideal, @on_road(along.at(rung)))
      }
    }
  }
}

data Spread { from: F64, to: F64, steps: Int }

fn Planner.spread(self, from: F64, to: F64) -> Spread {
  steps = ((to - from + @side / 2.0) / (@side * 0.6)).ceil().to_int() else panic("a gap is finite")
  Spread { from: from - @side / 4.0, to: to + @side / 4.0, steps }
}

fn Spread.at(self, step: Int) -> F64 { @from + (@to - @from) * F64(step) / F64(@steps) }

// One of a grid of squares that starts at the origin. Each level's are twice as wide as the last's.
data Square { level: Size, x: Int, y: Int }

// At level 0, no point of a square is more than a twentieth of `side` from its middle.
fn Planner.width_at(self, level: Size) -> F64 { @side / 15.0 * F64(1 << level) }

// These hold the center of every circle that's `side` across and reaches the area.
fn Planner.squares_over(self, area: Area) -> List<Square> {
  (center, radius) = area.circle()
  reach = radius + @side / 2.0
  var level = 0
  while @width_at(level) < 2.0 * reach { level += 1 }
  corner = (center - Vector { x: reach, y: reach }) / @width_at(level)
  (some(x), some(y)) =
    (corner.x.floor().to_int(), corner.y.floor().to_int()) else panic("it's finite")
  two_by_two(level, x, y)
}

fn two_by_two(level: Size, x: Int, y: Int) -> List<Square> {
  [x, x + 1].flat_map(column => [y, y + 1].map(row => Square { level, x: column, y: row }))
}

// Puts a hole in each empty circle that's `side` across, reaches a gap in the area, and has its
// center in the square. A square that might have such a center is quartered, until it's small
// enough for one hole to serve all of its circles. Returns whether no other area could need more of
// it.
fn Planner.fill_circles_in(edit self, square: Square, area: Area, ground: Ground) -> Bool {
  width = @width_at(square.level)
  center = Vector { x: F64(square.x) + 0.5, y: F64(square.y) + 0.5 } * width
  (radius, doubt) = (@side / 2.0, width * 0.71)
  (nearest, distance) = area.nearest(center)
  away = (center - nearest).length()
  if @settled.has(square) { return true }
  if @has_more or away > radius + doubt { return false }

  is_needed = max(center.x.abs(), center.y.abs()) - width / 2.0 <= F64(max_coordinate)
    and (doubt > radius or not @taken.has_within(center, radius - doubt))
    and ground.has_gap_within(center, radius + doubt)
  if is_needed and square.level > 0 {
    var is_settled = true
    for quarter in two_by_two(square.level - 1, 2 * square.x, 2 * square.y) {
      if not @fill_circles_in(quarter, area, ground) { is_settled = false }
    }

    if not is_settled { return false }
  } else if is_needed {
    // Closer to the road is better, if the hole is still in the circle once it's rounded.
    @offer(
      nearest + (center - nearest) * (@side / 4.0 / max(away, @side / 4.0)),
      @on_road(distance),
    )
    if not @taken.has_within(center, radius - doubt) { @offer(center, @on_road(distance)) }
  }

  @settled.add(square)
  true
}

// A ladder goes on past the road's ends.
fn Planner.on_road(self, distance: F64) -> Tenths {
  Tenths.from_float(distance.clamp(0.0, as_float(@road.length())), :half_even)
    else panic("it's no longer than the road")
}

// Rounding moves a place by less than 0.75, and the grid only merges holes if `side` is over 32,
// where this has room for both. So no point is ever suggested twice.
fn Planner.slack(self) -> F64 { max(@side / 12.0, 0.75) }

// A place is passed over if there's a hole close by, or if the holes' file couldn't hold it.
fn Planner.offer(edit self, ideal: Vector, distance: Tenths) {
  at = ideal.nearest_point() else return
  if not @taken.has_within(ideal, @slack()) { @add(Suggestion { at, distance, reason: :fill_gap }) }
}

fn Planner.add(edit self, suggestion: Suggestion) {
  if @suggestions.size == @most {
    @has_more = true
    return
  }

  @taken.add(Vector.of(suggestion.at))
  @suggestions.push(suggestion)
}

fn as_float(distance: Tenths) -> F64 { F64(distance.units) / 10.0 }
