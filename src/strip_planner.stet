// Suggests holes for the gaps of a road that has a width.
//
// A gap gets a ladder whose rungs have as many holes as it takes to span the strip. A search then
// fills the circles that the ladder left empty.
import ./draft { Draft, centers_per_side }
import ./footprint { Lane, Region }
import ./geometry { max_coordinate }
import ./ground { Ground }
import ./patch { Width }
import ./road { as_float }
import ./stretches { Stretch }
import ./triangle { Triangle }
import ./vector { Vector }
import ./warning { Warning }

pub fn plan_gaps(edit draft: Draft, unmeasured: [Warning], width: Width, triangles: [Triangle]) {
  var search = Search { ground: Ground(triangles) }
  for warning in unmeasured {
    if draft.has_more { return }
    (gap, lane) = (warning.stretch, lane_of(warning, F64(width)))
    first = draft.suggestions.size
    add_rungs(edit draft, gap, lane, search.ground)
    for region in footprint.regions(draft.road, gap.from, gap.to, lane) {
      for square in squares_over(draft.side, region) {
        _ = search.fill_square(edit draft, square, region)
      }
    }

    draft.sort_from(first)
  }
}

// A warning that's only on one side needs nothing nearer to the line than it comes itself.
fn lane_of(warning: Warning, width: F64) -> Lane {
  match (warning.sides.left, warning.sides.right) {
    (some(near), none) => Lane { from: as_float(near), to: width / 2.0 }
    (none, some(near)) => Lane { from: -width / 2.0, to: -as_float(near) }
    else => Lane { from: -width / 2.0, to: width / 2.0 }
  }
}

// These three are shares of `side`. The ladder's holes are at most this far apart, along the road
// and across it, so that a diagonal between them is short enough to be retained, with room to
// spare.
const hole_spacing = 0.6

// A hole that's within half a step of one of the ladder's places stands in for it.
const stand_in_reach = hole_spacing / 2.0

// A place that has no gap this near is in measured ice, and is left out. The ladder's corners have
// to stay, and they're about 0.35 from the gap's own.
const gap_reach = 0.4

// The ladder reaches a quarter of `side` beyond the gap. It needn't be exact, since the circles are
// tried afterward.
fn add_rungs(edit draft: Draft, gap: Stretch, lane: Lane, ground: Ground) {
  along = Spread.over(
    draft.side,
    as_float(draft.road.distance_before(gap.from)),
    as_float(draft.road.distance_after(gap.to)),
  )
  across = Spread.over(draft.side, lane.from, lane.to)
  for rung in 0..=along.steps {
    (center, heading) = draft.road.station(along.at(rung))
    for step in 0..=across.steps {
      if draft.has_more { return }
      ideal = center + heading.to_left() * across.at(step)
      if not draft.has_hole_within(ideal, draft.side * stand_in_reach)
          and ground.has_gap_within(ideal, draft.side * gap_reach) {
        draft.offer(ideal, draft.on_road(along.at(rung)))
      }
    }
  }
}

data Spread { from: F64, to: F64, steps: Int }

fn Spread.over(side: F64, from: F64, to: F64) -> Spread {
  steps =
    ((to - from + side / 2.0) / (side * hole_spacing)).ceil().to_int() else panic("a gap is finite")
  Spread { from: from - side / 4.0, to: to + side / 4.0, steps }
}

fn Spread.at(self, step: Int) -> F64 { @from + (@to - @from) * F64(step) / F64(@steps) }

// One of a grid of squares that starts at the origin. Each level's are twice as wide as the last's.
data Square { level: Size, x: Int, y: Int }

// No point of a square is further from its middle than this share of its width. It's half of √2,
// rounded up.
const half_diagonal = 0.71

// The middles of the squares at level 0 are the centers that are tried.
fn square_width(side: F64, level: Size) -> F64 { side / centers_per_side * F64(1 << level) }

// These hold the center of every circle that's `side` across and reaches the region.
fn squares_over(side: F64, region: Region) -> List<Square> {
  (center, radius) = region.circle()
  reach = radius + side / 2.0
  var level = 0
  while square_width(side, level) < 2.0 * reach { level += 1 }
  corner = (center - Vector { x: reach, y: reach }) / square_width(side, level)
  (some(x), some(y)) =
    (corner.x.floor().to_int(), corner.y.floor().to_int()) else panic("it's finite")
  two_by_two(level, x, y)
}

fn two_by_two(level: Size, x: Int, y: Int) -> List<Square> {
  [x, x + 1].flat_map(column => [y, y + 1].map(row => Square { level, x: column, y: row }))
}

// The search for empty circles. It remembers the squares that are settled, so that a strip which
// covers the same ice again needn't try them again.
type Search { ground: Ground, settled: Set<Square> = Set() }

// Puts a hole in each empty circle that's `side` across, reaches a gap in the region, and has its
// center in the square. A square that might have such a center is quartered, until it's small
// enough for one hole to serve all of its circles. Returns whether no other region could need more
// of it.
fn Search.fill_square(edit self, edit draft: Draft, square: Square, region: Region) -> Bool {
  width = square_width(draft.side, square.level)
  center = Vector { x: F64(square.x) + 0.5, y: F64(square.y) + 0.5 } * width
  (radius, doubt) = (draft.side / 2.0, width * half_diagonal)
  (nearest, distance) = region.nearest(center)
  away = (center - nearest).length()
  if @settled.has(square) { return true }
  if draft.has_more or away > radius + doubt { return false }

  is_needed = max(center.x.abs(), center.y.abs()) - width / 2.0 <= F64(max_coordinate)
    and (doubt > radius or not draft.has_hole_within(center, radius - doubt))
    and @ground.has_gap_within(center, radius + doubt)
  if is_needed and square.level > 0 {
    var is_settled = true
    for quarter in two_by_two(square.level - 1, 2 * square.x, 2 * square.y) {
      if not @fill_square(edit draft, quarter, region) { is_settled = false }
    }

    if not is_settled { return false }
  } else if is_needed {
    // Closer to the road is better, if the hole is still in the circle once it's rounded.
    draft.offer(
      nearest + (center - nearest) * (draft.side / 4.0 / max(away, draft.side / 4.0)),
      draft.on_road(distance),
    )
    if not draft.has_hole_within(center, radius - doubt) {
      draft.offer(center, draft.on_road(distance))
    }
  }

  @settled.add(square)
  true
}
