// Suggests holes for the gaps of a road that has no width.
//
// A gap gets a ladder: pairs of holes on both sides of the road, since holes on the road's own line
// would make no triangles.
import math { tau }
import ./draft { Draft, center_error, centers_per_side }
import ./road { Place, Road, as_float }
import ./span { leg_end }
import ./vector { Vector }
import ./warning { Warning }

// These are shares of `side`, whose circles have a radius of 0.5. A center that's tried may be a
// little off from an empty circle's own. So it only has to be clear of holes a little less far, and
// it may be a little further from the gap.
const clear_radius = 0.5 - center_error
const center_reach = 0.5 + center_error

// Around a bend, this many centers are enough to keep within `center_error` too.
const centers_around_bend = 32

pub fn plan_gaps(edit draft: Draft, unmeasured: [Warning]) {
  for gap in joined(draft.road, unmeasured, draft.side / 2.0) {
    first = draft.suggestions.size
    add_pairs(edit draft, gap)
    surround_bends(edit draft, gap)
    if draft.suggestions.size == first { fill_missed_circles(edit draft, gap.from) }
    draft.sort_from(first)
  }
}

data Gap { from: Place, to: Place }

// Unmeasured stretches that are within `reach` of each other share a ladder.
fn joined(road: Road, unmeasured: [Warning], reach: F64) -> List<Gap> {
  var gaps = List<Gap>()
  for Warning { stretch, .. } in unmeasured {
    if edit gaps.last() is some(last)
        and as_float(road.distance_before(stretch.from) - road.distance_after(last.to)) <= reach {
      last.to = stretch.to
    } else {
      gaps.push(Gap { from: stretch.from, to: stretch.to })
    }
  }

  gaps
}

// The rungs are half of `side` wide, and at most two thirds of it apart. On a straight road that
// meets the aim, even if each hole is a twelfth of `side` out of place.
fn add_pairs(edit draft: Draft, gap: Gap) {
  from = as_float(draft.road.distance_before(gap.from)) - draft.side / 4.0
  to = as_float(draft.road.distance_after(gap.to)) + draft.side / 4.0
  steps = ((to - from) * 1.5 / draft.side).ceil().to_int() else panic("a gap's length is finite")
  for step in 0..=steps {
    if draft.has_more { return }
    distance = from + (to - from) * F64(step) / F64(steps)
    (center, heading) = draft.road.station(distance)
    across = heading.to_left() * (draft.side / 4.0)
    on_road = draft.on_road(distance)
    draft.offer(center + across, on_road)
    draft.offer(center - across, on_road)
  }
}

// A ladder cuts the corner at a sharp bend. So this tries circles all around each bend and each end
// of the gap, and puts a hole in any that's empty.
fn surround_bends(edit draft: Draft, gap: Gap) {
  var places: List<Place> = [gap.from], last: Vector? = none
  for leg in gap.from.leg..gap.to.leg { places.push(Place { leg, along: leg_end }) }
  places.push(gap.to)

  for place in places {
    if draft.has_more { return }
    bend = Vector.of(draft.road.point_near(place))
    if last is some(tried) and (bend - tried).length() < draft.slack() { continue }
    last = bend

    for step in 0..centers_around_bend {
      angle = tau * F64(step) / F64(centers_around_bend)
      outward = Vector { x: angle.cos(), y: angle.sin() } * draft.side
      if not draft.has_hole_within(bend + outward * 0.5, draft.side * clear_radius) {
        draft.offer(bend + outward * 0.25, draft.road.distance_before(place))
      }
    }
  }
}

// A gap always lies in an empty circle that's `side` across, but the ladder and the bends can both
// miss it. So this tries every circle over the place, from the nearest, and puts a hole in the
// middle of any that's empty.
fn fill_missed_circles(edit draft: Draft, place: Place) {
  if draft.has_more { return }

  // Seven steps of the grid each way, and half of another, make a circle's radius.
  var offsets = List<Vector>()
  for x in -7..=7 {
    for y in -7..=7 {
      offsets.push(Vector { x: F64(x), y: F64(y) } * (draft.side / centers_per_side))
    }
  }

  offsets.retain(offset => offset.length() <= draft.side * center_reach)
  for offset in offsets.sorted_by(each => each.length()) {
    center = draft.road.position(place) + offset
    if not draft.has_hole_within(center, draft.side * clear_radius) {
      draft.offer(center, draft.road.distance_before(place))
    }
  }
}
