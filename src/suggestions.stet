// Suggests where to drill next. This is only advice, so it's worked out in floats.
//
// A thin stretch gets one hole at its thinnest estimate. Gaps are planned by line_planner.stet, or
// by strip_planner.stet if the road has a width.
import ./assessment { Assessment }
import ./draft { Draft }
import ./geometry { Point }
import ./line_planner
import ./road { Tenths, as_float }
import ./strip_planner

pub table Reason | text: Str {
  check_thin     | "check the thinnest estimate"
  fill_gap       | "measure a gap"
}

pub data Suggestion { at: Point, distance: Tenths, reason: Reason }

// `has_more` says that the list was cut short.
pub data Plan { suggestions: List<Suggestion>, has_more: Bool }

// Thin stretches come first, and then the gaps, each in order along the road.
pub fn plan(found: Assessment, most: Size) -> Plan {
  var draft = Draft(found.road, found.holes, side_for(found), most)
  add_checks(edit draft, found)

  unmeasured = found.warnings.filter(each => each.stretch.finding is :unmeasured)
  match found.limits.width {
    none => line_planner.plan_gaps(edit draft, unmeasured)
    some(width) => strip_planner.plan_gaps(edit draft, unmeasured, width, found.triangles)
  }

  Plan { suggestions: draft.suggestions, has_more: draft.has_more }
}

// A shorter road is planned as if it were this long. A ladder's holes may be a twelfth of the side
// out of place, and that's then a whole unit, which is room to round them.
const least_size = 12.0

// The longest side to plan for. Limiting it by the road's size keeps the holes near the road, even
// if any side is allowed.
fn side_for(found: Assessment) -> F64 {
  size = max(as_float(found.road.length()), F64(found.limits.width else 0))
  min(F64(found.limits.max_side), max(size, least_size))
}

fn add_checks(edit draft: Draft, found: Assessment) {
  var drilled = Set.of(found.holes.map(hole => hole.at))
  for warning in found.warnings {
    (:thin(least), some(at)) = (warning.stretch.finding, warning.thinnest_at) else continue
    if drilled.has(at) { continue }
    drilled.add(at)
    distance = found.road.distance_before(least.place)
    draft.add(Suggestion { at, distance, reason: :check_thin })
  }
}
