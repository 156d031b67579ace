// The thinnest ice that's known on the road, for the report's summary.
import ./assessment { Assessment }
import ./road { Place }
import ./stretches { Estimate }

pub fn on_road(found: Assessment) -> Estimate? {
  spec legs = found.road.legs

  // It's never above the reading of a hole that the road passes over.
  claim every hole in found.holes, place: Place {
    if place.leg < legs.size and legs[place.leg].is_at(hole.at, place.along) {
      result is some(least) and least.thickness.units <= 10 * hole.thickness
    }
  }

  // Nor is it above any triangle's estimate at any place on the road.
  claim every triangle in found.triangles, place: Place {
    if place.leg < legs.size and legs[place.leg].is_inside(triangle, place.along) {
      result is some(least)
        and legs[place.leg].is_at_least(triangle, place.along, least.thickness.units)
    }
  }

  found.stretches.filter_map(each => each.thinnest()).min_by(each => each.thickness)
}
