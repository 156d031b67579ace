// All that's worked out about one road, for the report and the map to show.
import ./delaunay
import ./patch { Width }
import ./road { Place, Road }
import ./span { leg_start }
import ./stretches { Stretch }
import ./strip
import ./surface { Side }
import ./survey { Choice, DatedReading, Hole, Survey, Thickness }
import ./triangle { Triangle }
import ./warning { Warning }

pub data Limits { threshold: Thickness, max_side: Side, width: Width? = none }

pub type Assessment {
  pub readonly limits: Limits,
  pub readonly holes: List<Hole>,
  pub readonly reading_count: Size,
  pub readonly choice: Choice,
  pub readonly triangles: List<Triangle>,
  pub readonly discarded_triangles: Size,
  pub readonly road: Road,
  pub readonly stretches: List<Stretch>,  // of the road's line, from end to end
  pub readonly warnings: List<Warning>,   // of its strip, or of its line if it has no width
}
  claim every triangle in @triangles { surface.is_small(triangle, @limits.max_side) }
  claim stretches.are_joined(@stretches)
  claim stretches.goes_on_at(@stretches, Place { leg: @road.legs.size, along: leg_start })
  claim every stretch in @stretches { stretch.is_true(@road.legs, @triangles, @limits.threshold) }
  claim @limits.width is not none or warning.are_of_line(@warnings, @stretches)
  claim @limits.width is none or strip.lists_line(@warnings, @stretches)

pub fn assess(survey: Survey, take road: Road, limits: Limits) -> Assessment {
  claim result.limits == limits and result.road == old road
  claim result.holes == survey.holes
  claim result.reading_count == survey.reading_count and result.choice == survey.choice
  claim result.triangles == surface.retained(delaunay.triangulate(survey), limits.max_side)

  all = delaunay.triangulate(survey)
  triangles = surface.retained(all, limits.max_side)
  found = stretches.follow(road, triangles, limits.threshold)
  warnings = match limits.width {
    some(width) => strip.follow(road, width, triangles, limits.threshold, found)
    none => warning.on_line(road, found)
  }

  Assessment {
    limits,
    holes: survey.holes,
    reading_count: survey.reading_count,
    choice: survey.choice,
    discarded_triangles: all.size - triangles.size,
    triangles,
    road,
    stretches: found,
    warnings,
  }
}

// The report, the map and the contours are worked out from an Assessment, and never see the rows.
pub proof fn order_is_ignored(readings: [Hole], shuffled: [Hole], line: Road, limits: Limits) {
  require is_permutation(readings, shuffled)

  claim if assess(Survey(readings), line, limits) returns one {
    if assess(Survey(shuffled), line, limits) returns other { one == other }
  }

  survey.order_is_ignored(readings, shuffled)
}

pub proof fn dated_order_is_ignored(
  readings: [DatedReading],
  shuffled: [DatedReading],
  line: Road,
  limits: Limits,
) {
  require is_permutation(readings, shuffled)

  claim if Survey.of_latest(readings) returns drilled
      and assess(drilled, line, limits) returns one {
    if assess(Survey.of_latest(shuffled), line, limits) returns other { one == other }
  }

  survey.dated_order_is_ignored(readings, shuffled)
}
