// All that's worked out about one road, for the report and the map to show.
import ./delaunay
import ./road { Road }
import ./stretches { Stretch }
import ./surface { Side }
import ./survey { Hole, Survey, Thickness }
import ./triangle { Triangle }

pub data Limits { threshold: Thickness, max_side: Side }

pub data Assessment {
  limits: Limits,
  holes: List<Hole>,
  repeated_readings: Size,
  triangles: List<Triangle>,
  discarded_triangles: Size,
  road: Road,
  stretches: List<Stretch>,
}

pub fn assess(readings: [Hole], take road: Road, limits: Limits) -> Assessment {
  survey = Survey(readings)
  all = delaunay.triangulate(survey)
  triangles = surface.retained(all, limits.max_side)
  found = stretches.follow(road, triangles, limits.threshold)
  Assessment {
    limits,
    repeated_readings: readings.size - survey.holes.size,
    holes: survey.holes,
    discarded_triangles: all.size - triangles.size,
    triangles,
    road,
    stretches: found,
  }
}
