// A slow model of the whole road, to compare the report and the map with. It shares only the
// triangulation with the code, and that has a model of its own in delaunay.tests.
import random
import ./assessment { Assessment, Limits, assess }
import ./delaunay
import ./geometry { Point }
import ./road { Road }
import ./samples { Solved, estimate_at, hole, ice_at, point, solve }
import ./survey { Hole, Survey }
import ./triangle { Triangle }

// All that a crew gives the command.
pub data Job { readings: List<Hole>, points: List<Point>, limits: Limits }

// A crowded survey has ties, repeated readings, and road along the triangles' sides. On a steep
// one, the thin stretches can be a millionth of a unit long.
pub table Terrain | width: Int | thicknesses: List<Int> {
  crowded         | 7          | [1, 2, 3, 4, 5]
  gentle          | 100        | [0, 1, 2, 3, 4, 7, 12]
  steep           | 12         | [0, 2, 3, 50, 1_000_000]
}

// The road may leave the survey and cross itself, and it often goes back the way that it came.
pub fn random_job(seed: u64, terrain: Terrain) -> Job {
  var rng = random.new(seed), readings = List<Hole>(), points = List<Point>()
  (width, thicknesses) = (terrain.width, terrain.thicknesses)
  origin = [0, -width / 2, 999_999_000][rng.below(3)]
  for _ in 0..rng.below(30) {
    thickness = thicknesses[rng.below(thicknesses.size)]
    readings.push(hole(origin + rng.below(width), rng.below(width) - origin, thickness))
  }

  point_count = 2 + rng.below(5)
  while points.size < point_count or points.all(each => each == points[0]) {
    if points.size >= 2 and rng.below(4) == 0 {
      points.push(points[points.size - 2])
    } else {
      points.push(point(origin + rng.below(width + 2) - 1, rng.below(width + 2) - 1 - origin))
    }
  }

  Job { readings, points, limits: Limits { threshold: 3, max_side: width / 3 + rng.below(width) } }
}

// What the code makes of the job.
pub fn Job.assessed(self) -> Assessment {
  line = Road.through(@points) else panic("the test's road has no length")
  assess(Survey(@readings), line, @limits)
}

// The thinnest reading at each position, from west to east.
pub fn Job.holes(self) -> List<Hole> {
  var holes = @readings.filter(each => {
    @readings.all(other => other.at != each.at or other.thickness >= each.thickness)
  })

  holes.sort()
  holes.dedup()
  holes
}

pub fn Job.triangles(self) -> List<Triangle> {
  delaunay.triangulate(Survey(@holes())).filter(each => {
    [(each.a.at, each.b.at), (each.b.at, each.c.at), (each.c.at, each.a.at)].all(((p, q)) => {
      (p.x - q.x).pow(2) + (p.y - q.y).pow(2) <= @limits.max_side.pow(2)
    })
  })
}

// A place on the road. `tenths` is its estimate, rounded down.
pub data Station { distance: F64, x: F64, y: F64, tenths: Int?, ends_leg: Bool }

// A longest run of road with one answer from `ice_at`, and the places where it bends or meets a
// cut.
pub data Run { ice: Text, stations: List<Station> }

pub fn Run.start(self) -> Station { @stations[0] }
pub fn Run.end(self) -> Station { @stations[@stations.size - 1] }

// The two ends, and the bends between them.
pub fn Run.course(self) -> List<Station> {
  [@start()] + @stations[1..@stations.size - 1].filter(each => each.ends_leg) + [@end()]
}

pub fn Run.thinnest(self) -> Int? {
  if @ice == "unmeasured" { none } else { @stations.filter_map(each => each.tenths).min() }
}

// Cuts each leg wherever the answer could change, and looks at the middle of each part.
pub fn Job.runs(self) -> List<Run> {
  triangles = @triangles()
  var runs = List<Run>(), so_far = 0.0
  for i in 1..@points.size {
    (start, end) = (@points[i - 1], @points[i])
    if start == end { continue }
    shares = cuts(triangles, start, end, @limits.threshold)
    stations = shares.map(share => station(triangles, start, end, share, so_far))
    for j in 1..shares.size {
      (a, b) = (shares[j - 1], shares[j])
      if not a.is_less(b) { continue }
      middle = Share { part: a.part * b.whole + b.part * a.whole, whole: 2 * a.whole * b.whole }
      (x, y) = middle.between(start, end)
      ice = ice_at(triangles, x, y, middle.whole, @limits.threshold)
      if edit runs.last() is some(last) and last.ice == ice {
        last.stations.push(stations[j])
      } else {
        runs.push(Run { ice, stations: [stations[j - 1], stations[j]] })
      }
    }

    so_far = stations[stations.size - 1].distance
  }

  runs
}

// Steps along the road from one whole point to the next, and stops at each hole. A station's
// `tenths` is the reading.
pub fn Job.holes_passed(self) -> List<Station> {
  holes = @holes()
  var passed = List<Station>(), so_far = 0.0
  for i in 1..@points.size {
    (start, end) = (@points[i - 1], @points[i])
    if start == end { continue }
    steps = (end.x - start.x).gcd(end.y - start.y)
    for step in 0..=steps {
      here = station([], start, end, Share { part: step, whole: steps }, so_far)
      x = start.x + (end.x - start.x) / steps * step
      y = start.y + (end.y - start.y) / steps * step
      if holes.first_where(each => each.at == point(x, y)) is some(drilled) {
        passed.push(Station { ..here, tenths: 10 * drilled.thickness })
      }

      if step == steps { so_far = here.distance }
    }
  }

  passed
}

data Share { part: i128, whole: i128 }

fn Share.is_less(self, other: Share) -> Bool { @part * other.whole < other.part * @whole }

// The coordinates, times `whole`.
fn Share.between(self, start: Point, end: Point) -> (i128, i128) {
  (@whole * start.x + @part * (end.x - start.x), @whole * start.y + @part * (end.y - start.y))
}

// The leg's ends, and where it crosses the line of any triangle's side or threshold, in order.
fn cuts(triangles: [Triangle], start: Point, end: Point, threshold: Int) -> List<Share> {
  var shares: List<Share> = [Share { part: 0, whole: 1 }, Share { part: 1, whole: 1 }]
  for triangle in triangles {
    before = margins(solve(triangle, start.x, start.y, 1), threshold)
    after = margins(solve(triangle, end.x, end.y, 1), threshold)
    for k in 0..4 {
      if before[k] * after[k] < 0 {
        shares.push(Share { part: before[k].abs(), whole: (before[k] - after[k]).abs() })
      }
    }
  }

  shares.sort_with((a, b) => a.is_less(b))
  shares
}

fn margins(at: Solved, threshold: Int) -> [i128; 4] {
  [at.u, at.v, at.all - at.u - at.v, at.estimate - at.all * threshold]
}

fn station(triangles: [Triangle], start: Point, end: Point, share: Share, so_far: F64) -> Station {
  (x, y) = share.between(start, end)
  (dx, dy) = (F64(end.x - start.x), F64(end.y - start.y))
  along = F64(share.part) / F64(share.whole)
  Station {
    distance: so_far + along * (dx * dx + dy * dy).sqrt(),
    x: F64(start.x) + along * dx,
    y: F64(start.y) + along * dy,
    tenths: estimate_at(triangles, x, y, share.whole)
      .map(((top, bottom)) => Int(10 * top / bottom)),
    ends_leg: share.part == share.whole,
  }
}

// Half of the roads run along x and y, so that the strip's edges meet holes and sides exactly.
pub fn random_wide_job(seed: u64, terrain: Terrain) -> Job {
  var job = random_job(seed, terrain), rng = random.new(~seed)
  job.limits.width = 1 + rng.below([2, terrain.width / 2, 2 * terrain.width][rng.below(3)])
  if rng.below(2) == 0 {
    for i in reverse 1..job.points.size {
      job.points.insert(i, point(job.points[i].x, job.points[i - 1].y))
    }
  }

  job
}

// Tries each terrain, with and without a width.
pub fn any_job(seed: u64) -> Job {
  terrain = each(Terrain.all)
  if each(false, true) { random_wide_job(seed, terrain) } else { random_job(seed, terrain) }
}
