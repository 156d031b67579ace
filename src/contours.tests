import random
import ./delaunay
import ./samples { hole, scatter }
import ./surface
import ./survey { Hole, Survey }

fn whole(x: Int, y: Int) -> Spot { Spot { x, y, scale: 1 } }

// A square whose corners are all one thickness, with a hole in the middle.
fn pyramid(rim: Thickness, middle: Thickness) -> List<Triangle> {
  corners = [hole(0, 0, rim), hole(8, 0, rim), hole(0, 8, rim), hole(8, 8, rim)]
  delaunay.triangulate(Survey(corners + [hole(4, 4, middle)]))
}

test "a thin spot is circled counterclockwise" {
  spots: List<Spot> = [whole(6, 2), whole(6, 6), whole(2, 6), whole(2, 2), whole(6, 2)]
  expect trace_all(pyramid(50, 30), [40]) == [Contour { level: 40, spots }]
}

test "a peak or a plain at exactly the level has no contour" {
  expect trace_all(pyramid(each(30, 40), 40), [40]).is_empty()
}

test "a contour goes through holes that are exactly at its level" {
  holes = [hole(0, 0, 30), hole(0, 9, 30), hole(5, 0, 40), hole(5, 9, 40), hole(9, 4, 50)]
  expect trace_all(delaunay.triangulate(Survey(holes)), [40])
    == [Contour { level: 40, spots: [whole(5, 0), whole(5, 9)] }]
}

test "the levels are the interval's multiples and the threshold" {
  expect levels(pyramid(20, 50), 10, 35) == [30, 35, 40, 50]
  expect levels(pyramid(21, 49), 10, 40) == [30, 40]
  expect levels([], 10, 40) == [40]
  expect [10, 11, 50, 51, 1_000_000].map(top => round_interval(pyramid(0, top)))
    == [1, 2, 5, 10, 100_000]
}

fn side(p: Spot, q: Spot, r: Spot) -> Int {
  (
    p.x * (q.y * r.scale - r.y * q.scale)
      - p.y * (q.x * r.scale - r.x * q.scale)
      + p.scale * (q.x * r.y - r.x * q.y)
  ).sign()
}

fn is_on(p: Spot, q: Spot, r: Spot) -> Bool {
  along = (p.x * r.scale - r.x * p.scale) * (q.x * r.scale - r.x * q.scale)
    + (p.y * r.scale - r.y * p.scale) * (q.y * r.scale - r.y * q.scale)
  side(p, q, r) == 0 and along <= 0
}

fn touch(p: Spot, q: Spot, r: Spot, s: Spot) -> Bool {
  cross = side(p, q, r) * side(p, q, s) < 0 and side(r, s, p) * side(r, s, q) < 0
  cross or is_on(p, q, r) or is_on(p, q, s) or is_on(r, s, p) or is_on(r, s, q)
}

fn steps(contours: [Contour]) -> List<(Thickness, Spot, Spot)> {
  contours.flat_map(line => {
    List.filled_by(line.spots.size - 1, i => (line.level, line.spots[i], line.spots[i + 1]))
  })
}

fn random_surface(seed: u64, width: Int) -> List<Triangle> {
  var rng = random.new(seed)
  triangles = delaunay.triangulate(Survey(scatter(edit rng, 16, width, 6)))
  surface.retained(triangles, 1 + width / 2 + rng.below(width))
}

test "contours of different thicknesses never cross or touch" (seed: u64) {
  all = steps(trace_all(random_surface(seed, each(5, 100)), [1, 2, 3, 4, 5]))
  for (low, p, q) in all {
    expect all.all(((high, r, s)) => high <= low or not touch(p, q, r, s))
  }
}

test "joining neither loses nor invents a segment" (seed: u64) {
  triangles = random_surface(seed, each(5, 100))
  var unjoined = List<(Thickness, Spot, Spot)>()
  for level in 0..=6 {
    for segment in triangles.filter_map(each => contour_segment.across(each, level)) {
      (p, q) = (lowest_terms(segment.entry.spot(level)), lowest_terms(segment.exit.spot(level)))
      if p != q { unjoined.push((level, p, q)) }
    }
  }

  joined = steps(trace_all(triangles, [0, 1, 2, 3, 4, 5, 6]))
  expect joined.size == unjoined.size and unjoined.all(step => joined.has(step))
}

test "a line that's clear of the holes is in one piece" (seed: u64) {
  var rng = random.new(seed)
  holes = scatter(edit rng, 30, 100, 2).map(each => Hole { ..each, thickness: each.thickness * 2 })
  lines = trace_all(delaunay.triangulate(Survey(holes)), [1])
  for i, line in lines {
    for j, other in lines { expect i == j or line.spots.last() != other.spots.first() }
  }
}
