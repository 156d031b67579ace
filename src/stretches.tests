import random
import ./delaunay
import ./geometry { Point }
import ./samples { hole, ice_at, point, scatter }
import ./surface
import ./survey { Hole, Survey }

fn name(finding: Finding) -> Str {
  match finding {
    :unmeasured => "unmeasured"
    :thin(_) => "thin"
    :not_below(_) => "not below"
  }
}

fn describe(holes: [Hole], points: [Point], max_side: surface.Side) -> List<Text> {
  line = Road.through(points) else panic("the test's road has no length")
  triangles = surface.retained(delaunay.triangulate(Survey(holes)), max_side)
  follow(line, triangles, 40).map(stretch => {
    least = if stretch.thinnest() is some(found) { " {found.thickness}" } else { "" }
    "{name(stretch.finding)} {line.distance_before(stretch.from)}-{line.distance_after(stretch.to)}{least}"
  })
}

// Pairs of holes on both sides of the x axis, each given as an x and a thickness.
fn ladder(rungs: [(Int, Int)]) -> List<Hole> {
  rungs.flat_map(((x, thickness)) => [hole(x, -10, thickness), hole(x, 10, thickness)])
}

test "a stretch goes on across triangles and bends, and ends at a gap" {
  holes = ladder([(0, 50), (20, 30), (40, 25), (60, 55), (200, 60), (220, 45)])
  expect describe(holes, [point(0, 0), point(30, 0), point(30, 5), point(230, 5)], 30) == [
    "not below 0.0-10.0 40.0",
    "thin 10.0-55.0 25.0",
    "not below 55.0-65.0 40.0",
    "unmeasured 65.0-205.0",
    "not below 205.0-225.0 45.0",
    "unmeasured 225.0-235.0",
  ]
}

test "ice that's a hair below the threshold is thin, and isn't rounded up to it" {
  far = 1_000_000_000
  holes = [hole(0, 0, 40), hole(far / 2, 0, 40), hole(0, far / 2, 39)]
  expect describe(holes, [point(0, 1), point(9, 1)], far) == ["thin 0.0-9.0 39.9"]
}

test "a gap far shorter than a unit is still unmeasured" {
  // Two triangles meet at the origin, and the road passes just north of there.
  holes = [hole(0, 0, 50), hole(-1, 900, 50), hole(1, 900, 50), hole(-700, 0, 50), hole(700, 0, 50)]
  triangles = delaunay.triangulate(Survey(holes)).filter(each => each.a != holes[1])
  line = Road.through([point(-9, 1), point(9, 1)]) else panic("it has a length")
  [_, gap, _] = follow(line, triangles, 40) else panic("expected three stretches")
  expect gap.finding is :unmeasured
  expect (line.distance_before(gap.from), line.distance_after(gap.to)) == (8.9, 9.1)
}

expect describe([], [point(0, 0), point(3, 4), point(0, 0)], 50) == ["unmeasured 0.0-10.0"]

test "each thin or unmeasured point of the road is within such a stretch" (seed: u64) {
  var rng = random.new(seed)
  width = each(6, 100)
  all = delaunay.triangulate(Survey(scatter(edit rng, 30, width, 5)))
  triangles = surface.retained(all, width / 4 + rng.below(width))
  line = Road.through(scatter(edit rng, 4, width, 1).map(each => each.at)) else return
  found = follow(line, triangles, 2)

  var so_far = 0.0
  for leg in line.legs {
    (dx, dy) = (leg.end.x - leg.start.x, leg.end.y - leg.start.y)
    length = F64(dx * dx + dy * dy).sqrt()
    for step in 0..=24 {
      ice = ice_at(triangles, 24 * leg.start.x + step * dx, 24 * leg.start.y + step * dy, 24, 2)
      tenths = 10.0 * (so_far + length * F64(step) / 24.0)
      here = found.filter(stretch => {
        F64(line.distance_before(stretch.from).units) - 1e-9 <= tenths
          and tenths <= F64(line.distance_after(stretch.to).units) + 1e-9
      })

      // Where the road only touches a triangle at one point, it stays unmeasured.
      is_touch = here.any(stretch => stretch.finding is :unmeasured) and [-1, 1].all(nudge => {
        (whole, part) = (24_000_000, step * 1_000_000 + nudge)
        (x, y) = (whole * leg.start.x + part * dx, whole * leg.start.y + part * dy)
        not (0 <= part <= whole) or ice_at(triangles, x, y, whole, 2) == "unmeasured"
      })

      expect ice == "not below" or is_touch or here.any(stretch => name(stretch.finding) == ice)
    }

    so_far += length
  }
}

test "the largest coordinates and thicknesses are exact" {
  far = 1_000_000_000
  west = [hole(-far, -far, 0), hole(-far, far, 0)]
  east = [hole(far, -far, 1_000_000), hole(far, far, 1_000_000)]
  expect describe(west[..] + east, [point(-far, 7), point(far, 7), point(-far, 7)], 3 * far) == [
    "thin 0.0-80000.0 0.0",
    "not below 80000.0-3999920000.0 40.0",
    "thin 3999920000.0-4000000000.0 0.0",
  ]
}
