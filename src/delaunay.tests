import random
import ./geometry { Point }
import ./samples { hole, scatter }

fn corners(triangles: [Triangle]) -> List<(Hole, Hole, Hole)> {
  triangles.map(each => (each.a, each.b, each.c)).sorted()
}

// The model tries every three holes against all the others.
fn every_allowed_triangle(holes: [Hole]) -> List<(Hole, Hole, Hole)> {
  var found = List<(Hole, Hole, Hole)>()
  for i, a in holes {
    for b in holes[i + 1..] {
      for c in holes[i + 1..] {
        if turn(a.at, b.at, c.at) > 0 and not holes.any(other => circle.rules_out(a, b, c, other)) {
          found.push((a, b, c))
        }
      }
    }
  }

  found
}

test "finds just the triangles that no hole rules out" (seed: u64) {
  var rng = random.new(seed)
  survey = Survey(scatter(edit rng, rng.below(25), each(3, 6, 1_000_000_000), each(1, 50)))
  expect corners(triangulate(survey)) == every_allowed_triangle(survey.holes)
}

// This goes by the circle's center and radius, and shares nothing with the code's test.
fn is_in_circle(triangle: Triangle, other: Point) -> Bool {
  origin = triangle.a.at
  (b_x, b_y) = (triangle.b.at.x - origin.x, triangle.b.at.y - origin.y)
  (c_x, c_y) = (triangle.c.at.x - origin.x, triangle.c.at.y - origin.y)
  scale = 2 * (b_x * c_y - b_y * c_x)
  center_x = c_y * (b_x * b_x + b_y * b_y) - b_y * (c_x * c_x + c_y * c_y)
  center_y = b_x * (c_x * c_x + c_y * c_y) - c_x * (b_x * b_x + b_y * b_y)
  (dx, dy) = (scale * (other.x - origin.x) - center_x, scale * (other.y - origin.y) - center_y)
  dx * dx + dy * dy < center_x * center_x + center_y * center_y
}

test "the triangles have empty circles, use every hole and fill the outline" (seed: u64) {
  var rng = random.new(seed)
  width = each(8, 200)
  square = [hole(0, 0, 1), hole(width, 0, 1), hole(0, width, 1), hole(width, width, 1)]
  survey = Survey(scatter(edit rng, 50, width + 1, 3) + square)
  triangles = triangulate(survey)

  expect triangles.all(t => not survey.holes.any(other => is_in_circle(t, other.at)))
  expect survey.holes.all(each => triangles.any(t => [t.a, t.b, t.c].has(each)))
  expect triangles.sum(t => turn(t.a.at, t.b.at, t.c.at)) == 2 * width * width
}

test "four holes on a circle get the thinner diagonal, in any order" (seed: u64) {
  var rng = random.new(seed)
  (a, b, c, d) = (hole(0, 0, 5), hole(10, 0, 30), hole(10, 10, 90), hole(0, 10, 30))
  var holes = [a, b, c, d]
  rng.shuffle(edit holes)
  expect corners(triangulate(Survey(holes))) == [(a, b, d), (d, b, c)]
}

test "twelve holes on one circle make ten triangles" (seed: u64) {
  var rng = random.new(seed), holes = List<Hole>()
  thicknesses = each(1, 2, 50)
  for x in -5..=5 {
    for y in -5..=5 {
      if x * x + y * y == 25 { holes.push(hole(x, y, rng.below(thicknesses))) }
    }
  }

  found = corners(triangulate(Survey(holes)))
  expect found.size == 10
  expect found == every_allowed_triangle(holes)
}

test "holes in a line make no triangle" {
  (dx, dy) = each((1, 0), (0, 1), (3, -2))
  expect triangulate(Survey(List.filled_by(each(0..9), i => hole(i * dx, i * dy, 40)))).is_empty()
}
