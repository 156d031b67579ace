import random
import ./delaunay
import ./leg { Leg }
import ./samples { hole, point, scatter }
import ./survey { Survey }

test "every triangle that a leg passes through is found" (seed: u64) {
  var rng = random.new(seed)
  width = each(8, 1_000)
  triangles = delaunay.triangulate(Survey(scatter(edit rng, rng.below(70), width, 9)))
  index = Index(triangles)
  for _ in 0..5 {
    ends = scatter(edit rng, 2, width, 1)
    road = Leg { start: ends[0].at, end: ends[1].at }
    found = index.near(road)
    for triangle in triangles {
      expect found.has(triangle) or road.split([triangle], 0).all(piece => piece.ice is :unmeasured)
    }
  }
}

test "a leg across a wide survey tries few of its triangles" {
  holes = List.filled_by(2_500, i => hole(i / 50 * 10, i % 50 * 10, 40))
  index = Index(delaunay.triangulate(Survey(holes)))
  expect index.near(Leg { start: point(0, 3), end: point(490, 487) }).size < 600
  expect index.near(Leg { start: point(-9, 0), end: point(-9, 490) }).is_empty()
}

test "a leg across a wide survey finds the holes on it, and tries few others" {
  index = Index(List.filled_by(2_500, i => hole(i / 50 * 10, i % 50 * 10, 40)))
  found = index.near(Leg { start: point(0, 0), end: point(490, 490) })
  expect found.count(each => each.at.x == each.at.y) == 50 and found.size < 600
}

test "a walk gives just the shapes that are wanted" (seed: u64) {
  var rng = random.new(seed)
  holes = scatter(edit rng, rng.below(200), 50, 90)
  (east_of, thinner_than) = (rng.below(50), rng.below(90))
  index = Index(holes)
  var walk = index.walk(), found = List<Hole>()
  while index.next(
    edit walk,
    (bounds, least_reading) => bounds.high.x > east_of and least_reading < thinner_than,
  ) is some(each) {
    found.push(each)
  }

  expect found.sorted()
    == holes.filter(each => each.at.x > east_of and each.thickness < thinner_than).sorted()
}
