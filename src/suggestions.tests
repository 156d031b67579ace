import random
import ./assessment { Limits }
import ./model { Job }
import ./patch { Width }
import ./road { Road }
import ./samples { hole, point, scatter }
import ./surface { Side }
import ./survey { Hole, Thickness }
import ./vector { Vector }

fn job(readings: [Hole], points: [Point], max_side: Side, width: Width? = none) -> Job {
  Job { readings, points, limits: Limits { threshold: 40, max_side, width } }
}

fn Job.planned(self, most: Size = 9_999) -> Plan { plan(@assessed(), most) }

fn Job.places(self, most: Size = 9_999) -> List<Point> {
  @planned(most).suggestions.map(each => each.at)
}

fn Job.has_gap(self) -> Bool {
  @assessed().warnings.any(each => each.stretch.finding is :unmeasured)
}

// Drills every suggestion and runs again, until there's no gap or the rounds are used up. A gap
// always has to get a new hole, and only a gap or thin ice may get one.
fn Job.drill(edit self, rounds: Int, reading: fn() -> Thickness) {
  for _ in 0..rounds {
    next = @places()
    if not @has_gap() {
      expect next.is_empty() or @readings.any(each => each.thickness < @limits.threshold)
      return
    }

    expect not next.is_empty()
    for at in next {
      expect not @readings.any(each => each.at == at)
      @readings.push(Hole { at, thickness: reading() })
    }
  }
}

test "a gap gets pairs of holes, from before its start to after its end" {
  expect job([], [point(0, 0), point(90, 0)], 60).places() == [
    point(-15, 15),
    point(-15, -15),
    point(25, 15),
    point(25, -15),
    point(65, 15),
    point(65, -15),
    point(105, 15),
    point(105, -15),
  ]
}

test "a thin stretch is checked at its thinnest, unless there's a hole there" {
  holes = [hole(0, 0, 50), hole(30, -20, 20), hole(30, 20, 20), hole(60, 0, 50)]
  road = [point(0, 0), point(60, 0)]
  expect job(holes, road, 60).planned(9).suggestions
    == [Suggestion { at: point(30, 0), distance: 30.0, reason: :check_thin }]
  expect job(holes + [hole(30, 0, 10)], road, 60).places().is_empty()
}

test "a list that's cut short says so, however long the gap" {
  short = job([], [point(0, 0), point(90, 0)], 60)
  expect not short.planned(8).has_more and short.planned(7).has_more and short.planned(0).has_more

  far = 1_000_000_000
  edge = job([], [point(-far, far), point(far, far)], each(1, 60))
  expect edge.planned(5).has_more and Set.of(edge.places(5)).size == 5
}

test "holes stay near the road when any side is allowed" {
  expect job([], [point(0, 0), point(80, 0)], 1_000_000_000).places()[0] == point(-20, 20)
}

test "drilling the suggestions measures all of a straight road" (seed: u64) {
  var rng = random.new(seed)
  ends = scatter(edit rng, 2, 300, 1).map(each => each.at)
  if ends[0] == ends[1] { return }
  max_side = 12 + rng.below(100)
  var holes = scatter(edit rng, rng.below(60), 300, 90)
  for at in job([], ends, max_side).places() { holes.push(Hole { at, thickness: rng.below(90) }) }

  expect not job(holes, ends, max_side).has_gap()
}

test "a gap that the pairs of holes leave beside a bend still gets a suggestion" {
  road = [point(423, 378), point(418, 384), point(580, 601), point(247, 624), point(339, 23)]
  holes: List<Hole> = [
    hole(728, 306, 50),
    hole(288, -51, 50),
    hole(161, 898, 50),
    hole(818, 456, 50),
    hole(762, -61, 50),
  ]

  var work = job(holes, road, 134)
  work.drill(6, () => 50)
  expect not work.has_gap()
}

test "a few rounds of drilling measure all of a winding road" (seed: u64) {
  var rng = random.new(seed)
  road = scatter(edit rng, 5, 300, 1).map(each => each.at)
  max_side = 12 + rng.below(100)
  var work = job(scatter(edit rng, rng.below(60), 300, 90), road, max_side)
  work.drill(6, () => rng.below(90))
  expect not work.has_gap()
}

// The hardest gap to find is where a sharp bend reaches just inside a clearing that's barely too
// wide, with holes everywhere else.
test "while there's a gap, there's a new hole to drill for it" (seed: u64) {
  var rng = random.new(seed)
  max_side = 2 + rng.below(each(6, 24))
  center = Vector { x: rng.float(), y: rng.float() }
  radius = F64(max_side) * (0.5 + 0.05 * rng.float())
  var holes = List<Hole>()
  for x in -max_side..=2 * max_side {
    for y in -max_side..=max_side {
      if (Vector.of(point(x, y)) - center).length() >= radius and rng.below(max_side) < 4 {
        holes.push(hole(x, y, 50))
      }
    }
  }

  bend = point(max_side / 2 - rng.below(2 + max_side / 8), rng.below(3) - 1)
  road = [point(max_side, rng.below(3) - 1), bend, point(max_side, rng.below(3) - 1)]
  var work = job(holes, road, max_side)
  work.drill(3, () => 50)
}

test "a gap in a strip gets rungs across it, and no more" {
  expect job([], [point(0, 0), point(75, 0)], 60, 40).places()
    == [-15, 20, 55, 90].flat_map(x => [-35, 0, 35].map(y => point(x, y)))
}

test "a thin row of the strip is checked at its thinnest point, unless there's a hole there" {
  holes = [0, 50, 100].flat_map(x => [hole(x, 20, if x == 50 { 20 } else { 80 }), hole(x, -20, 80)])
  road = [point(0, 0), point(100, 0)]
  expect job(holes, road, 70, 30).planned(9).suggestions
    == [Suggestion { at: point(44, 15), distance: 43.7, reason: :check_thin }]
  expect job(holes, road, 70, 40).places().is_empty()
}

test "slivers at a strip's edges get no holes in its measured middle" {
  holes = List.filled_by(121, i => hole(i / 11 * 20, i % 11 * 20 - 100, 50))
  next = job(holes, [point(40, 0), point(160, 0)], 29, 204).places()
  expect next.size > 0 and next.all(at => 80 < at.y.abs() < 120)
}

test "the widest strip's list is cut short, even at the limits of the coordinates" {
  far = 1_000_000_000
  road = [point(-far, far), point(far, far), point(far, -far)]
  edge = job([], road, each(1, 60), 1_000_000)
  expect edge.planned(5).has_more and Set.of(edge.places(5)).size == 5
}

// How far the point is from the road's line.
fn offset_from(road: Road, at: Point) -> F64 {
  distances = road.legs.map(leg => {
    (away, step) = (Vector.of(at) - Vector.of(leg.start), Vector.of(leg.end) - Vector.of(leg.start))
    (away - step * (away.dot(step) / step.dot(step)).clamp(0.0, 1.0)).length()
  })

  distances.min() else panic("a road has a leg")
}

test "a few rounds of drilling measure all of a winding strip, however wide" (seed: u64) {
  var rng = random.new(seed)
  max_side = 2 + rng.below(each(10, 100))
  (size, width) = (4 * max_side, 1 + rng.below(each(1, 4) * max_side))
  var road = scatter(edit rng, 4, size, 1).map(each => each.at)
  road.push(if rng.below(3) == 0 { road[2] } else { point(size, size) })
  if road.all(at => at == road[0]) { return }

  holes = scatter(edit rng, rng.below(80), size, 1).map(each => Hole { ..each, thickness: 50 })
  var work = job(holes, road, max_side, width)
  work.drill(6, () => 50)
  expect not work.has_gap()

  line = work.assessed().road
  for added in work.readings[holes.size..] {
    expect offset_from(line, added.at) < F64(width) / 2.0 + 0.6 * F64(max_side) + 1.0
  }
}
