import ./samples { point }

// Each position in hundredths, rounded down.
fn shown(positions: [Position]) -> List<(i128, i128)> {
  positions.map(at => (hundredths(at.x), hundredths(at.y)))
}

fn hundredths(number: Exact) -> i128 {
  number.scaled(Whole(100)).floor().to_i128() else panic("it's small")
}

// From the origin, its corners are at (2, -4), (10, -4) and (2, 4).
fn wedge() -> Polygon {
  Polygon.through([point(102, 46), point(110, 46), point(102, 54)], point(100, 50))
}

fn cut_by(limits: [Slope]) -> Polygon {
  var polygon = wedge()
  for limit in limits { polygon.cut(limit) }
  polygon
}

fn north_of(y: Exact) -> Slope { Slope(0, 1, Exact(0).minus(y)) }
fn west_of(x: Int) -> Slope { Slope(-1, 0, Exact(x)) }

test "a cut leaves a polygon, a side, a point or nothing" {
  expect shown(cut_by([west_of(10)]).positions()) == [(200, -400), (1_000, -400), (200, 400)]
  expect shown(cut_by([west_of(4)]).positions())
    == [(200, -400), (400, -400), (400, 200), (200, 400)]
  expect shown(cut_by([west_of(2)]).positions()) == [(200, -400), (200, 400)]
  expect shown(cut_by([north_of(Exact(4))]).positions()) == [(200, 400)]
  expect shown(cut_by([west_of(1), north_of(Exact(0))]).positions()) == []
}

test "a cut may be at a root, and may cross an earlier cut" {
  limits = [west_of(4), north_of(Exact.root_of(Whole(2)))]
  expect shown(cut_by(limits).positions()) == [(400, 141), (400, 200), (200, 400), (200, 141)]
}

test "the nearest point is on a side or at a corner" {
  expect wedge().squared_distance().map(square => hundredths(square)) == 400
  expect cut_by([north_of(Exact(1))]).squared_distance().map(square => hundredths(square)) == 500
  expect cut_by([west_of(1)]).squared_distance() is none
}

test "in a circle, a slope is least at a corner, where a side meets the arc, or along the arc" {
  east = Slope(-1, 0, Exact(0))
  expect shown(wedge().low_points_in_circle(3, east)) == []
  expect shown(wedge().low_points_in_circle(4, east)).all(at => at == (200, 0))
  expect shown(wedge().low_points_in_circle(6, east)).sorted()
    == [(200, -224), (200, 223), (300, 0)]
  expect shown(wedge().low_points_in_circle(22, east)) == shown(wedge().positions())
}
