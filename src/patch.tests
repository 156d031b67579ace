import ./samples { hole, point }

// The road goes east for 50, and then on to the point. Its strip is 20 wide.
fn bent_to(x: Int, y: Int) -> (Road, List<Patch>) {
  line = Road.through([point(0, 0), point(50, 0), point(x, y)]) else panic("it has some length")
  (line, along(line, 20))
}

fn shown(line: Road, extent: Extent?) -> Text {
  Extent { from, to, sides } = extent else return "none"
  [left, right] = [sides.left, sides.right].map(side => side.map(near => "{near}") else "-")
    else panic("there are two")
  "{line.distance_before(from)} to {line.distance_after(to)}, {left} {right}"
}

test "only a bend has a wedge" {
  expect bent_to(90, 0).1.size == 2 and bent_to(90, 1).1.size == 3 and bent_to(9, 0).1.size == 3
}

// Which of the first leg, the wedge and the second leg have the hole, if the road turns north.
fn holders(x: Int, y: Int) -> List<Bool> {
  bent_to(50, 40).1.map(patch => patch.reading(hole(x, y, 9)) is not none)
}

test holders {
  0, 10  => [true, false, false]
  -1, 0  => [false, false, false]
  9, -11 => [false, false, false]
  45, 5  => [true, false, true]
  50, 0  => [true, true, true]
  56, -8 => [false, true, false]
  57, -8 => [false, false, false]
}

// The triangle's tip points south, and is at (20, y). It's below 40 for 5 units from there.
fn thin_tip(y: Int) -> Text {
  (line, patches) = bent_to(50, 40)
  triangle = Triangle { a: hole(20, y, 30), b: hole(30, y + 10, 50), c: hole(10, y + 10, 50) }
  shown(line, patches[0].thin_part(triangle, 40).map(found => found.0))
}

test thin_tip {
  11  => "none"
  10  => "20.0 to 20.0, 10.0 -"
  7   => "17.0 to 23.0, 7.0 -"
  0   => "15.0 to 25.0, 0.0 0.0"
  -5  => "15.0 to 25.0, - 0.0"
  -15 => "none"
}

fn gap(number: Size, from: Point, to: Point) -> Text {
  (line, patches) = bent_to(50, 40)
  rim = Rim { from: Hole { at: from, thickness: 9 }, to: Hole { at: to, thickness: 9 } }
  shown(line, patches[number].gap_beside(rim))
}

test gap {
  // Along the line, an edge or an end, it matters which side of the rim is measured.
  0, point(5, 0), point(9, 0)      => "5.0 to 9.0, - 0.0"
  0, point(9, 0), point(5, 0)      => "5.0 to 9.0, 0.0 -"
  0, point(5, 10), point(9, 10)    => "5.0 to 9.0, 10.0 -"
  0, point(9, 10), point(5, 10)    => "none"
  0, point(0, 9), point(0, -9)     => "none"

  // A rim that only touches the patch shows nothing.
  0, point(-1, 9), point(1, 11)    => "none"
  1, point(52, -11), point(60, -5) => "none"
  1, point(52, -10), point(60, -4) => "50.0 to 50.0, - 9.2"
}

test "in a wedge, the thinnest point may be on the arc" {
  // The ice thins by 1 for each unit to the east, and for each to the south.
  triangle = Triangle { a: hole(0, 0, 150), b: hole(50, -90, 10), c: hole(140, 0, 10) }
  (line, patches) = bent_to(each(0, 50), 40)
  least = patches[1].thinnest(triangle) else panic("they overlap")
  expect least.tenths() == 85.8 and least.point_near() == point(57, -7)
  expect line.distance_before(least.place()) == 50.0
}

test "where the road turns right back, the wedge is on both sides" {
  (line, patches) = bent_to(0, 0)
  triangle = Triangle { a: hole(53, 4, 1), b: hole(70, 4, 1), c: hole(53, 20, 1) }
  expect shown(line, patches[1].thin_part(triangle, 40).map(found => found.0))
    == "50.0 to 50.0, 5.0 5.0"
}
