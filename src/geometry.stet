// Points with whole coordinates, and exact answers to questions about them.
must only panic explicitly

// This is as large as lets the circle test's products fit in 128 bits. It's room enough for UTM
// coordinates in centimeters.
pub const max_coordinate = 1_000_000_000

pub type Coordinate = Int
  where -max_coordinate <= it <= max_coordinate, "must be between -1,000,000,000 and 1,000,000,000"

pub type Offset = Int where -2 * max_coordinate <= it <= 2 * max_coordinate

// A sum or a difference of two products of offsets.
pub type Area = Int where -max_area <= it <= max_area
pub const max_area = 8 * max_coordinate * max_coordinate

// x grows to the east and y to the north. Points are ordered by x, and then by y.
pub data Point { x: Coordinate, y: Coordinate }
pub Point is Ordered

// Twice the area of the triangle a, b, c. It's positive if c is to the left of the line from a to
// b, negative if it's to the right, and zero if it's on the line.
pub fn turn(a: Point, b: Point, c: Point) -> Area {
  (b.x - a.x) * (c.y - a.y) - (b.y - a.y) * (c.x - a.x)
}

pub fn squared_distance(a: Point, b: Point) -> Area {
  claim result >= 0
  claim (result == 0) == (a == b)

  (b.x - a.x) * (b.x - a.x) + (b.y - a.y) * (b.y - a.y)
}

expect turn(Point { x: 0, y: 0 }, Point { x: 4, y: 0 }, Point { x: 1, y: 3 }) == 12
expect turn(Point { x: 0, y: 0 }, Point { x: 1, y: 3 }, Point { x: 4, y: 0 }) == -12
expect squared_distance(Point { x: -1, y: 1 }, Point { x: 2, y: 5 }) == 25
