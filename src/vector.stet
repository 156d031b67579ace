// Approximate positions and directions, for advice and for drawing. No finding depends on them.
import ./geometry { Coordinate, Point }

pub data Vector { x: F64, y: F64 }
pub Vector is vector

pub fn Vector.of(point: Point) -> Vector { Vector { x: F64(point.x), y: F64(point.y) } }

pub fn Vector.length(self) -> F64 { (@x * @x + @y * @y).sqrt() }

pub fn Vector.dot(self, other: Vector) -> F64 { @x * other.x + @y * other.y }

// A quarter turn counterclockwise.
pub fn Vector.to_left(self) -> Vector { Vector { x: -@y, y: @x } }

// This is none beyond the range of the coordinates.
pub fn Vector.nearest_point(self) -> Point? {
  Point {
    x: try Coordinate.of(try @x.round().to_int()),
    y: try Coordinate.of(try @y.round().to_int()),
  }
}

const squares_across_cell = 32.0

// Positions that are filed by square cells, to find those near a place. Each cell is divided into
// small squares, and keeps only the first position in each, so that a crowd can't slow a search.
pub type Grid {
  cell_width: F64,
  cells: Map<(Int, Int), List<Vector>>,
  filled_squares: Set<(Int, Int)>,
}

pub fn Grid.new(cell_width: F64) -> Grid {
  Grid { cell_width, cells: Map(), filled_squares: Set() }
}

pub fn Grid.add(edit self, position: Vector) {
  enlarged = position * squares_across_cell
  if not @filled_squares.add((@cell(enlarged.x), @cell(enlarged.y))) { return }
  @cells.get_or_insert((@cell(position.x), @cell(position.y)), []).push(position)
}

// This may miss a position that's within a twentieth of a cell of the radius.
pub fn Grid.has_within(self, place: Vector, radius: F64) -> Bool {
  for column in @cell(place.x - radius)..=@cell(place.x + radius) {
    for row in @cell(place.y - radius)..=@cell(place.y + radius) {
      positions = @cells.get((column, row)) else continue
      if positions.any(position => (position - place).length() <= radius) { return true }
    }
  }

  false
}

fn Grid.cell(self, coordinate: F64) -> Int {
  (coordinate / @cell_width).floor().to_int() else panic("a position is finite")
}
