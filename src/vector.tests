import random

fn crowd(seed: u64) -> List<Vector> {
  var rng = random.new(seed), positions = List<Vector>()
  for _ in 0..3_000 {
    positions.push(Vector { x: rng.float() - 0.1, y: rng.float() - 0.1 } * 32.0)
  }

  positions
}

fn grid_of(positions: [Vector]) -> Grid {
  var grid = Grid(32.0)
  for position in positions { grid.add(position) }
  grid
}

// A search reads a few whole cells, so this is what limits its time.
test "however many positions are added, a cell holds a limited number" (seed: u64) {
  expect grid_of(crowd(seed)).cells.all((_, positions) => positions.size <= 1_024)
}

test "a search finds what's well within its radius, and nothing beyond it" (seed: u64) {
  positions = crowd(seed)
  grid = grid_of(positions)
  for step in 0..40 {
    place = Vector { x: 2.0 * F64(step) - 20.0, y: F64(step) - 10.0 }
    nearest = positions.map(each => (each - place).length()).min() else panic("there are some")
    expect grid.has_within(place, nearest + 1.5) and not grid.has_within(place, nearest * 0.99)
  }
}
