import ./samples { hole }

fn ends(level: Thickness) -> (Spot, Spot)? {
  triangle = Triangle { a: hole(0, 0, 10), b: hole(10, 0, 40), c: hole(0, 10, 20) }
  segment = try across(triangle, level)
  (segment.entry.spot(level), segment.exit.spot(level))
}

test ends {
  10 => none
  15 => (Spot { x: 50, y: 0, scale: 30 }, Spot { x: 0, y: 50, scale: 10 })
  20 => (Spot { x: 100, y: 0, scale: 30 }, Spot { x: 0, y: 100, scale: 10 })
  40 => (Spot { x: 300, y: 0, scale: 30 }, Spot { x: 200, y: 0, scale: 20 })
  41 => none
}
