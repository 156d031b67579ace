// Where each position goes on the map. North is up, and both directions have one scale.
import ./assessment { Assessment }
import ./bounds { Bounds }
import ./geometry { Point }
import ./vector { Vector }

// These are in pixels.
const margin = 44.0
const heading_height = 150.0
const least_width = 1_000.0
const largest_size = 30_000.0
const room_between_holes = 56.0

// `zoom` is the pixels to a unit, and `corner` is the north-west corner of what's drawn.
pub data Frame { corner: Vector, zoom: F64, width: F64, height: F64 }

// A small survey fills a page. A large one grows until its readings have room, and is scrolled.
pub fn Frame.around(found: Assessment, more: [Point]) -> Frame {
  var all = Bounds.between(found.road.legs[0].start, found.road.legs[0].end)
  for leg in found.road.legs { all = all.including(leg.end) }
  for hole in found.holes { all = all.including(hole.at) }
  for point in more { all = all.including(point) }

  // The road has some length, so `longer` is never 0.
  size = Vector.of(all.high) - Vector.of(all.low)
  longer = max(size.x, size.y)
  var zoom = (least_width - 2.0 * margin) / longer
  if typical_side(found) is some(side) {
    zoom = (room_between_holes / side).clamp(zoom, largest_size / longer)
  }

  Frame {
    corner: Vector { x: F64(all.low.x), y: F64(all.high.y) },
    zoom,
    width: max(least_width, size.x * zoom + 2.0 * margin).round(),
    height: (heading_height + size.y * zoom + 2.0 * margin).round(),
  }
}

// The median of the triangles' longest sides.
fn typical_side(found: Assessment) -> F64? {
  squares = found.triangles.map(each => each.squared_longest_side()).sorted()
  F64(try squares.get(squares.size / 2)).sqrt()
}

pub fn Frame.pixel(self, position: Vector) -> Vector {
  Vector {
    x: margin + (position.x - @corner.x) * @zoom,
    y: heading_height + margin + (@corner.y - position.y) * @zoom,
  }
}

// SVG's path data for a line through the positions.
pub fn Frame.line(self, positions: [Vector]) -> Text {
  var path = ""
  for position in positions {
    at = @pixel(position)
    path.add("{if path.is_empty() { "M" } else { "L" }}{pixels(at.x)} {pixels(at.y)}")
  }

  path
}

pub fn pixels(length: F64) -> Text { length.to_fixed(3).without_trailing_zeros() }
