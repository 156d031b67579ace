// Where each position goes on the map. North is up, and both directions have one scale.
import ./assessment { Assessment }
import ./bounds { Bounds }
import ./crowding
import ./geometry { Point }
import ./survey { Hole }
import ./vector { Vector }

// These are in pixels.
const margin = 44.0
const heading_height = 150.0
const least_width = 1_000.0
const largest_size = 30_000.0
const room_between_holes = 56.0

// `zoom` is the pixels to a unit, and `corner` is the north-west corner of what's drawn.
pub data Frame { corner: Vector, zoom: F64, width: F64, height: F64 }

// A small survey fills a page. A large one grows until its readings have room, and is scrolled.
pub fn Frame.around(found: Assessment, more: [Point]) -> Frame {
  var all = Bounds.between(found.road.legs[0].start, found.road.legs[0].end)
  for leg in found.road.legs { all = all.including(leg.end) }

  // The strip is within half its width of the line, which may be beyond the coordinates' range.
  half_width = Vector { x: 0.5, y: 0.5 } * F64(found.limits.width else 0)
  var low = Vector.of(all.low) - half_width, high = Vector.of(all.high) + half_width
  for point in found.holes.map(hole => hole.at) + more {
    at = Vector.of(point)
    low = Vector { x: min(low.x, at.x), y: min(low.y, at.y) }
    high = Vector { x: max(high.x, at.x), y: max(high.y, at.y) }
  }

  // The road has some length, so `longer` is never 0.
  size = high - low
  longer = max(size.x, size.y)
  most = largest_size / longer
  var zoom = (least_width - 2.0 * margin) / longer
  if typical_side(found) is some(side) { zoom = (room_between_holes / side).clamp(zoom, most) }
  while zoom < most and should_grow(found.holes, zoom, most) { zoom = min(1.1 * zoom, most) }

  Frame {
    corner: Vector { x: low.x, y: high.y },
    zoom,
    width: max(least_width, size.x * zoom + 2.0 * margin).round(),
    height: (heading_height + size.y * zoom + 2.0 * margin).round(),
  }
}

// One close pair isn't worth more than doubling the whole map.
fn should_grow(holes: [Hole], zoom: F64, most: F64) -> Bool {
  match crowding.overlaps(holes, zoom) {
    :clear => false
    :one_pair => crowding.overlaps(holes, min(2.0 * zoom, most)) is :clear
    :several => true
  }
}

// The median of the triangles' longest sides.
fn typical_side(found: Assessment) -> F64? {
  squares = found.triangles.map(each => each.squared_longest_side()).sorted()
  F64(try squares.get(squares.size / 2)).sqrt()
}

pub fn Frame.pixel(self, position: Vector) -> Vector {
  Vector {
    x: margin + (position.x - @corner.x) * @zoom,
    y: heading_height + margin + (@corner.y - position.y) * @zoom,
  }
}

// SVG's path data for a line through the positions.
pub fn Frame.line(self, positions: [Vector]) -> Text {
  var path = ""
  for position in positions {
    at = @pixel(position)
    path.add("{if path.is_empty() { "M" } else { "L" }}{pixels(at.x)} {pixels(at.y)}")
  }

  path
}

pub fn pixels(length: F64) -> Text { length.to_fixed(3).without_trailing_zeros() }
