// An upright rectangle, which includes its outline.
must only panic explicitly

import ./geometry { Point, turn }

pub data Bounds { low: Point, high: Point }

pub fn Bounds.between(a: Point, b: Point) -> Bounds {
  Bounds { low: a, high: a }.union(Bounds { low: b, high: b })
}

pub fn Bounds.union(self, other: Bounds) -> Bounds {
  Bounds {
    low: Point { x: min(@low.x, other.low.x), y: min(@low.y, other.low.y) },
    high: Point { x: max(@high.x, other.high.x), y: max(@high.y, other.high.y) },
  }
}

pub fn Bounds.including(self, point: Point) -> Bounds { @union(Bounds { low: point, high: point }) }

// Whether the straight line from a to b touches the rectangle.
pub fn Bounds.is_touched(self, a: Point, b: Point) -> Bool {
  if max(a.x, b.x) < @low.x or min(a.x, b.x) > @high.x { return false }
  if max(a.y, b.y) < @low.y or min(a.y, b.y) > @high.y { return false }

  corners = [@low, @high, Point { x: @low.x, y: @high.y }, Point { x: @high.x, y: @low.y }]
  corners.any(corner => turn(a, b, corner) >= 0) and corners.any(corner => turn(a, b, corner) <= 0)
}
