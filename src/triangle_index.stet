// Finds the triangles near a leg of the road, so that a leg needn't try them all.
import ./bounds { Bounds }
import ./geometry { Point, max_coordinate }
import ./leg { Leg }
import ./span { Fraction }
import ./triangle { Triangle }

const leaf_size = 8

// A tree of rectangles. The first layer has one around each run of `leaf_size` triangles, and each
// later layer has one around each pair in the layer before it, up to a layer with just one.
pub type Index { pub readonly triangles: List<Triangle>, layers: List<List<Bounds>> }
  claim every depth, layer in @layers { covers(layer, depth, @triangles) }
  claim @triangles.is_empty() or (@layers.last() is some(top) and top.size == 1)

spec fn covers(layer: [Bounds], depth: Int, triangles: [Triangle]) -> Bool {
  every i, triangle in triangles {
    0 <= ancestor(i, depth) < layer.size and layer[ancestor(i, depth)].holds(triangle)
  }
}

// Which of a layer's rectangles is around a triangle.
spec fn ancestor(triangle: Int, depth: Int) -> Int {
  if depth <= 0 { triangle / leaf_size } else { ancestor(triangle, depth - 1) / 2 }
}

pub fn Index.new(take triangles: List<Triangle>) -> Index {
  claim is_permutation(result.triangles, old triangles)

  triangles.sort_by_int(each => z_order(each.a.at))
  var layer = leaves(triangles), layers = List<List<Bounds>>()
  while layer.size > 1 {
    // Each layer has a rectangle around every triangle.
    invariant covers(layer, layers.size, triangles)

    above = parents(layer)
    layers.push(replace(edit layer, above))
  }

  if layer.size == 1 { layers.push(layer) }
  Index { triangles, layers }
}

fn leaves(triangles: [Triangle]) -> List<Bounds> {
  claim covers(result, 0, triangles)

  var layer = List<Bounds>()
  for at in 0..triangles.size.ceil_div(leaf_size) {
    invariant layer.size == at

    layer.push(bounds_around(triangles[at * leaf_size..].first_items(leaf_size)))
  }

  layer
}

fn parents(layer: [Bounds]) -> List<Bounds> {
  claim result.size == (layer.size + 1) / 2
  claim every i in 0..layer.size, triangle: Triangle {
    if layer[i].holds(triangle) { result[i / 2].holds(triangle) }
  }

  List.filled_by(
    (layer.size + 1) / 2,
    at => layer[2 * at].union(layer[min(2 * at + 1, layer.size - 1)]),
  )
}

// Returns every triangle that the line from a to b touches, and a few that it doesn't.
pub fn Index.near(self, a: Point, b: Point) -> List<Triangle> {
  claim every triangle in result { @triangles.has(triangle) }
  claim every triangle in @triangles {
    if is_entered(triangle, a, b) { result.has(triangle) }
  }

  var found = List<Triangle>()
  if not @layers.is_empty() { @search(@layers.size - 1, 0, a, b, edit found) }
  found
}

pub spec fn is_entered(triangle: Triangle, start: Point, end: Point) -> Bool {
  opaque
  any place: Fraction { Leg { start, end }.is_inside(triangle, place) }
}

fn Index.search(self, depth: Size, at: Size, a: Point, b: Point, edit found: List<Triangle>) {
  claim every triangle in found { (old found).has(triangle) or @triangles.has(triangle) }
  claim every triangle in old found { found.has(triangle) }
  claim every i, triangle in @triangles {
    if ancestor(i, depth) == at and is_entered(triangle, a, b) { found.has(triangle) }
  }

  bounds = @layers[depth][at]
  proof only_touched_are_entered(bounds, a, b)
  if not bounds.is_touched(a, b) { return }
  if depth == 0 {
    found.extend(@triangles[at * leaf_size..].first_items(leaf_size))
    return
  }

  for child in 2 * at..min(2 * at + 2, @layers[depth - 1].size) {
    invariant every i, triangle in @triangles {
      if 2 * at <= ancestor(i, depth - 1) < child and is_entered(triangle, a, b) {
        found.has(triangle)
      }
    }

    @search(depth - 1, child, a, b, edit found)
  }
}

proof fn only_touched_are_entered(bounds: Bounds, start: Point, end: Point) {
  claim every triangle: Triangle {
    if bounds.holds(triangle) and is_entered(triangle, start, end) { bounds.is_touched(start, end) }
  }

  prove every triangle: Triangle, place: Fraction {
    if bounds.holds(triangle) and Leg { start, end }.is_inside(triangle, place) {
      bounds.is_touched(start, end)
    }
  } by {
    bounds.is_touched_first(triangle, Leg { start, end }, place)
  }
}

fn bounds_around(triangles: [Triangle]) -> Bounds {
  claim every triangle in triangles { result.holds(triangle) }

  var all = Bounds.between(triangles[0].a.at, triangles[0].b.at)
  for each in triangles {
    all = all.including(each.a.at).including(each.b.at).including(each.c.at)
  }

  all
}

// Interleaves the bits of x and y, so that points which sort together tend to be close.
fn z_order(point: Point) -> Int {
  (x, y) = (point.x + max_coordinate, point.y + max_coordinate)
  var code = 0
  for bit in reverse 0..31 { code = 4 * code + 2 * ((y >> bit) & 1) + ((x >> bit) & 1) }
  code
}
