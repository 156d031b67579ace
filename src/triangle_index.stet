// Finds the triangles near a leg of the road, so that a leg needn't try them all.
import ./bounds { Bounds }
import ./geometry { Point, max_coordinate }
import ./triangle { Triangle }

const leaf_size = 8

// A tree of rectangles. The first layer has one around each run of `leaf_size` triangles, and each
// later layer has one around each pair in the layer before it, up to a layer with just one.
pub type Index { triangles: List<Triangle>, layers: List<List<Bounds>> }

pub fn Index.new(take triangles: List<Triangle>) -> Index {
  triangles.sort_by_int(each => z_order(each.a.at))
  var layer = List<Bounds>(), layers = List<List<Bounds>>()
  for run in triangles.chunks(leaf_size) { layer.push(bounds_around(run)) }

  while layer.size > 1 {
    var parents = List<Bounds>()
    for pair in layer.chunks(2) { parents.push(pair[0].union(pair[pair.size - 1])) }
    layers.push(replace(edit layer, parents))
  }

  if layer.size == 1 { layers.push(layer) }
  Index { triangles, layers }
}

// Returns every triangle that the line from a to b touches, and a few that it doesn't.
pub fn Index.near(self, a: Point, b: Point) -> List<Triangle> {
  var found = List<Triangle>()
  if not @layers.is_empty() { @search(@layers.size - 1, 0, a, b, edit found) }
  found
}

fn Index.search(self, depth: Size, at: Size, a: Point, b: Point, edit found: List<Triangle>) {
  if not @layers[depth][at].is_touched(a, b) { return }
  if depth == 0 {
    found.extend(@triangles[at * leaf_size..].first_items(leaf_size))
    return
  }

  for child in 2 * at..min(2 * at + 2, @layers[depth - 1].size) {
    @search(depth - 1, child, a, b, edit found)
  }
}

fn bounds_around(triangles: [Triangle]) -> Bounds {
  var all = Bounds.between(triangles[0].a.at, triangles[0].b.at)
  for each in triangles {
    all = all.including(each.a.at).including(each.b.at).including(each.c.at)
  }

  all
}

// Interleaves the bits of x and y, so that points which sort together tend to be close.
fn z_order(point: Point) -> Int {
  (x, y) = (point.x + max_coordinate, point.y + max_coordinate)
  var code = 0
  for bit in reverse 0..31 { code = 4 * code + 2 * ((y >> bit) & 1) + ((x >> bit) & 1) }
  code
}
