// Finds the triangles, holes or rims near a part of the road, so that it needn't try them all.
import ./bounds { Bounds }
import ./geometry { Point, max_coordinate }
import ./leg { Leg }
import ./rim { Rim }
import ./span { Fraction }
import ./survey { Hole, Thickness }
import ./triangle { Triangle }

pub trait Shape: Plain + Equal {
  corner(self) -> Point uses nothing
  bounds(self) -> Bounds uses nothing
  least_reading(self) -> Thickness uses nothing
}

pub Triangle is Shape {
  fn corner(self) -> Point { @a.at }
  fn bounds(self) -> Bounds { Bounds.around(self) }
  fn least_reading(self) -> Thickness { @thinnest() }
}

pub Hole is Shape {
  fn corner(self) -> Point { @at }
  fn bounds(self) -> Bounds { Bounds { low: @at, high: @at } }
  fn least_reading(self) -> Thickness { @thickness }
}

pub Rim is Shape {
  fn corner(self) -> Point { @from.at }
  fn bounds(self) -> Bounds { Bounds.between(@from.at, @to.at) }
  fn least_reading(self) -> Thickness { min(@from.thickness, @to.thickness) }
}

const leaf_size = 8

// A tree of rectangles. The first layer has one around each run of `leaf_size` shapes, and each
// later layer has one around each pair in the layer before it, up to a layer with just one.
// `least_readings` has the thinnest in each rectangle.
pub type Index<T: Shape> {
  pub readonly shapes: List<T>,
  layers: List<List<Bounds>>,
  least_readings: List<List<Thickness>>,
}
  claim every depth, layer in @layers { covers(layer, depth, @shapes) }
  claim @shapes.is_empty() or (@layers.last() is some(top) and top.size == 1)

spec fn covers<T: Shape>(layer: [Bounds], depth: Int, shapes: [T]) -> Bool {
  every i, shape in shapes {
    0 <= ancestor(i, depth) < layer.size and layer[ancestor(i, depth)].holds(shape.bounds())
  }
}

// Which of a layer's rectangles is around a shape.
spec fn ancestor(shape: Int, depth: Int) -> Int {
  if depth <= 0 { shape / leaf_size } else { ancestor(shape, depth - 1) / 2 }
}

pub fn Index.new(take shapes: List<T>) -> Index<T> {
  claim is_permutation(result.shapes, old shapes)

  shapes.sort_by_int(each => z_order(each.corner()))
  var layer = leaves(shapes), layers = List<List<Bounds>>()
  while layer.size > 1 {
    // Each layer has a rectangle around every shape.
    invariant covers(layer, layers.size, shapes)

    above = parents(layer)
    layers.push(replace(edit layer, above))
  }

  if layer.size == 1 { layers.push(layer) }
  least_readings = least_readings_of(shapes, layers.size)
  Index { shapes, layers, least_readings }
}

fn least_readings_of<T: Shape>(shapes: [T], depth: Size) -> List<List<Thickness>> {
  var least_readings = List<List<Thickness>>(), below = shapes.map(each => each.least_reading())
  while least_readings.size < depth {
    groups = below.chunks(if least_readings.is_empty() { leaf_size } else { 2 })
    below = groups.filter_map(group => group.min())
    least_readings.push(below)
  }

  least_readings
}

fn leaves<T: Shape>(shapes: [T]) -> List<Bounds> {
  claim covers(result, 0, shapes)

  var layer = List<Bounds>()
  for at in 0..shapes.size.ceil_div(leaf_size) {
    layer.push(bounds_around(shapes[at * leaf_size..].first_items(leaf_size)))
  }

  layer
}

fn parents(layer: [Bounds]) -> List<Bounds> {
  claim result.size == (layer.size + 1) / 2
  claim every i in 0..layer.size, inner: Bounds {
    if layer[i].holds(inner) { result[i / 2].holds(inner) }
  }

  List.filled_by(
    (layer.size + 1) / 2,
    at => layer[2 * at].union(layer[min(2 * at + 1, layer.size - 1)]),
  )
}

// Returns every shape that the leg touches, and a few that it doesn't.
pub fn Index.near(self, leg: Leg) -> List<T> {
  claim every shape in result { @shapes.has(shape) }
  claim every shape in @shapes {
    if shape.bounds().is_entered(leg) { result.has(shape) }
  }

  var found = List<T>()
  if not @layers.is_empty() { @search(@layers.size - 1, 0, leg, edit found) }
  found
}

fn Index.search(self, depth: Size, at: Size, leg: Leg, edit found: List<T>) {
  claim every shape in found { (old found).has(shape) or @shapes.has(shape) }
  claim every shape in old found { found.has(shape) }
  claim every i, shape in @shapes {
    if ancestor(i, depth) == at and shape.bounds().is_entered(leg) { found.has(shape) }
  }

  bounds = @layers[depth][at]
  proof bounds.is_touched_first(leg)
  if not bounds.is_touched(leg.start, leg.end) { return }
  if depth == 0 {
    found.extend(@shapes[at * leaf_size..].first_items(leaf_size))
    return
  }

  for child in 2 * at..min(2 * at + 2, @layers[depth - 1].size) {
    invariant every i, shape in @shapes {
      if 2 * at <= ancestor(i, depth - 1) < child and shape.bounds().is_entered(leg) {
        found.has(shape)
      }
    }

    @search(depth - 1, child, leg, edit found)
  }
}

// A search whose aim may narrow between one shape and the next. It holds what's still to be tried.
pub type Walk { pending: List<Branch> }

type Branch = rectangle(depth: Size, at: Size) | shape(Size)

pub fn Index.walk(self) -> Walk {
  Walk { pending: if @layers.is_empty() { [] } else { [:rectangle(@layers.size - 1, 0)] } }
}

// Passes over all that's in a rectangle which isn't wanted, going by its bounds and least reading.
pub fn Index.next(self, edit walk: Walk, is_wanted: fn(Bounds, Thickness) -> Bool) -> T? {
  loop {
    match try walk.pending.pop() {
      :shape(at) => if is_wanted(@shapes[at].bounds(), @shapes[at].least_reading()) {
        return @shapes[at]
      }
      :rectangle(depth, at) => if is_wanted(@layers[depth][at], @least_readings[depth][at]) {
        @open(depth, at, edit walk)
      }
    }
  }
}

fn Index.open(self, depth: Size, at: Size, edit walk: Walk) {
  if depth == 0 {
    for child in reverse at * leaf_size..min((at + 1) * leaf_size, @shapes.size) {
      walk.pending.push(:shape(child))
    }
  } else {
    for child in reverse 2 * at..min(2 * at + 2, @layers[depth - 1].size) {
      walk.pending.push(:rectangle(depth - 1, child))
    }
  }
}

fn bounds_around<T: Shape>(shapes: [T]) -> Bounds {
  claim every shape in shapes { result.holds(shape.bounds()) }

  var all = shapes[0].bounds()
  for each in shapes { all = all.union(each.bounds()) }
  all
}

// Interleaves the bits of x and y, so that points which sort together tend to be close.
fn z_order(point: Point) -> Int {
  (x, y) = (point.x + max_coordinate, point.y + max_coordinate)
  var code = 0
  for bit in reverse 0..31 { code = 4 * code + 2 * ((y >> bit) & 1) + ((x >> bit) & 1) }
  code
}
