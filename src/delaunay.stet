// The Delaunay triangulation, by divide and conquer. That takes n log n steps on any layout, even
// the long straight rows that crews drill.
import ./circle
import ./edges { Edge, Graph, reversed }
import ./geometry { turn }
import ./survey { Hole, Survey }
import ./triangle { Triangle }

// Each triangle starts at its first corner from the west. Holes that are all in a line make none.
pub fn triangulate(survey: Survey) -> List<Triangle> {
  if survey.holes.size < 3 { return [] }
  var builder = Builder { holes: survey.holes, graph: Graph() }
  _ = builder.build(0, survey.holes.size)
  builder.triangles()
}

type Builder { holes: [Hole], graph: Graph }

// The outline of a group of holes, by the edge that goes counterclockwise from its first hole, and
// the one that goes clockwise from its last.
data Outline { west: Edge, east: Edge }

fn Builder.build(edit self, first: Size, end: Size) -> Outline {
  if end - first <= 3 { return @build_small(first, end) }
  middle = (first + end) / 2
  left = @build(first, middle)
  right = @build(middle, end)
  @merge(left, right)
}

// Joins two or three holes.
fn Builder.build_small(edit self, first: Size, end: Size) -> Outline {
  one = @graph.add(first, first + 1)
  if end - first == 2 { return Outline { west: one, east: reversed(one) } }

  two = @graph.add(first + 1, first + 2)
  @graph.splice(reversed(one), two)
  side = @side(one, first + 2)
  if side == 0 { return Outline { west: one, east: reversed(two) } }

  closing = @graph.connect(two, one)
  if side > 0 {
    Outline { west: one, east: reversed(two) }
  } else {
    Outline { west: reversed(closing), east: closing }
  }
}

// Stitches two groups together from south to north. `base` is the last stitch, from right to left.
fn Builder.merge(edit self, left: Outline, right: Outline) -> Outline {
  var base = @add_lowest_stitch(left, right)
  outline = Outline {
    west: if @graph.from(left.west) == @graph.to(base) { reversed(base) } else { left.west },
    east: if @graph.from(right.east) == @graph.from(base) { base } else { right.east },
  }

  loop {
    on_left = @candidate(base, :left)
    on_right = @candidate(base, :right)
    base = match (on_left, on_right) {
      (none, none) => return outline
      (some(edge), some(rival)) if not @rules_out(base, edge, @graph.to(rival)) =>
        @graph.connect(reversed(base), reversed(edge))
      (some(edge), none) => @graph.connect(reversed(base), reversed(edge))
      (_, some(edge)) => @graph.connect(edge, reversed(base))
    }
  }
}

// Adds the edge that has both groups to its north.
fn Builder.add_lowest_stitch(edit self, left: Outline, right: Outline) -> Edge {
  var on_left = left.east, on_right = right.west
  loop {
    if @side(on_left, @graph.from(on_right)) > 0 {
      on_left = @graph.onward_left(on_left)
    } else if @side(on_right, @graph.from(on_left)) < 0 {
      on_right = @graph.onward_right(on_right)
    } else {
      return @graph.connect(reversed(on_right), on_left)
    }
  }
}

type Group = left | right

// Finds the group's edge that could make the next triangle above `base`, and removes the edges
// that such a triangle rules out.
fn Builder.candidate(edit self, base: Edge, group: Group) -> Edge? {
  var edge = @away_from_base(if group is :left { reversed(base) } else { base }, group)
  if not @is_above(base, edge) { return none }

  loop {
    next = @away_from_base(edge, group)
    if not (@is_above(base, next) and @rules_out(base, edge, @graph.to(next))) { return edge }
    @graph.remove(edge)
    edge = next
  }
}

fn Builder.away_from_base(self, edge: Edge, group: Group) -> Edge {
  match group {
    :left => @graph.counterclockwise(edge)
    :right => @graph.clockwise(edge)
  }
}

fn Builder.is_above(self, base: Edge, edge: Edge) -> Bool { @side(base, @graph.to(edge)) < 0 }

// Whether `other` rules out the triangle that `base` makes with the end of `edge`.
fn Builder.rules_out(self, base: Edge, edge: Edge, other: Size) -> Bool {
  (left, right, top) = (@graph.to(base), @graph.from(base), @graph.to(edge))
  circle.rules_out(@holes[left], @holes[right], @holes[top], @holes[other])
}

// This is positive if the hole is to the left of the edge.
fn Builder.side(self, edge: Edge, hole: Size) -> Int {
  turn(@holes[@graph.from(edge)].at, @holes[@graph.to(edge)].at, @holes[hole].at)
}

fn Builder.triangles(self) -> List<Triangle> {
  var found = List<Triangle>()
  for edge in 0..@graph.edge_limit() {
    (a, b, c) = (@graph.from(edge), @graph.to(edge), @graph.to(@graph.onward_left(edge)))

    // Neither the face around the outside nor a removed edge ever turns left.
    if a < b and a < c and @side(edge, c) > 0 {
      found.push(Triangle { a: @holes[a], b: @holes[b], c: @holes[c] })
    }
  }

  found
}
