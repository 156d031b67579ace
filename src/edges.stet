// A graph that's drawn in the plane, with the edges at each vertex in counterclockwise order. This
// is the half of Guibas and Stolfi's quad-edge structure that a triangulation needs.

// One direction of an edge. Its number differs from the other direction's in the last bit.
pub type Edge = Size

data Links { from: Size, next: Edge, previous: Edge }

pub type Graph { links: List<Links> = [], unused: List<Edge> = [] }

pub fn Graph.new() -> Graph { Graph {} }

// Every edge is below this number. One that has been removed joins nothing.
pub fn Graph.edge_limit(self) -> Size { @links.size }

pub fn reversed(edge: Edge) -> Edge { edge ^ 1 }

pub fn Graph.from(self, edge: Edge) -> Size { @links[edge].from }
pub fn Graph.to(self, edge: Edge) -> Size { @from(reversed(edge)) }

// The neighboring edges that leave the same vertex.
pub fn Graph.counterclockwise(self, edge: Edge) -> Edge { @links[edge].next }
pub fn Graph.clockwise(self, edge: Edge) -> Edge { @links[edge].previous }

// The edge that goes on from this one's end, around the face on its left or on its right.
pub fn Graph.onward_left(self, edge: Edge) -> Edge { @clockwise(reversed(edge)) }
pub fn Graph.onward_right(self, edge: Edge) -> Edge { @counterclockwise(reversed(edge)) }

// Adds an edge that isn't attached to any other yet.
pub fn Graph.add(edit self, from: Size, to: Size) -> Edge {
  edge = @unused.pop() else @links.size
  back = reversed(edge)
  forward_links = Links { from, next: edge, previous: edge }
  if edge == @links.size { @links.grow_by(2, forward_links) }
  @links[edge] = forward_links
  @links[back] = Links { from: to, next: back, previous: back }
  edge
}

// Joins the rings of edges around the starts of a and b, or parts them if they're one ring.
pub fn Graph.splice(edit self, a: Edge, b: Edge) {
  (after_a, after_b) = (@links[a].next, @links[b].next)
  @links[a].next = after_b
  @links[b].next = after_a
  @links[after_b].previous = a
  @links[after_a].previous = b
}

// Adds an edge from the end of a to the start of b, so that all three have one face on their left.
pub fn Graph.connect(edit self, a: Edge, b: Edge) -> Edge {
  edge = @add(@to(a), @from(b))
  @splice(edge, @onward_left(a))
  @splice(reversed(edge), b)
  edge
}

pub fn Graph.remove(edit self, edge: Edge) {
  @splice(edge, @clockwise(edge))
  @splice(reversed(edge), @clockwise(reversed(edge)))
  @unused.push(edge)
}
