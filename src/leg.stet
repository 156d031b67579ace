// Follows one straight leg of the road through the triangles.
must only panic explicitly

import ./geometry { Point, turn }
import ./span { Fraction, Height, Ramp, Span, is_in, leg_end, leg_start }
import ./survey { Thickness }
import ./triangle { Triangle, weight }

pub data Leg { start: Point, end: Point }

// What's known of the ice, and the triangle that the estimate comes from. There's no case for
// "safe": the best that can be said is that an estimate isn't below the threshold.
pub type Ice = unmeasured | thin(Triangle) | not_below(Triangle)

pub data Piece { span: Span, ice: Ice }

// Cuts the leg into pieces, in order from its start. The triangles' outlines count as measured.
pub fn Leg.split(self, triangles: [Triangle], threshold: Thickness) -> List<Piece> {
  claim are_joined(result) and result.last() is some(last) and leg_end.is_at_most(last.span.to)
  claim every piece in result { @is_true(piece, threshold) and piece.ice.is_from(triangles) }
  claim every piece in result, triangle in triangles { @is_fair_to(piece, triangle) }

  var visits = triangles.filter_map(triangle => @visit(triangle))
  sort_by_start(edit visits)
  prove every triangle in triangles { @visit(triangle) is not some(visit) or visits.has(visit) }

  // Where the leg runs along a side, two visits overlap, and the second adds nothing.
  var pieces = List<Piece>()
  for done, visit in visits {
    invariant are_joined(pieces)
    invariant every piece in pieces { @is_true(piece, threshold) and piece.ice.is_from(triangles) }
    invariant every i in 0..done { visits[i].span.to.is_at_most(reached(pieces)) }
    invariant every piece in pieces, other in visits { piece.is_clear_of(other.span) }

    spec before = reached(pieces)
    prove every other in visits {
      other.span.to.is_at_most(before) or visit.span.from.is_at_most(other.span.from)
    }

    @extend_through(edit pieces, visit, threshold)
    prove every i in 0..done + 1 { visits[i].span.to.is_at_most(reached(pieces)) } by {
      span.order_is_transitive()
    }
  }

  extend(edit pieces, leg_end, :unmeasured)
  prove every piece in pieces, other in visits { piece.is_clear_of(other.span) }
  prove every piece in pieces, triangle in triangles { @is_fair_to(piece, triangle) } by {
    @clear_is_fair(piece, triangle)
  }

  pieces
}

fn sort_by_start(edit visits: List<Visit>) {
  claim is_permutation(visits, old visits)
  claim every j in 0..visits.size, i in 0..=j {
    visits[i].span.from.is_at_most(visits[j].span.from)
  }

  proof span.order_is_transitive()
  visits.sort_with((a, b) => a.span.from.is_before(b.span.from))
}

proof fn Leg.clear_is_fair(self, piece: Piece, triangle: Triangle) {
  require @visit(triangle) is not some(visit) or piece.is_clear_of(visit.span)

  claim @is_fair_to(piece, triangle)

  span.order_is_transitive()
}

// Adds the gap before a visit, and the visit's own pieces.
fn Leg.extend_through(self, edit pieces: List<Piece>, visit: Visit, threshold: Thickness) {
  proved require are_joined(pieces)
  proved require every place: Fraction {
    if visit.span.has(place) { @is_inside(visit.triangle, place) }
  }

  claim are_joined(pieces)
  claim every piece in pieces {
    (old pieces).has(piece) or (@is_true(piece, threshold) and piece.ice.is_from([visit.triangle]))
  }

  claim visit.span.to.is_at_most(reached(pieces))
    and reached(old pieces).is_at_most(reached(pieces))
  claim every piece in pieces {
    if piece.ice is :unmeasured {
      (old pieces).has(piece)
        or piece.span == Span { from: reached(old pieces), to: visit.span.from }
    }
  }

  proof span.order_is_transitive()
  extend(edit pieces, visit.span.from, :unmeasured)
  if @where_not_below(visit, threshold) is some(thick) {
    prove thick.has(thick.from) and visit.span.has(thick.from)
    prove not reached(pieces).is_before(thick.from)
      or @is_true(
        Piece { span: Span { from: reached(pieces), to: thick.from }, ice: :thin(visit.triangle) },
        threshold,
      )
    extend(edit pieces, thick.from, :thin(visit.triangle))
    prove @is_true(
      Piece { span: Span { from: reached(pieces), to: thick.to }, ice: :not_below(visit.triangle) },
      threshold,
    )
    extend(edit pieces, thick.to, :not_below(visit.triangle))
  }

  prove not reached(pieces).is_before(visit.span.to)
    or @is_true(
      Piece { span: Span { from: reached(pieces), to: visit.span.to }, ice: :thin(visit.triangle) },
      threshold,
    )
  extend(edit pieces, visit.span.to, :thin(visit.triangle))
}

// Adds a piece from the end of the last one, unless they've already reached `to`.
fn extend(edit pieces: List<Piece>, to: Fraction, ice: Ice) {
  proved require are_joined(pieces)

  claim are_joined(pieces)
  claim to.is_at_most(reached(pieces)) and reached(old pieces).is_at_most(reached(pieces))
  claim every piece in pieces {
    (old pieces).has(piece)
      or piece == Piece { span: Span { from: reached(old pieces), to }, ice }
        and reached(old pieces).is_before(to)
  }

  from = reached(pieces)
  if from.is_before(to) { pieces.push(Piece { span: Span { from, to }, ice }) }
}

fn reached(pieces: [Piece]) -> Fraction { pieces.last()?.span.to else leg_start }

// The part of a leg that's in a triangle.
pub data Visit { triangle: Triangle, span: Span }

pub fn Leg.visit(self, triangle: Triangle) -> Visit? {
  claim if result is some(visit) {
    visit.triangle == triangle and visit.span.has(visit.span.from)
  }

  claim every place: Fraction {
    (result is some(visit) and visit.span.has(place)) == @is_inside(triangle, place)
  }

  (a, b, c) = (triangle.a.at, triangle.b.at, triangle.c.at)
  left_of_two = try (try @where_left_of(a, b)).overlap(try @where_left_of(b, c))
  Visit { triangle, span: try left_of_two.overlap(try @where_left_of(c, a)) }
}

// Where the leg passes exactly over the point.
pub fn Leg.place_of(self, point: Point) -> Fraction? {
  claim if result is some(place) { @is_at(point, place) }
  claim every place: Fraction {
    if @is_at(point, place) { result is not none }
  }

  prove every place: Fraction {
    if @is_at(point, place) { turn(@start, @end, point) == 0 }
  } by {
    prove weight(@start, @end, @x_at(place), @y_at(place), place.whole) == 0
  }

  if turn(@start, @end, point) != 0 { return none }
  same_x = try Ramp { start: @start.x - point.x, end: @end.x - point.x }.where_zero()
  same_y = try Ramp { start: @start.y - point.y, end: @end.y - point.y }.where_zero()
  same_x.overlap(same_y)?.from
}

fn Leg.where_left_of(self, from: Point, to: Point) -> Span? {
  claim every place: Fraction {
    is_in(result, place) == (weight(from, to, @x_at(place), @y_at(place), place.whole) >= 0)
  }

  Ramp { start: turn(from, to, @start), end: turn(from, to, @end) }.where_not_negative()
}

fn Leg.where_not_below(self, visit: Visit, threshold: Thickness) -> Span? {
  claim if result is some(thick) { thick.from.is_at_most(thick.to) }
  claim every place: Fraction {
    is_in(result, place)
      == (visit.span.has(place) and @excess_at(visit.triangle, place, threshold) >= 0)
  }

  claim if result is some(thick) {
    every place: Fraction {
      if @excess_at(visit.triangle, place, threshold) > 0 {
        (thick.from.is_at_most(visit.span.from) or not place.is_at_most(thick.from))
          and (visit.span.to.is_at_most(thick.to) or not thick.to.is_at_most(place))
      }
    }
  }

  visit.span.overlap(try @excess(visit.triangle, threshold).where_not_negative())
}

// The triangle's estimate at a place that's inside it, in tenths, rounded down.
pub fn Leg.tenths_at(self, triangle: Triangle, place: Fraction) -> i128 {
  claim @is_at_least(triangle, place, result) and not @is_at_least(triangle, place, result + 1)

  ramp = @excess(triangle, 0)
  weighted = place.between(10 * ramp.start, 10 * ramp.end, :floor)
  area = turn(triangle.a.at, triangle.b.at, triangle.c.at)
  proof floor_twice(10 * ramp.at(place), place.whole, area, weighted, weighted.floor_div(area))
  weighted.floor_div(area)
}

proof fn floor_twice(exact: Int, first: Int, second: Int, once: Int, twice: Int) {
  require first > 0, once * first <= exact < (once + 1) * first
  require second > 0, twice * second <= once < (twice + 1) * second

  claim twice * second * first <= exact < (twice + 1) * second * first
}

// The estimate along the leg, less `level`, times twice the triangle's area.
fn Leg.excess(self, triangle: Triangle, level: Thickness) -> Ramp {
  claim every place: Fraction { result.at(place) == @excess_at(triangle, place, level) }

  Ramp {
    start: excess_at_point(triangle, @start, level),
    end: excess_at_point(triangle, @end, level),
  }
}

fn excess_at_point(triangle: Triangle, point: Point, level: Thickness) -> Height {
  (a, b, c) = (triangle.a, triangle.b, triangle.c)
  i128(turn(b.at, c.at, point)) * (a.thickness - level)
    + i128(turn(c.at, a.at, point)) * (b.thickness - level)
    + i128(turn(a.at, b.at, point)) * (c.thickness - level)
}

// Each piece starts where the one before it ends, and has some length.
pub spec fn are_joined(pieces: [Piece]) -> Bool {
  every i, piece in pieces {
    piece.span.from == (if i == 0 { leg_start } else { pieces[i - 1].span.to })
      and not piece.span.to.is_at_most(piece.span.from)
  }
}

// An estimate is only given for road that's inside its triangle. Every point of a thin piece is
// estimated at the threshold or less, and of one that isn't flagged, at the threshold or more.
pub spec fn Leg.is_true(self, piece: Piece, threshold: Int) -> Bool {
  match piece.ice {
    :unmeasured => true
    :thin(triangle) => every place: Fraction {
      if piece.span.has(place) {
        @is_inside(triangle, place) and @excess_at(triangle, place, threshold) <= 0
      }
    }
    :not_below(triangle) => every place: Fraction {
      if piece.span.has(place) {
        @is_inside(triangle, place) and @excess_at(triangle, place, threshold) >= 0
      }
    }
  }
}

// No road that runs through the triangle is called unmeasured.
pub spec fn Leg.is_fair_to(self, piece: Piece, triangle: Triangle) -> Bool {
  if piece.ice is not :unmeasured { return true }
  every place: Fraction {
    if piece.span.has(place) { not @runs_through(triangle, place) }
  }
}

// Whether the leg is in the triangle both before and after the place.
pub spec fn Leg.runs_through(self, triangle: Triangle, place: Fraction) -> Bool {
  opaque
  any from: Fraction, to: Fraction {
    Span { from, to }.surrounds(place) and @is_inside(triangle, from) and @is_inside(triangle, to)
  }
}

spec fn Piece.is_clear_of(self, visited: Span) -> Bool {
  @ice is not :unmeasured or visited.to.is_at_most(@span.from) or @span.to.is_at_most(visited.from)
}

// Whether the triangle's estimate at the place is this many tenths or more.
pub spec fn Leg.is_at_least(self, triangle: Triangle, place: Fraction, tenths: Int) -> Bool {
  opaque
  area = turn(triangle.a.at, triangle.b.at, triangle.c.at)
  10 * @excess_at(triangle, place, 0) >= tenths * area * place.whole
}

pub proof fn Leg.is_at_least_less(self, triangle: Triangle, place: Fraction, more: Int, less: Int) {
  require @is_at_least(triangle, place, more), less <= more

  claim @is_at_least(triangle, place, less)
}

pub proof fn Leg.is_at_least_corner(self, triangle: Triangle, place: Fraction) {
  require @is_inside(triangle, place)

  claim @is_at_least(triangle, place, 10 * triangle.thinnest())

  prove @excess_at(triangle, place, triangle.thinnest()) >= 0
}

// The estimate changes evenly within a triangle, so a span is thinnest at one of its ends.
pub proof fn Leg.is_at_least_between(
  self,
  triangle: Triangle,
  ends: Span,
  place: Fraction,
  tenths: Int,
) {
  require @is_at_least(triangle, ends.from, tenths), @is_at_least(triangle, ends.to, tenths)
  require ends.has(place)

  claim @is_at_least(triangle, place, tenths)

  (ramp, level) = (@excess(triangle, 0), tenths * turn(triangle.a.at, triangle.b.at, triangle.c.at))
  (start, end) = (10 * ramp.start - level, 10 * ramp.end - level)

  span.stays_above_zero(start, end, ends, place)
}

pub spec fn Ice.is_from(self, triangles: [Triangle]) -> Bool {
  match self {
    :unmeasured => true
    :thin(triangle) | :not_below(triangle) => triangles.has(triangle)
  }
}

pub spec fn Leg.is_inside(self, triangle: Triangle, place: Fraction) -> Bool {
  opaque
  triangle.has(@x_at(place), @y_at(place), place.whole)
}

pub spec fn Leg.is_at(self, point: Point, place: Fraction) -> Bool {
  opaque
  @x_at(place) == point.x * place.whole and @y_at(place) == point.y * place.whole
}

pub spec fn Leg.excess_at(self, triangle: Triangle, place: Fraction, level: Int) -> Int {
  opaque
  triangle.excess(@x_at(place), @y_at(place), place.whole, level)
}

// A place's coordinates, times its `whole`.
pub spec fn Leg.x_at(self, place: Fraction) -> Int {
  Ramp { start: @start.x, end: @end.x }.at(place)
}

pub spec fn Leg.y_at(self, place: Fraction) -> Int {
  Ramp { start: @start.y, end: @end.y }.at(place)
}
