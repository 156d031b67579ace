// The steps from one leg's pieces to the whole road's stretches.
part of stretches

spec fn is_sound(piece: Piece, leg: Leg, triangles: [Triangle], threshold: Int) -> Bool {
  opaque
  leg.is_true(piece, threshold)
    and piece.ice.is_from(triangles)
    and every triangle in triangles { leg.is_fair_to(piece, triangle) }
}

// The triangles that the index leaves out would have made no difference.
proof fn near_is_enough(piece: Piece, leg: Leg, near: [Triangle], all: [Triangle], threshold: Int) {
  require leg.is_true(piece, threshold), piece.ice.is_from(near)
  require every triangle in near { all.has(triangle) and leg.is_fair_to(piece, triangle) }
  require every triangle in all {
    near.has(triangle) or not Bounds.around(triangle).is_entered(leg)
  }

  claim is_sound(piece, leg, all, threshold)

  prove every triangle: Triangle, along: Fraction {
    if leg.is_inside(triangle, along) { Bounds.around(triangle).is_entered(leg) }
  } by {
    bounds.is_entered_around(triangle, leg, along)
  }
}

spec fn Finding.is_from(self, ice: Ice, leg: Leg, from: Place, to: Place) -> Bool {
  match (self, ice) {
    (:unmeasured, :unmeasured) => true
    (:thin(least), :thin(triangle)) | (:not_below(least), :not_below(triangle)) =>
      least.is_thinnest_of(triangle, leg, from, to)
    else => false
  }
}

spec fn Estimate.is_thinnest_of(
  self,
  triangle: Triangle,
  leg: Leg,
  from: Place,
  to: Place,
) -> Bool {
  (@place == from or @place == to)
    and not leg.is_at_least(triangle, @place.along, @thickness.units + 1)
    and every along: Fraction {
      if Span { from: from.along, to: to.along }.has(along) {
        leg.is_at_least(triangle, along, @thickness.units)
      }
    }
}

proof fn piece_is_true(
  piece: Piece,
  stretch: Stretch,
  legs: [Leg],
  triangles: [Triangle],
  threshold: Int,
) {
  require stretch.from.leg == stretch.to.leg, stretch.to.leg < legs.size
  require piece.span == Span { from: stretch.from.along, to: stretch.to.along }
  require not piece.span.to.is_at_most(piece.span.from)
  require is_sound(piece, legs[stretch.to.leg], triangles, threshold)
  require stretch.finding.is_from(piece.ice, legs[stretch.to.leg], stretch.from, stretch.to)

  claim stretch.is_true(legs, triangles, threshold)
}

spec fn Stretch.is_join_of(self, first: Stretch, second: Stretch) -> Bool {
  @from == first.from
    and @to == second.to
    and @finding.takes_in(first.finding)
    and @finding.takes_in(second.finding)
    and (@finding == first.finding or @finding == second.finding)
}

// It's of the same kind, and no thicker.
spec fn Finding.takes_in(self, other: Finding) -> Bool {
  match (self, other) {
    (:unmeasured, :unmeasured) => true
    (:thin(a), :thin(b)) | (:not_below(a), :not_below(b)) => a.thickness <= b.thickness
    else => false
  }
}

proof fn Finding.holds_too(
  self,
  other: Finding,
  leg: Leg,
  along: Fraction,
  triangles: [Triangle],
  threshold: Int,
) {
  require @takes_in(other), other.holds_at(leg, along, triangles, threshold)

  claim @holds_at(leg, along, triangles, threshold)
}

proof fn join_is_true(
  first: Stretch,
  second: Stretch,
  both: Stretch,
  legs: [Leg],
  triangles: [Triangle],
  threshold: Int,
) {
  require first.is_true(legs, triangles, threshold), second.is_true(legs, triangles, threshold)
  require first.to.meets(second.from), both.is_join_of(first, second)

  claim both.is_true(legs, triangles, threshold)

  span.order_is_transitive()
  prove every place: Place {
    if both.has(place) {
      both.finding.holds_at(legs[place.leg], place.along, triangles, threshold)
    }
  } by {
    part = if first.has(place) { first } else { second }
    both.finding.holds_too(part.finding, legs[place.leg], place.along, triangles, threshold)
  }
}

// Stretches that are joined leave out no place between the start of the road and their end.
pub proof fn none_is_skipped(stretches: [Stretch], place: Place) {
  require are_joined(stretches), stretches.last() is some(last) and place.is_at_most(last.to)

  claim any stretch in stretches { stretch.has(place) }

  count = stretches.size
  if count > 1 and place.is_at_most(stretches[count - 2].to) {
    none_is_skipped(stretches[..count - 1], place)
  }
}
