// The steps from the ice that's searched on one leg to all the ice on the road.
part of thinnest

spec fn is_at_most(low: Figure?, high: Figure?) -> Bool {
  high is not some(other) or (low is some(figure) and figure.tenths() <= other.tenths())
}

proof fn stays_a_bound(
  low: Figure?,
  high: Figure?,
  leg: Leg,
  holes: [Hole],
  triangles: [Triangle],
) {
  require is_at_most(low, high), is_lower_bound(high, leg, holes, triangles)

  claim is_lower_bound(low, leg, holes, triangles)

  if low is some(figure) and high is some(other) {
    prove every triangle in triangles, along: Fraction {
      if leg.is_inside(triangle, along) { leg.is_at_least(triangle, along, figure.tenths()) }
    } by {
      leg.is_at_least_less(triangle, along, other.tenths(), figure.tenths())
    }
  }
}

proof fn Figure.stays_real(
  self,
  leg: Leg,
  near_holes: [Hole],
  near_triangles: [Triangle],
  holes: [Hole],
  triangles: [Triangle],
) {
  require @is_real(leg, near_holes, near_triangles)
  require every hole in near_holes { holes.has(hole) }
  require every each in near_triangles { triangles.has(each) }

  claim @is_real(leg, holes, triangles)
}

// What's left out of the search is either away from the leg, or no thinner.
spec fn keeps_holes(near: [Hole], all: [Hole], leg: Leg, than: Figure?) -> Bool {
  every hole in all {
    if Bounds { low: hole.at, high: hole.at }.is_entered(leg)
        and is_thinner(10 * hole.thickness, than) {
      near.has(hole)
    }
  }
}

spec fn keeps_triangles(near: [Triangle], all: [Triangle], leg: Leg, than: Figure?) -> Bool {
  every each in all {
    if Bounds.around(each).is_entered(leg) and is_thinner(10 * each.thinnest(), than) {
      near.has(each)
    }
  }
}

proof fn near_is_enough(
  least: Figure?,
  before: Figure?,
  leg: Leg,
  near_holes: [Hole],
  near_triangles: [Triangle],
  holes: [Hole],
  triangles: [Triangle],
) {
  require is_at_most(least, before), is_lower_bound(least, leg, near_holes, near_triangles)
  require keeps_holes(near_holes, holes, leg, before)
  require keeps_triangles(near_triangles, triangles, leg, before)

  claim is_lower_bound(least, leg, holes, triangles)

  prove every triangle in triangles, along: Fraction {
    if leg.is_inside(triangle, along) {
      least is some(figure) and leg.is_at_least(triangle, along, figure.tenths())
    }
  } by {
    bounds.is_entered_around(triangle, leg, along)
    if least is some(figure) and figure.tenths() <= 10 * triangle.thinnest() {
      leg.is_at_least_corner(triangle, along)
      leg.is_at_least_less(triangle, along, 10 * triangle.thinnest(), figure.tenths())
    }
  }
}
