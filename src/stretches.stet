// Follows the whole road, and joins its legs' pieces into stretches.
import ./bounds { Bounds }
import ./leg { Ice, Leg, Piece }
import ./road { Place, Road, Tenths }
import ./shape_index { Index }
import ./span { Fraction, Span, leg_start }
import ./survey { Thickness }
import ./triangle { Triangle }

part proofs/stretches

// The thickness is rounded down.
pub data Estimate { thickness: Tenths, place: Place }

// A stretch that has estimates keeps its thinnest.
pub type Finding = unmeasured | thin(Estimate) | not_below(Estimate)

pub data Stretch { from: Place, to: Place, finding: Finding }

// The stretches go from the start of the road to its end, and no two neighbors are of one kind.
pub fn follow(road: Road, triangles: [Triangle], threshold: Thickness) -> List<Stretch> {
  claim are_joined(result) and goes_on_at(result, Place { leg: road.legs.size, along: leg_start })
  claim every stretch in result { stretch.is_true(road.legs, triangles, threshold) }

  index = Index(triangles)
  var stretches = List<Stretch>()
  for number, leg in road.legs {
    // The stretches so far reach this leg without a break.
    invariant are_joined(stretches)
      and goes_on_at(stretches, Place { leg: number, along: leg_start })

    // Each of them is true at every place.
    invariant every stretch in stretches { stretch.is_true(road.legs, triangles, threshold) }

    near = index.near(leg)
    pieces = leg.split(near, threshold)
    prove every piece in pieces { is_sound(piece, leg, triangles, threshold) } by {
      near_is_enough(piece, leg, near, triangles, threshold)
    }

    for done, piece in pieces {
      invariant done > 0 or goes_on_at(stretches, Place { leg: number, along: leg_start })
      invariant done == 0
        or stretches.last()?.to == Place { leg: number, along: pieces[done - 1].span.to }
      invariant every stretch in stretches { stretch.is_true(road.legs, triangles, threshold) }

      from = Place { leg: number, along: piece.span.from }
      to = Place { leg: number, along: piece.span.to }
      next = Stretch { from, to, finding: finding_of(piece.ice, leg, from, to) }
      proof piece_is_true(piece, next, road.legs, triangles, threshold)
      spec before = stretches
      add(edit stretches, next)
      prove every stretch in stretches { stretch.is_true(road.legs, triangles, threshold) } by {
        if before.last() is some(last) and stretch.is_join_of(last, next) {
          join_is_true(last, next, stretch, road.legs, triangles, threshold)
        }
      }
    }
  }

  stretches
}

// Lengthens the last stretch if it's of the same kind.
fn add(edit stretches: List<Stretch>, next: Stretch) {
  proved require are_joined(stretches) and goes_on_at(stretches, next.from)

  claim are_joined(stretches) and stretches.last()?.to == next.to
  claim every stretch in stretches {
    (old stretches).has(stretch)
      or stretch == next
      or ((old stretches).last() is some(last) and stretch.is_join_of(last, next))
  }

  if edit stretches.last() is some(last) and joined(last.finding, next.finding) is some(both) {
    last.to = next.to
    last.finding = both
  } else {
    stretches.push(next)
  }
}

fn finding_of(ice: Ice, leg: Leg, from: Place, to: Place) -> Finding {
  claim result.is_from(ice, leg, from, to)

  match ice {
    :unmeasured => :unmeasured
    :thin(triangle) => :thin(thinner_end(triangle, leg, from, to))
    :not_below(triangle) => :not_below(thinner_end(triangle, leg, from, to))
  }
}

// The estimate changes evenly within a triangle, so a piece is thinnest at one of its ends.
pub fn thinner_end(triangle: Triangle, leg: Leg, from: Place, to: Place) -> Estimate {
  claim result.is_thinnest_of(triangle, leg, from, to)

  (first, last) = (estimate(triangle, leg, from), estimate(triangle, leg, to))
  least = thinner(first, last)
  spec tenths = least.thickness.units
  spec ends = Span { from: from.along, to: to.along }
  proof leg.is_at_least_less(triangle, from.along, first.thickness.units, tenths)
  prove every along: Fraction {
    if ends.has(along) { leg.is_at_least(triangle, along, tenths) }
  } by {
    leg.is_at_least_between(triangle, ends, along, tenths)
  }

  least
}

fn estimate(triangle: Triangle, leg: Leg, place: Place) -> Estimate {
  Estimate { thickness: Tenths.units(Int(leg.tenths_at(triangle, place.along))), place }
}

fn thinner(first: Estimate, second: Estimate) -> Estimate {
  if second.thickness < first.thickness { second } else { first }
}

// Only findings of one kind are joined, so no gap is ever absorbed by its neighbors.
fn joined(first: Finding, second: Finding) -> Finding? {
  match (first, second) {
    (:unmeasured, :unmeasured) => :unmeasured
    (:thin(a), :thin(b)) => :thin(thinner(a, b))
    (:not_below(a), :not_below(b)) => :not_below(thinner(a, b))
    else => none
  }
}

pub fn Stretch.thinnest(self) -> Estimate? {
  match @finding {
    :unmeasured => none
    :thin(least) | :not_below(least) => least
  }
}

// The first stretch starts where the road does, and each of the others where the last one ends.
pub spec fn are_joined(stretches: [Stretch]) -> Bool {
  every i, stretch in stretches {
    if i == 0 {
      stretch.from == Place { leg: 0, along: leg_start }
    } else {
      stretches[i - 1].to.meets(stretch.from)
    }
  }
}

pub spec fn goes_on_at(stretches: [Stretch], next: Place) -> Bool {
  last = stretches.last() else return next == Place { leg: 0, along: leg_start }
  last.to.meets(next)
}

pub spec fn Stretch.has(self, place: Place) -> Bool {
  @from.is_at_most(place) and place.is_at_most(@to)
}

// The stretch is on the road, its finding holds at each of its places, and its thinnest estimate is
// really found on it.
pub spec fn Stretch.is_true(self, legs: [Leg], triangles: [Triangle], threshold: Int) -> Bool {
  opaque
  @from.is_at_most(@to)
    and @to.leg < legs.size
    and (every place: Place {
      if @has(place) {
        @finding.holds_at(legs[place.leg], place.along, triangles, threshold)
      }
    })
    and (@thinnest() is not some(least)
      or (@has(least.place) and least.is_found(legs[least.place.leg], triangles)))
}

// Thin road includes its ends, where the estimate may be exactly the threshold.
pub spec fn Finding.holds_at(
  self,
  leg: Leg,
  along: Fraction,
  triangles: [Triangle],
  threshold: Int,
) -> Bool {
  opaque
  match self {
    :unmeasured => every triangle in triangles { not leg.runs_through(triangle, along) }
    :thin(least) => any triangle in triangles {
      leg.is_inside(triangle, along)
        and leg.excess_at(triangle, along, threshold) <= 0
        and leg.is_at_least(triangle, along, least.thickness.units)
    }
    :not_below(least) => any triangle in triangles {
      leg.is_inside(triangle, along)
        and leg.excess_at(triangle, along, threshold) >= 0
        and leg.is_at_least(triangle, along, least.thickness.units)
    }
  }
}

// The estimate at its place is less than a tenth more than it says.
pub spec fn Estimate.is_found(self, leg: Leg, triangles: [Triangle]) -> Bool {
  opaque
  any triangle in triangles {
    leg.is_inside(triangle, @place.along)
      and not leg.is_at_least(triangle, @place.along, @thickness.units + 1)
  }
}
