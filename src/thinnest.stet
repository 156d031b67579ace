// The thinnest ice that's known on the road, for the report's summary.
//
// The stretches only have estimates for road that has some length in a retained triangle. An
// unmeasured one can still pass over a hole, or touch a triangle at a lone point.
import ./assessment { Assessment }
import ./bounds { Bounds }
import ./geometry { Point }
import ./leg { Leg }
import ./patch
import ./road { Place, Tenths }
import ./shape_index { Index }
import ./sounding { Sounding }
import ./span { Fraction }
import ./stretches { Estimate }
import ./strip
import ./survey { Hole, Thickness }
import ./triangle { Triangle }

part proofs/thinnest

pub type Value = measured(Thickness) | estimated(Tenths)

pub data Figure { value: Value, place: Place }

// The figure, and the whole position that's nearest to it. The line's figure stands unless a point
// of the strip is thinner as it's printed.
pub fn for_summary(found: Assessment) -> (Figure, Point)? {
  claim every leg in found.road.legs {
    is_lower_bound(result?.0, leg, found.holes, found.triangles)
  }

  claim if found.limits.width is none and result is some((figure, _)) { figure.is_on_road(found) }

  line = on_road(found)
  if in_strip(found, line) is some((figure, at)) and is_thinner(figure.tenths(), line) {
    prove every leg in found.road.legs {
      is_lower_bound(figure, leg, found.holes, found.triangles)
    } by {
      stays_a_bound(figure, line, leg, found.holes, found.triangles)
    }

    return (figure, at)
  }

  line.map(figure => (figure, found.road.point_near(figure.place)))
}

// This leaves out the holes and the triangles that can't be thinner than the line's figure.
fn in_strip(found: Assessment, line: Figure?) -> (Figure, Point)? {
  claim found.limits.width is not none or result is none

  patches = patch.along(found.road, try found.limits.width)
  reading = strip.thinnest_reading(patches, thinner_holes(found.holes, line))
  estimate = strip.thinnest_estimate(patches, thinner_triangles(found.triangles, line))

  // A triangle's corner is both, and counts as a reading.
  if estimate is some(least) and (reading is not some(other) or least.is_before(other)) {
    return placed(:estimated(least.tenths()), least)
  }

  reading.map(least => placed(:measured(least.tenths().units / 10), least))
}

fn placed(value: Value, at: Sounding) -> (Figure, Point) {
  (Figure { value, place: at.place() }, at.point_near())
}

// The stretches' thinnest estimate stands unless a point is thinner as it's printed. Of such points
// that tie, this gives the first along the road.
pub fn on_road(found: Assessment) -> Figure? {
  claim every leg in found.road.legs { is_lower_bound(result, leg, found.holes, found.triangles) }
  claim if result is some(figure) { figure.is_on_road(found) }

  // Only what's thinner than the figure so far can replace it, so the rest isn't searched.
  var least = on_stretches(found)
  spec first = least
  holes = Index(thinner_holes(found.holes, least))
  triangles = Index(thinner_triangles(found.triangles, least))
  prove every hole: Hole {
    holes.shapes.has(hole) == (found.holes.has(hole) and is_thinner(10 * hole.thickness, first))
  }

  prove every each: Triangle {
    triangles.shapes.has(each)
      == (found.triangles.has(each) and is_thinner(10 * each.thinnest(), first))
  }

  for number, leg in found.road.legs {
    invariant is_at_most(least, first)

    // The figure is always a real reading or estimate.
    invariant if least is some(figure) { figure.is_on_road(found) }

    // The figure only gets thinner, so it stays a bound for the legs that are done.
    invariant every done in found.road.legs[..number] {
      is_lower_bound(least, done, found.holes, found.triangles)
    }

    spec before = least
    near_holes = thinner_holes(holes.near(leg), least)
    near_triangles = thinner_triangles(triangles.near(leg), least)
    prove keeps_holes(near_holes, found.holes, leg, least)
    prove keeps_triangles(near_triangles, found.triangles, leg, least)
    here = on_leg(leg, number, near_holes, near_triangles)
    if here is some(figure) and is_thinner(figure.tenths(), least) {
      proof figure.stays_real(leg, near_holes, near_triangles, found.holes, found.triangles)
      least = figure
    }

    // The figure is a bound for what's near this leg, and so for the whole leg.
    proof stays_a_bound(least, here, leg, near_holes, near_triangles)
    proof near_is_enough(
      least, before, leg, near_holes, near_triangles, found.holes, found.triangles,
    )

    // A thinner figure is still a bound for the earlier legs.
    prove every done in found.road.legs[..number] {
      is_lower_bound(least, done, found.holes, found.triangles)
    } by {
      stays_a_bound(least, before, done, found.holes, found.triangles)
    }
  }

  least
}

fn thinner_holes(holes: [Hole], than: Figure?) -> List<Hole> {
  claim every hole: Hole {
    result.has(hole) == (holes.has(hole) and is_thinner(10 * hole.thickness, than))
  }

  holes.filter(hole => is_thinner(10 * hole.thickness, than))
}

// No estimate is thinner than its triangle's thinnest corner.
fn thinner_triangles(triangles: [Triangle], than: Figure?) -> List<Triangle> {
  claim every each: Triangle {
    result.has(each) == (triangles.has(each) and is_thinner(10 * each.thinnest(), than))
  }

  triangles.filter(each => is_thinner(10 * each.thinnest(), than))
}

fn on_stretches(found: Assessment) -> Figure? {
  claim if result is some(figure) { figure.is_on_road(found) }

  estimates = found.stretches.filter_map(each => each.thinnest())
  estimated(try estimates.min_by(each => each.thickness))
}

// A hole that's a triangle's corner is an estimate too. The readings go first, and so win that tie.
fn on_leg(leg: Leg, number: Size, holes: [Hole], triangles: [Triangle]) -> Figure? {
  claim is_lower_bound(result, leg, holes, triangles)
  claim if result is some(figure) {
    figure.place.leg == number and figure.is_real(leg, holes, triangles)
  }

  readings = holes.filter_map(hole => over_hole(leg, number, hole))
  estimates = triangles.filter_map(triangle => in_triangle(leg, number, triangle))
  least = first_thinnest(readings + estimates)
  prove every triangle in triangles { is_lower_bound(least, leg, [], [triangle]) } by {
    stays_a_bound(least, in_triangle(leg, number, triangle), leg, [], [triangle])
  }

  least
}

fn over_hole(leg: Leg, number: Size, hole: Hole) -> Figure? {
  along = try leg.place_of(hole.at)
  Figure { value: :measured(hole.thickness), place: Place { leg: number, along } }
}

fn in_triangle(leg: Leg, number: Size, triangle: Triangle) -> Figure? {
  claim if result is some(figure) {
    figure.place.leg == number and figure.is_real(leg, [], [triangle])
  }

  claim is_lower_bound(result, leg, [], [triangle])

  ends = (try leg.visit(triangle)).span
  (from, to) = (Place { leg: number, along: ends.from }, Place { leg: number, along: ends.to })
  estimated(stretches.thinner_end(triangle, leg, from, to))
}

fn estimated(estimate: Estimate) -> Figure {
  Figure { value: :estimated(estimate.thickness), place: estimate.place }
}

// The figures are all on one leg.
fn first_thinnest(figures: [Figure]) -> Figure? {
  claim if result is some(least) { figures.has(least) }
  claim every figure in figures { result is some(least) and least.tenths() <= figure.tenths() }

  var least = try figures.first()
  for figure in figures {
    is_tie = figure.tenths() == least.tenths()
    if figure.tenths() < least.tenths()
        or (is_tie and figure.place.along.is_before(least.place.along)) {
      least = figure
    }
  }

  least
}

fn is_thinner(tenths: Int, than: Figure?) -> Bool {
  than is not some(other) or tenths < other.tenths()
}

fn Figure.tenths(self) -> Int {
  match @value {
    :measured(reading) => 10 * reading
    :estimated(thickness) => thickness.units
  }
}

// There's a figure if the leg passes over any hole or touches any triangle, and it's above no
// reading and no estimate there.
spec fn is_lower_bound(least: Figure?, leg: Leg, holes: [Hole], triangles: [Triangle]) -> Bool {
  opaque
  (every hole in holes, along: Fraction {
    if leg.is_at(hole.at, along) {
      least is some(figure) and figure.tenths() <= 10 * hole.thickness
    }
  })
    and every triangle in triangles, along: Fraction {
      if leg.is_inside(triangle, along) {
        least is some(figure) and leg.is_at_least(triangle, along, figure.tenths())
      }
    }
}

spec fn Figure.is_on_road(self, found: Assessment) -> Bool {
  @place.leg < found.road.legs.size
    and @is_real(found.road.legs[@place.leg], found.holes, found.triangles)
}

// It's the reading of a hole that's exactly at its place, or a triangle's estimate there, rounded
// down.
spec fn Figure.is_real(self, leg: Leg, holes: [Hole], triangles: [Triangle]) -> Bool {
  match @value {
    :measured(reading) => @tenths() == 10 * reading and any hole in holes {
      leg.is_at(hole.at, @place.along) and hole.thickness == reading
    }
    :estimated(thickness) => @tenths() == thickness.units
      and Estimate { thickness, place: @place }.is_found(leg, triangles)
  }
}
