// Follows the whole road, and joins its legs' pieces into stretches.
import ./leg { Ice, Leg }
import ./road { Place, Road, Tenths }
import ./span { Fraction }
import ./survey { Thickness }
import ./triangle { Triangle }
import ./triangle_index { Index }

// The thickness is rounded down.
pub data Estimate { thickness: Tenths, place: Place }

// A stretch that has estimates keeps its thinnest.
pub type Finding = unmeasured | thin(Estimate) | not_below(Estimate)

pub data Stretch { from: Place, to: Place, finding: Finding }

// The stretches go from the start of the road to its end, and no two neighbors are of one kind.
pub fn follow(road: Road, triangles: [Triangle], threshold: Thickness) -> List<Stretch> {
  index = Index(triangles)
  var stretches = List<Stretch>()
  for number, leg in road.legs {
    for piece in leg.split(index.near(leg.start, leg.end), threshold) {
      from = Place { leg: number, along: piece.span.from }
      to = Place { leg: number, along: piece.span.to }
      finding = finding_of(piece.ice, leg, from, to)
      if edit stretches.last() is some(last) and joined(last.finding, finding) is some(both) {
        last.to = to
        last.finding = both
      } else {
        stretches.push(Stretch { from, to, finding })
      }
    }
  }

  stretches
}

fn finding_of(ice: Ice, leg: Leg, from: Place, to: Place) -> Finding {
  match ice {
    :unmeasured => :unmeasured
    :thin(triangle) => :thin(thinner_end(triangle, leg, from, to))
    :not_below(triangle) => :not_below(thinner_end(triangle, leg, from, to))
  }
}

// The estimate changes evenly within a triangle, so a piece is thinnest at one of its ends.
fn thinner_end(triangle: Triangle, leg: Leg, from: Place, to: Place) -> Estimate {
  thinner(estimate(triangle, leg, from), estimate(triangle, leg, to))
}

fn estimate(triangle: Triangle, leg: Leg, place: Place) -> Estimate {
  Estimate { thickness: Tenths.units(Int(leg.tenths_at(triangle, place.along))), place }
}

fn thinner(first: Estimate, second: Estimate) -> Estimate {
  if second.thickness < first.thickness { second } else { first }
}

// Only findings of one kind are joined, so no gap is ever absorbed by its neighbors.
fn joined(first: Finding, second: Finding) -> Finding? {
  match (first, second) {
    (:unmeasured, :unmeasured) => :unmeasured
    (:thin(a), :thin(b)) => :thin(thinner(a, b))
    (:not_below(a), :not_below(b)) => :not_below(thinner(a, b))
    else => none
  }
}

pub fn Stretch.thinnest(self) -> Estimate? {
  match @finding {
    :unmeasured => none
    :thin(least) | :not_below(least) => least
  }
}
