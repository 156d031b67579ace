import random
import ./delaunay
import ./samples { hole, ice_at, point, scatter }
import ./surface
import ./survey { Survey }

fn name(ice: Ice) -> Str {
  match ice {
    :unmeasured => "unmeasured"
    :thin(_) => "thin"
    :not_below(_) => "not below"
  }
}

// Splits a leg over a square whose ice goes from 20 in the west to 60 in the east. Each run of one
// kind is given with its end, in hundredths of the leg.
fn over_square(start: Point, end: Point, threshold: Thickness) -> Text {
  holes = [hole(0, 0, 20), hole(0, 40, 20), hole(40, 0, 60), hole(40, 40, 60)]
  pieces = Leg { start, end }.split(delaunay.triangulate(Survey(holes)), threshold)
  var runs = List<Text>()
  for i, piece in pieces {
    if pieces.get(i + 1) is some(next) and name(next.ice) == name(piece.ice) { continue }
    runs.push("{name(piece.ice)} {100 * piece.span.to.part / piece.span.to.whole}")
  }

  runs.join(", ")
}

test over_square {
  point(-30, 7), point(70, 7), 35 => "unmeasured 30, thin 45, not below 70, unmeasured 100"
  point(70, 7), point(-30, 7), 35 => "unmeasured 30, not below 55, thin 70, unmeasured 100"

  // Along the outline, and along the side that the triangles share.
  point(0, 0), point(80, 0), 40   => "thin 25, not below 50, unmeasured 100"
  point(0, 0), point(40, 40), 30  => "thin 25, not below 100"

  // One unit outside, and touching a corner.
  point(0, -1), point(40, -1), 40 => "unmeasured 100"
  point(-9, 9), point(9, -9), 40  => "unmeasured 100"

  // Along the threshold's own contour.
  point(20, 0), point(20, 40), 40 => "not below 100"
  point(20, 0), point(20, 40), 41 => "thin 100"
}

test "each piece agrees with the model in its middle, and just inside its ends" (seed: u64) {
  var rng = random.new(seed)
  width = each(6, 100)
  all = delaunay.triangulate(Survey(scatter(edit rng, 20, width, 5)))
  triangles = surface.retained(all, width / 3 + rng.below(width))
  for _ in 0..5 {
    ends = scatter(edit rng, 2, width + 2, 1)
    (start, end) = (ends[0].at, ends[1].at)
    for piece in Leg { start, end }.split(triangles, 2) {
      (from, to) = (piece.span.from, piece.span.to)

      // The shares are of a large prime, so that the road is unlikely to touch a corner there.
      for share in [1, 500_000, 1_000_002] {
        whole = from.whole * to.whole * 1_000_003
        part = from.part * to.whole * (1_000_003 - share) + to.part * from.whole * share
        x = whole * start.x + part * (end.x - start.x)
        y = whole * start.y + part * (end.y - start.y)
        expect name(piece.ice) == ice_at(triangles, x, y, whole, 2)
      }
    }
  }
}

test "an estimate is rounded down to the tenth" (seed: u64) {
  var rng = random.new(seed)
  holes = scatter(edit rng, 12, 1_000, 1_000)
  tenfold =
    delaunay.triangulate(Survey(holes.map(each => hole(each.at.x, each.at.y, 10 * each.thickness))))
  (start, end) = (holes[0].at, point(500, 500))
  leg = Leg { start, end }
  for piece in leg.split(delaunay.triangulate(Survey(holes)), 0) {
    :not_below(triangle) = piece.ice else continue
    Fraction { part, whole } = piece.span.to
    (x, y) =
      (whole * start.x + part * (end.x - start.x), whole * start.y + part * (end.y - start.y))
    tenths = Int(leg.tenths_at(triangle, piece.span.to))
    expect ice_at(tenfold, x, y, whole, tenths) == "not below"
    expect ice_at(tenfold, x, y, whole, tenths + 1) == "thin"
  }
}
