// The thin and the unmeasured road. It has one shape, whether it was found on the road's line or
// across its strip.
import ./extent { Extent, Sides, on_the_line }
import ./geometry { Point }
import ./road { Road }
import ./stretches { Stretch }

// A thin stretch's warning has the whole position that's nearest to its thinnest point.
pub data Warning { stretch: Stretch, sides: Sides, thinnest_at: Point? }

// The warnings for a road that has no width, in order along it.
pub fn on_line(road: Road, line: [Stretch]) -> List<Warning> {
  claim are_of_line(result, line)

  line.filter(each => each.finding is not :not_below(_)).map(stretch => {
    thinnest_at = stretch.thinnest().map(least => road.point_near(least.place))
    Warning { stretch, sides: on_the_line, thinnest_at }
  })
}

// There's a warning for each thin or unmeasured stretch of the line, and no other.
pub spec fn are_of_line(warnings: [Warning], line: [Stretch]) -> Bool {
  warnings.map(each => each.stretch) == line.filter(each => each.finding is not :not_below(_))
}

// The line's stretch is of this warning's kind, and within it.
pub spec fn Warning.holds(self, line: Stretch) -> Bool {
  extent = Extent { from: @stretch.from, to: @stretch.to, sides: @sides }
  extent.holds(Extent { from: line.from, to: line.to, sides: on_the_line })
    and match (@stretch.finding, line.finding) {
      (:thin(_), :thin(_)) | (:unmeasured, :unmeasured) => true
      else => false
    }
}
