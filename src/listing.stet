// What the report lists for the whole road, in the numbers that it prints.
import ./assessment { Assessment }
import ./extent { Sides }
import ./road { Place, Road, Tenths }
import ./span
import ./stretches { Finding, Stretch }
import ./survey { Hole }
import ./warning { Warning }

part proofs/listing

pub type Hazard = unmeasured | thin(thinnest: Tenths)

// `from` and `to` are distances along the road.
pub data Row {
  stretch: Stretch,
  hazard: Hazard,
  from: Tenths,
  to: Tenths,
  length: Tenths,
  sides: Sides,
}

// A row for each warning, in the order that they're printed.
pub fn rows(found: Assessment) -> List<Row> {
  // Without a width, there's a row for each thin or unmeasured stretch of the line, and no other.
  claim if found.limits.width is none {
    result.map(row => row.stretch)
      == found.stretches.filter(each => each.finding is not :not_below(_))
  }

  claim if found.limits.width is none {
    every row in result { row.is_faithful(found.road) }
  }

  // No place that's unmeasured or thin is left out, however short its stretch.
  claim if found.limits.width is none {
    every place: Place {
      place.leg >= found.road.legs.size or warns_of(result, found, place)
    }
  }

  // With a width, there's a row for each warning, and no other.
  claim if found.limits.width is not none {
    every warning in found.warnings {
      warning.stretch.finding is :not_below(_)
        or any row in result { row.shows(warning, found.road) }
    }
  }

  claim if found.limits.width is not none {
    every row in result {
      any warning in found.warnings { row.shows(warning, found.road) }
    }
  }

  claim if found.limits.width is not none {
    every later in 0..result.size, earlier in 0..later {
      result[earlier].from < result[later].from
        or (result[earlier].from == result[later].from
          and (result[earlier].hazard is :thin(_) or result[later].hazard is :unmeasured))
    }
  }

  listed = found.warnings.filter_map(warning => row_of(found.road, warning))

  // Only a strip has rows with no length, or rows of both kinds at one distance.
  if found.limits.width is not none {
    return listed
      .map(row => lengthened(found.road, row))
      .sorted_by(row => (row.from, row.hazard is :unmeasured))
  }

  prove every place: Place {
    if place.leg < found.road.legs.size { warns_of(listed, found, place) }
  } by {
    place_is_listed(listed, found, place)
  }

  listed
}

fn row_of(road: Road, warning: Warning) -> Row? {
  claim (result is none) == (warning.stretch.finding is :not_below(_))
  claim if result is some(row) {
    row.stretch == warning.stretch and row.sides == warning.sides and row.is_faithful(road)
  }

  Warning { stretch, sides, .. } = warning
  hazard = try hazard_of(stretch.finding)
  (from, to) = (road.distance_before(stretch.from), road.distance_after(stretch.to))
  Row { stretch, hazard, from, to, length: to - from, sides }
}

// A wedge, or a lone point at the strip's edge, has no length along the road.
fn lengthened(road: Road, row: Row) -> Row {
  proved require row.is_faithful(road)

  claim every warning: Warning {
    if row.stretch == warning.stretch and row.sides == warning.sides { result.shows(warning, road) }
  }

  if row.from != row.to { return row }
  (from, to) = (max(row.from - 0.1, 0.0), min(row.to + 0.1, road.length()))

  // No place is beyond either end of the road, so stopping there leaves none out.
  spec tenths = row.from.units
  proof road.distance_grows(
    row.stretch.to,
    Place { leg: road.legs.size - 1, along: span.leg_end },
    to.units,
  )
  proof road.tenths_are_ordered(row.stretch.from, from.units, tenths)
  proof road.tenths_are_ordered(row.stretch.from, tenths + 1, from.units + 2)
  proof road.tenths_are_ordered(row.stretch.to, tenths, to.units)
  Row { ..row, from, to, length: to - from }
}

fn hazard_of(finding: Finding) -> Hazard? {
  match finding {
    :thin(estimate) => :thin(estimate.thickness)
    :unmeasured => :unmeasured
    :not_below(_) => none
  }
}

// The row says what its stretch's finding does, and its ends are rounded outward.
pub spec fn Row.is_faithful(self, road: Road) -> Bool {
  road.rounds_down_to(@stretch.from, @from)
    and road.rounds_up_to(@stretch.to, @to)
    and @length.units == @to.units - @from.units
    and match @hazard {
      :unmeasured => @stretch.finding is :unmeasured
      :thin(thinnest) => @stretch.finding is :thin(least) and least.thickness == thinnest
    }
}

// The row has its warning's figures, and its ends are rounded outward, by two tenths at most.
pub spec fn Row.shows(self, warning: Warning, road: Road) -> Bool {
  opaque
  (from, to) = (warning.stretch.from, warning.stretch.to)
  @stretch == warning.stretch
    and @sides == warning.sides
    and road.has_passed(from, @from.units)
    and not road.has_passed(from, @from.units + 2)
    and road.is_within(to, @to.units)
    and not road.is_within(to, @to.units - 2)
    and @length.units == @to.units - @from.units
    and match @hazard {
      :unmeasured => @stretch.finding is :unmeasured
      :thin(thinnest) => @stretch.finding is :thin(least) and least.thickness == thinnest
    }
}

// Each row that a road has without a width is within one of its kind that it has with one.
pub proof fn width_loses_no_row(line: Assessment, strip: Assessment, narrow: Row) {
  require line.limits.width is none, strip.limits.width is not none
  require line.road == strip.road, line.stretches == strip.stretches

  claim if rows(line) returns plain and rows(strip) returns wide {
    if plain.has(narrow) {
      any row in wide { row.takes_in(narrow) }
    }
  }

  if rows(line) returns plain and rows(strip) returns wide and plain.has(narrow) {
    prove strip.stretches.has(narrow.stretch)
    prove every warning in strip.warnings, row in wide {
      if warning.holds(narrow.stretch) and row.shows(warning, strip.road) { row.takes_in(narrow) }
    } by {
      row_takes_in(row, warning, narrow, strip.road)
    }
  }
}

spec fn Row.takes_in(self, other: Row) -> Bool {
  (@hazard is :unmeasured) == (other.hazard is :unmeasured)
    and @from <= other.from
    and other.to <= @to
}

// This goes by the retained triangles alone. If they overlap, as they do along a side, it asks for
// a row where they all say that the ice is thin.
pub spec fn warns_of(listed: [Row], found: Assessment, place: Place) -> Bool {
  opaque
  if place.leg >= found.road.legs.size { return false }
  (leg, along, triangles) = (found.road.legs[place.leg], place.along, found.triangles)
  is_outside = every each in triangles { not leg.is_inside(each, along) }
  is_crossed = any each in triangles { leg.runs_through(each, along) }
  is_thick_enough = any each in triangles {
    leg.is_inside(each, along) and leg.excess_at(each, along, found.limits.threshold) >= 0
  }

  // At a point where the leg starts, ends or meets a triangle's outline, either kind of row may do.
  is_thick_enough or any row in listed {
    found.road.has_passed(place, row.from.units)
      and found.road.is_within(place, row.to.units)
      and match row.hazard {
        :unmeasured => not is_crossed
        :thin(thinnest) => not is_outside and any each in triangles {
          leg.is_inside(each, along) and leg.is_at_least(each, along, thinnest.units)
        }
      }
  }
}

// A thin reading matters even if it's beside the road, or in no retained triangle.
pub fn thin_holes(found: Assessment) -> List<Hole> {
  claim every hole: Hole {
    result.has(hole) == (found.holes.has(hole) and hole.thickness + 1 <= found.limits.threshold)
  }

  found.holes.filter(hole => hole.thickness < found.limits.threshold)
}
