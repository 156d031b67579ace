// What the report lists for the whole road, in the numbers that it prints.
import ./assessment { Assessment }
import ./extent { Sides }
import ./road { Place, Road, Tenths }
import ./span
import ./stretches { Finding, Stretch }
import ./strip { Band }
import ./survey { Hole }

part proofs/listing

pub type Warning = unmeasured | thin(thinnest: Tenths)

// `from` and `to` are distances along the road. Only the strip's rows have `sides`.
pub data Row {
  stretch: Stretch,
  warning: Warning,
  from: Tenths,
  to: Tenths,
  length: Tenths,
  sides: Sides? = none,
}

// The rows for the road's line.
pub fn rows(found: Assessment) -> List<Row> {
  // There's a row for each thin or unmeasured stretch, and no other.
  claim result.map(row => row.stretch)
    == found.stretches.filter(each => each.finding is not :not_below(_))
  claim every row in result { row.is_faithful(found.road) }

  // No place that's unmeasured or thin is left out, however short its stretch.
  claim every place: Place {
    place.leg >= found.road.legs.size or warns_of(result, found, place)
  }

  road = found.road
  var listed = List<Row>()
  for stretch in found.stretches {
    warning = warning_of(stretch.finding) else continue
    (from, to) = (road.distance_before(stretch.from), road.distance_after(stretch.to))
    listed.push(Row { stretch, warning, from, to, length: to - from })
  }

  prove every place: Place {
    if place.leg < road.legs.size { warns_of(listed, found, place) }
  } by {
    place_is_listed(listed, found, place)
  }

  listed
}

// The rows for the road's strip, in place of those for its line.
pub fn strip_rows(found: Assessment) -> List<Row> {
  // There's a row for each band, and no other.
  claim every band in found.bands {
    band.stretch.finding is :not_below(_) or any row in result { row.shows(band, found.road) }
  }

  claim every row in result {
    any band in found.bands { row.shows(band, found.road) }
  }

  claim every later in 0..result.size, earlier in 0..later {
    result[earlier].from < result[later].from
      or (result[earlier].from == result[later].from
        and (result[earlier].warning is :thin(_) or result[later].warning is :unmeasured))
  }

  found.bands
    .filter_map(band => band_row(found.road, band))
    .sorted_by(row => (row.from, row.warning is :unmeasured))
}

fn band_row(road: Road, band: Band) -> Row? {
  claim (result is none) == (band.stretch.finding is :not_below(_))
  claim if result is some(row) { row.shows(band, road) }

  Band { stretch, sides, .. } = band
  warning = try warning_of(stretch.finding)
  var from = road.distance_before(stretch.from), to = road.distance_after(stretch.to)

  // A wedge, or a lone point at the strip's edge, has no length along the road.
  if from == to {
    spec tenths = from.units
    from = max(from - 0.1, 0.0)
    to = min(to + 0.1, road.length())

    // No place is beyond either end of the road, so stopping there leaves none out.
    proof road.distance_grows(
      stretch.to,
      Place { leg: road.legs.size - 1, along: span.leg_end },
      to.units,
    )
    proof road.tenths_are_ordered(stretch.from, from.units, tenths)
    proof road.tenths_are_ordered(stretch.from, tenths + 1, from.units + 2)
    proof road.tenths_are_ordered(stretch.to, tenths, to.units)
  }

  Row { stretch, warning, from, to, length: to - from, sides }
}

fn warning_of(finding: Finding) -> Warning? {
  match finding {
    :thin(estimate) => :thin(estimate.thickness)
    :unmeasured => :unmeasured
    :not_below(_) => none
  }
}

// The row says what its stretch's finding does, and its ends are rounded outward.
pub spec fn Row.is_faithful(self, road: Road) -> Bool {
  road.rounds_down_to(@stretch.from, @from)
    and road.rounds_up_to(@stretch.to, @to)
    and @length.units == @to.units - @from.units
    and match @warning {
      :unmeasured => @stretch.finding is :unmeasured
      :thin(thinnest) => @stretch.finding is :thin(least) and least.thickness == thinnest
    }
}

// The row has its band's figures, and its ends are rounded outward, by two tenths at most.
pub spec fn Row.shows(self, band: Band, road: Road) -> Bool {
  opaque
  (from, to) = (band.stretch.from, band.stretch.to)
  @stretch == band.stretch
    and @sides == band.sides
    and road.has_passed(from, @from.units)
    and not road.has_passed(from, @from.units + 2)
    and road.is_within(to, @to.units)
    and not road.is_within(to, @to.units - 2)
    and @length.units == @to.units - @from.units
    and match @warning {
      :unmeasured => @stretch.finding is :unmeasured
      :thin(thinnest) => @stretch.finding is :thin(least) and least.thickness == thinnest
    }
}

// Each row that the line would have is within one of its kind that the strip has.
pub proof fn width_loses_no_row(found: Assessment, narrow: Row) {
  require found.limits.width is not none

  claim if rows(found) returns line and strip_rows(found) returns wide {
    if line.has(narrow) {
      any row in wide { row.takes_in(narrow) }
    }
  }

  if rows(found) returns line and strip_rows(found) returns wide and line.has(narrow) {
    prove found.stretches.has(narrow.stretch)
    prove every band in found.bands, row in wide {
      if band.holds(narrow.stretch) and row.shows(band, found.road) { row.takes_in(narrow) }
    } by {
      row_takes_in(row, band, narrow, found.road)
    }
  }
}

spec fn Row.takes_in(self, other: Row) -> Bool {
  (@warning is :unmeasured) == (other.warning is :unmeasured)
    and @from <= other.from
    and other.to <= @to
}

// This goes by the retained triangles alone. If they overlap, as they do along a side, it asks for
// a row where they all say that the ice is thin.
pub spec fn warns_of(listed: [Row], found: Assessment, place: Place) -> Bool {
  opaque
  if place.leg >= found.road.legs.size { return false }
  (leg, along, triangles) = (found.road.legs[place.leg], place.along, found.triangles)
  is_outside = every each in triangles { not leg.is_inside(each, along) }
  is_crossed = any each in triangles { leg.runs_through(each, along) }
  is_thick_enough = any each in triangles {
    leg.is_inside(each, along) and leg.excess_at(each, along, found.limits.threshold) >= 0
  }

  // At a point where the leg starts, ends or meets a triangle's outline, either kind of row may do.
  is_thick_enough or any row in listed {
    found.road.has_passed(place, row.from.units)
      and found.road.is_within(place, row.to.units)
      and match row.warning {
        :unmeasured => not is_crossed
        :thin(thinnest) => not is_outside and any each in triangles {
          leg.is_inside(each, along) and leg.is_at_least(each, along, thinnest.units)
        }
      }
  }
}

// A thin reading matters even if it's beside the road, or in no retained triangle.
pub fn thin_holes(found: Assessment) -> List<Hole> {
  claim every hole: Hole {
    result.has(hole) == (found.holes.has(hole) and hole.thickness + 1 <= found.limits.threshold)
  }

  found.holes.filter(hole => hole.thickness < found.limits.threshold)
}
