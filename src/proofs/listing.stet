// The step from true stretches to rows that leave nothing out.
part of listing

proof fn place_is_listed(listed: [Row], found: Assessment, place: Place) {
  require place.leg < found.road.legs.size
  require every row in listed { row.is_faithful(found.road) }
  require every each in found.stretches {
    each.finding is :not_below(_) or any row in listed { row.stretch == each }
  }

  claim warns_of(listed, found, place)

  stretches.none_is_skipped(found.stretches, place)
  (road, threshold) = (found.road, found.limits.threshold)
  if found.stretches.first_where(each => each.has(place)) is some(stretch) {
    prove stretch.finding.holds_at(road.legs[place.leg], place.along, found.triangles, threshold)
    if listed.first_where(each => each.stretch == stretch) is some(row) {
      road.distance_grows(stretch.from, place, row.from.units)
      road.distance_grows(place, stretch.to, row.to.units)
    }
  }
}

proof fn row_takes_in(row: Row, warning: Warning, narrow: Row, road: Road) {
  require row.shows(warning, road), warning.holds(narrow.stretch), narrow.is_faithful(road)

  claim row.takes_in(narrow)

  road.distance_grows(warning.stretch.from, narrow.stretch.from, row.from.units)
  road.distance_grows(narrow.stretch.to, warning.stretch.to, row.to.units)
}
