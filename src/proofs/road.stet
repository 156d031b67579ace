// A later place is never nearer to the start of the road.
part of road

pub proof fn Road.distance_grows(self, first: Place, second: Place, tenths: Int) {
  require first.is_at_most(second), second.leg < @legs.size

  claim if @has_passed(first, tenths) { @has_passed(second, tenths) }
  claim if @is_within(second, tenths) { @is_within(first, tenths) }

  @starts_grow(first.leg, first.leg + 1)
  @starts_grow(second.leg, second.leg + 1)
  if first.leg < second.leg { @starts_grow(first.leg + 1, second.leg) }
}

proof fn Road.starts_grow(self, first: Int, last: Int) {
  require 0 <= first <= last <= @legs.size
  decreases last - first

  claim @starts[first].low <= @starts[last].low and @starts[first].high <= @starts[last].high

  if first < last { @starts_grow(first, last - 1) }
}

// A place that's past one distance is past any shorter one, and the same goes for being within one.
pub proof fn Road.tenths_are_ordered(self, place: Place, less: Int, more: Int) {
  claim if less <= more and @has_passed(place, more) { @has_passed(place, less) }
  claim if less <= more and @is_within(place, less) { @is_within(place, more) }
  claim if place.leg < @legs.size { @has_passed(place, 0) }
}
