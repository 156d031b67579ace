// A list of suggestions in the making, which both planners add to.
//
// Their aim is that every circle which is `side` across and reaches a gap has a hole in it.
// Delaunay circles are empty, so those over the gap are then smaller, and their triangles are
// retained.
import ./road { Road, Tenths, as_float }
import ./suggestions { Suggestion }
import ./survey { Hole }
import ./vector { Grid, Vector }

// Neither planner can try every circle, so they try centers on a grid, with this many to a `side`.
// Every point then has one within `center_error` of it, which is a share of `side`.
pub const centers_per_side = 15.0
pub const center_error = 0.05

// `has_more` says that a suggestion didn't fit, so there's no need to look for others.
pub type Draft {
  pub readonly road: read Road,
  pub readonly side: F64,
  most: Size,
  taken: Grid,  // the holes that are drilled or suggested
  pub readonly suggestions: List<Suggestion> = [],
  pub readonly has_more: Bool = false,
}

pub fn Draft.new(road: Road, holes: [Hole], side: F64, most: Size) -> Draft {
  var taken = Grid(side)
  for hole in holes { taken.add(Vector.of(hole.at)) }
  Draft { road, side, most, taken }
}

pub fn Draft.has_hole_within(self, place: Vector, radius: F64) -> Bool {
  @taken.has_within(place, radius)
}

// A ladder goes on past the road's ends.
pub fn Draft.on_road(self, distance: F64) -> Tenths {
  Tenths.from_float(distance.clamp(0.0, as_float(@road.length())), :half_even)
    else panic("it's no longer than the road")
}

// A ladder still meets the aim if its holes are out of place by a twelfth of `side`.
const slacks_per_side = 12.0

// Rounding to a whole position moves a place by less than this.
const rounding_error = 0.75

// How near a hole has to be to serve for a place. The grid only merges holes if `side` is over 32,
// where this has room for that and for rounding. So no point is ever suggested twice.
pub fn Draft.slack(self) -> F64 { max(@side / slacks_per_side, rounding_error) }

// A place is passed over if there's a hole close by, or if the holes' file couldn't hold it.
pub fn Draft.offer(edit self, ideal: Vector, distance: Tenths) {
  at = ideal.nearest_point() else return
  if not @taken.has_within(ideal, @slack()) { @add(Suggestion { at, distance, reason: :fill_gap }) }
}

pub fn Draft.add(edit self, suggestion: Suggestion) {
  if @suggestions.size == @most {
    @has_more = true
    return
  }

  @taken.add(Vector.of(suggestion.at))
  @suggestions.push(suggestion)
}

// Puts the suggestions from `first` on in order along the road.
pub fn Draft.sort_from(edit self, first: Size) {
  @suggestions[first..].sort_by(each => each.distance)
}
