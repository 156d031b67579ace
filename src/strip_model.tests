// A slow model of the strip. It looks outward from the road's line along one ray after another, and
// tries every triangle on each. It's in floats, which on a small survey with gentle slopes can tell
// a tie from a near miss.
import math { pi }
import ./geometry { Point }
import ./model { Job }
import ./triangle { Triangle }
import ./vector { Vector }

const hair = 1e-9

// A reading or an estimate. Its position is measured from the start of the road.
pub data Low { thickness: F64, distance: F64, at: Vector }

// A thin or an unmeasured stretch.
pub data Seen { is_thin: Bool, from: F64, to: F64, left: F64?, right: F64?, lows: List<Low> }

// `lows` has the thinnest estimate on each ray, and `readings` has the holes in the strip.
pub data Sweep { stretches: List<Seen>, lows: List<Low>, readings: List<Low> }

pub fn sweep(job: Job) -> Sweep {
  faces = job.triangles().map(each => Face.of(each, job.points[0]))
  threshold = F64(job.limits.threshold)
  var seen = List<Seen>(), lows = List<Low>(), readings = List<Low>()
  for fan in fans(job) {
    stops = fan.stops(faces, threshold)
    for i, stop in stops {
      view = fan.ray(stop).look(faces, threshold)
      lows.append(view.lows)
      seen.append(fan.seen(stop, stop, view))
      if i > 0 {
        seen.append(fan.seen(stops[i - 1], stop, fan.between(stops[i - 1], stop, faces, threshold)))
      }
    }

    for hole in job.holes() {
      at = offset(hole.at, job.points[0])
      ray = fan.ray(fan.share_of(at).clamp(0.0, 1.0))
      if (ray.at(dot(at - ray.from, ray.heading).clamp(0.0, ray.length)) - at).length() < hair {
        readings.push(Low { thickness: F64(hole.thickness), distance: ray.distance, at })
      }
    }
  }

  var stretches = List<Seen>()
  for next in seen.sorted_by(each => (not each.is_thin, each.from)) {
    if edit stretches.last() is some(last)
        and last.is_thin == next.is_thin
        and next.from < last.to + hair {
      last.to = max(last.to, next.to)
      last.left = [last.left, next.left].filter_map(each => each).min()
      last.right = [last.right, next.right].filter_map(each => each).min()
      last.lows.append(next.lows)
    } else {
      stretches.push(next)
    }
  }

  Sweep { stretches, lows, readings }
}

// The thinnest, then the first along the road, then the least x, then the least y.
pub fn first_low(lows: [Low]) -> Low? {
  by_x =
    least_by(least_by(least_by(lows, low => low.thickness), low => low.distance), low => low.at.x)
  by_x.min_by(low => low.at.y)
}

fn least_by(lows: [Low], key: fn(Low) -> F64) -> List<Low> {
  least = lows.map(key).min() else return []
  lows.filter(low => key(low) < least + hair)
}

pub fn tenths_below(value: F64) -> Int {
  (10.0 * value + 1e-8).floor().to_int() else panic("it's small")
}

pub fn offset(point: Point, origin: Point) -> Vector { Vector.of(point) - Vector.of(origin) }
fn dot(a: Vector, b: Vector) -> F64 { a.x * b.x + a.y * b.y }
fn cross(a: Vector, b: Vector) -> F64 { a.x * b.y - a.y * b.x }

// The rays from one side of a leg, or around a bend. From the first to the last, they move by
// `step` and turn by `angle`.
data Fan { first: Ray, step: Vector, angle: F64, is_left: Bool, is_right: Bool }

data Ray { from: Vector, heading: Vector, length: F64, distance: F64 }

fn fans(job: Job) -> List<Fan> {
  length = F64(job.limits.width else panic("the job has a width")) / 2.0
  var all = List<Fan>(), distance = 0.0, last: Vector? = none
  for i in 1..job.points.size {
    (from, step) =
      (offset(job.points[i - 1], job.points[0]), offset(job.points[i], job.points[i - 1]))
    if step.length() == 0.0 { continue }
    if last is some(before) and (cross(before, step) != 0.0 or dot(before, step) < 0.0) {
      turn = cross(before, step)
      angle = if turn == 0.0 { pi } else { turn.atan2(dot(before, step)) }
      heading = before.to_left() / before.length() * (if angle > 0.0 { -1.0 } else { 1.0 })
      first = Ray { from, heading, length, distance }
      all.push(Fan { first, step: step * 0.0, angle, is_left: turn <= 0.0, is_right: turn >= 0.0 })
    }

    for side in [1.0, -1.0] {
      first = Ray { from, heading: step.to_left() / step.length() * side, length, distance }
      all.push(Fan { first, step, angle: 0.0, is_left: side > 0.0, is_right: side < 0.0 })
    }

    distance += step.length()
    last = step
  }

  all
}

fn Fan.ray(self, share: F64) -> Ray {
  Ray {
    from: @first.from + @step * share,
    heading: @first.heading * (@angle * share).cos()
      + @first.heading.to_left() * (@angle * share).sin(),
    length: @first.length,
    distance: @first.distance + @step.length() * share,
  }
}

// Which ray points at the position.
fn Fan.share_of(self, at: Vector) -> F64 {
  away = at - @first.from
  if @angle == 0.0 { return dot(away, @step) / dot(@step, @step) }
  middle = @ray(0.5).heading
  0.5 + cross(middle, away).atan2(dot(middle, away)) / @angle
}

// The rays where anything could begin, end or be least.
fn Fan.stops(self, faces: [Face], threshold: F64) -> List<F64> {
  Ray { from: center, heading, length, .. } = @first
  var points: List<Vector> = [center + Vector { x: -1.0, y: 0.0 }]
  for face in faces {
    points.push(center - face.uphill())
    for (p, q) in face.lines(threshold) {
      along = (q - p) / (q - p).length()
      foot = p + along * dot(center - p, along)
      room = length * length - dot(foot - center, foot - center)
      half_chord = if room < hair { 0.0 } else { room.sqrt() }
      points.extend([p, q, foot, foot + along * half_chord, foot - along * half_chord])
      if dot(along, heading).abs() < hair { continue }
      for level in [0.0, length] {
        points.push(p + along * ((level - dot(p - center, heading)) / dot(along, heading)))
      }
    }
  }

  var stops: List<F64> = [0.0]
  for share in points.map(at => @share_of(at)).sorted() {
    if stops[stops.size - 1] + 1e-12 < share < 1.0 - 1e-12 { stops.push(share) }
  }

  stops + [1.0]
}

// Between two stops, each finding's near edge is straight. Two rays show where it runs, unless
// they're too close for floats to tell.
fn Fan.between(self, from: F64, to: F64, faces: [Face], threshold: F64) -> View {
  (one, other) = (@ray((2.0 * from + to) / 3.0), @ray((from + 2.0 * to) / 3.0))
  (a, b) = (one.look(faces, threshold), other.look(faces, threshold))
  [thin, gap] = [(a.thin, b.thin), (a.gap, b.gap)].map(pair => {
    (near, next) = (try pair.0, try pair.1)
    if max(near, next) < hair or to - from < 1e-8 { return min(near, next) }
    (p, q) = (one.at(near), other.at(next))
    [@ray(from), @ray(to)].map(ray => cross(p - ray.from, q - p) / cross(ray.heading, q - p)).min()
  }) else panic("there are two")

  View { thin, gap, lows: [] }
}

fn Fan.seen(self, from: F64, to: F64, view: View) -> List<Seen> {
  [(true, view.thin), (false, view.gap)].filter_map(((is_thin, found)) => {
    near = try found

    // The line belongs to both sides, but each side's own rays find that.
    Seen {
      is_thin,
      from: @ray(from).distance,
      to: @ray(to).distance,
      left: if @is_left { near } else { none },
      right: if @is_right { near } else { none },
      lows: view.lows,
    }
  })
}

// How far along a ray the thin ice and the unmeasured ice begin, and its thinnest estimate.
data View { thin: F64?, gap: F64?, lows: List<Low> }

fn Ray.at(self, along: F64) -> Vector { @from + @heading * along }

fn Ray.look(self, faces: [Face], threshold: F64) -> View {
  var spans = List<(F64, F64)>(), thin = List<F64>(), lows = List<Low>()
  for face in faces {
    (near, far) = face.span(self) else continue
    spans.push((near, far))
    (first, last) = (face.estimate(@at(near)), face.estimate(@at(far)))
    lows.push(Low { thickness: first, distance: @distance, at: @at(near) })
    lows.push(Low { thickness: last, distance: @distance, at: @at(far) })
    if min(first, last) > threshold - hair { continue }
    thin.push(
      if first <= threshold {
        near
      } else {
        near + (far - near) * (first - threshold) / (first - last)
      }
    )
  }

  var measured = 0.0
  for (near, far) in spans.sorted() {
    if near < measured + hair { measured = max(measured, far) }
  }

  gap: F64? = if measured < @length - hair { measured } else { none }
  View { thin: thin.min(), gap, lows: least_by(lows, low => low.thickness) }
}

data Face { corners: [Vector; 3], readings: [F64; 3] }

fn Face.of(triangle: Triangle, origin: Point) -> Face {
  Triangle { a, b, c } = triangle
  Face {
    corners: [offset(a.at, origin), offset(b.at, origin), offset(c.at, origin)],
    readings: [F64(a.thickness), F64(b.thickness), F64(c.thickness)],
  }
}

fn Face.uphill(self) -> Vector {
  (u, v) = (@corners[1] - @corners[0], @corners[2] - @corners[0])
  (u * (@readings[2] - @readings[0]) - v * (@readings[1] - @readings[0])).to_left() / cross(u, v)
}

fn Face.estimate(self, at: Vector) -> F64 { @readings[0] + dot(@uphill(), at - @corners[0]) }

// Its sides, and its contour at the threshold.
fn Face.lines(self, threshold: F64) -> List<(Vector, Vector)> {
  var lines = List<(Vector, Vector)>(), crossings = List<Vector>()
  for i in 0..3 {
    (p, q, low, high) = (@corners[i], @corners[(i + 1) % 3], @readings[i], @readings[(i + 1) % 3])
    lines.push((p, q))
    if (low < threshold) != (high < threshold) {
      crossings.push(p + (q - p) * ((threshold - low) / (high - low)))
    }
  }

  if crossings is [p, q] { lines.push((p, q)) }
  lines
}

// The part of the ray that's in the face.
fn Face.span(self, ray: Ray) -> (F64, F64)? {
  var near = 0.0, far = ray.length
  for i in 0..3 {
    side = @corners[(i + 1) % 3] - @corners[i]
    (inside, rise) = (cross(side, ray.from - @corners[i]), cross(side, ray.heading))
    if rise > hair {
      near = max(near, -inside / rise)
    } else if rise < -hair {
      far = min(far, -inside / rise)
    } else if inside < -hair {
      return none
    }
  }

  if near <= far { return (near, far) }

  // Where the ray only touches the face, rounding may put its ends the wrong way around.
  ends = [min(near, ray.length), max(far, 0.0)]
  touch = try ends.first_where(along => @has(ray.at(along)))
  (touch, touch)
}

fn Face.has(self, at: Vector) -> Bool {
  [0, 1, 2].all(i => cross(@corners[(i + 1) % 3] - @corners[i], at - @corners[i]) > -hair / 10.0)
}
