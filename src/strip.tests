import ./assessment { Limits }
import ./model { Job, Terrain, random_wide_job }
import ./road { Place }
import ./samples { hole, point }
import ./strip_model { first_low, offset, sweep, tenths_below }

// To a millionth.
fn distance_to(line: Road, place: Place) -> F64 {
  lengths = line.legs[..place.leg + 1].map(leg => offset(leg.end, leg.start).length())
  lengths[..place.leg].sum() + lengths[place.leg] * F64(place.along.part) / F64(place.along.whole)
}

test "the warnings are the model's, with their sides and their thinnest points" (seed: u64) {
  expect_warnings_of_model(random_wide_job(seed, each(Terrain.crowded, Terrain.gentle)))
}

test "rims that are all but square to the road, and a side that touches a bend's arc" {
  expect_warnings_of_model(random_wide_job(4_294_901_810, :gentle))
  expect_warnings_of_model(random_wide_job(20_652_765, :gentle))
  expect_warnings_of_model(random_wide_job(6_009_982, :crowded))
}

fn expect_warnings_of_model(job: Job) {
  (found, expected) = (job.assessed(), sweep(job).stretches)
  expect found.warnings.map(warning => warning.stretch.finding is :thin(_))
    == expected.map(each => each.is_thin)

  for i, seen in expected {
    Warning { stretch, sides, thinnest_at } = found.warnings[i]
    expect (distance_to(found.road, stretch.from) - seen.from).abs() < 1e-6
    expect (distance_to(found.road, stretch.to) - seen.to).abs() < 1e-6
    expect sides.left?.units == seen.left.map(near => tenths_below(near))
    expect sides.right?.units == seen.right.map(near => tenths_below(near))

    :thin(least) = stretch.finding else continue
    (some(low), some(at)) =
      (first_low(seen.lows), thinnest_at) else panic("it has a thinnest point")
    expect least.thickness.units == tenths_below(low.thickness)
    expect (distance_to(found.road, least.place) - low.distance).abs() < 1e-6
    miss = offset(at, job.points[0]) - low.at
    expect max(miss.x.abs(), miss.y.abs()) < 0.5 + 1e-6
  }
}

test "warnings go on from one task's patches to the next's" (seed: u64) {
  var job = random_wide_job(seed, :crowded)
  job.readings.truncate(8)
  lap = job.points
  while job.assessed().road.legs.size <= patches_per_task { job.points.append(lap + lap) }
  expect_warnings_of_model(job)
}

// The model's floats can't follow numbers this large, which need more than 128 bits.
test "a survey that's enlarged has the same warnings" (seed: u64) {
  job = random_wide_job(seed, each(Terrain.crowded, Terrain.gentle))
  (origin, width) = (job.points[0], job.limits.width else panic("it has a width"))
  factor = 1_000_000 / width
  moved = job.points.map(at => point((at.x - origin.x) * factor, (at.y - origin.y) * factor))
  large = Job {
    readings: job.readings.map(each => {
      hole(
        (each.at.x - origin.x) * factor,
        (each.at.y - origin.y) * factor,
        each.thickness * 80_021,
      )
    }),
    points: moved,
    limits: Limits {
      threshold: 3 * 80_021,
      max_side: job.limits.max_side * factor,
      width: width * factor,
    },
  }.assessed()

  small = job.assessed()
  expect large.warnings.size == small.warnings.size
  for i, warning in small.warnings {
    other = large.warnings[i]
    for (a, b) in [
      (warning.stretch.from, other.stretch.from),
      (warning.stretch.to, other.stretch.to),
    ] {
      expect (distance_to(small.road, a) - distance_to(small.road, b)).abs() < 1e-9
    }

    expect warning.sides.left?.units == other.sides.left.map(near => near.units / factor)
    expect warning.sides.right?.units == other.sides.right.map(near => near.units / factor)
    expect warning.stretch.thinnest()?.thickness.units
      == other.stretch.thinnest().map(least => least.thickness.units / 80_021)
  }
}
