import ./model { Job, Terrain, random_wide_job }
import ./road { Place }
import ./strip_model { first_low, offset, sweep, tenths_below }

// To a millionth.
fn distance_to(line: Road, place: Place) -> F64 {
  lengths = line.legs[..place.leg + 1].map(leg => offset(leg.end, leg.start).length())
  lengths[..place.leg].sum() + lengths[place.leg] * F64(place.along.part) / F64(place.along.whole)
}

test "the bands are the model's, with their sides and their thinnest points" (seed: u64) {
  expect_bands_of_model(random_wide_job(seed, each(Terrain.crowded, Terrain.gentle)))
}

test "a rim that's all but square to the road, and a side that touches a bend's arc" {
  expect_bands_of_model(random_wide_job(4_294_901_810, :gentle))
  expect_bands_of_model(random_wide_job(6_009_982, :crowded))
}

fn expect_bands_of_model(job: Job) {
  (found, expected) = (job.assessed(), sweep(job).stretches)
  expect found.bands.map(band => band.stretch.finding is :thin(_))
    == expected.map(each => each.is_thin)

  for i, seen in expected {
    Band { stretch, sides, thinnest_at } = found.bands[i]
    expect (distance_to(found.road, stretch.from) - seen.from).abs() < 1e-6
    expect (distance_to(found.road, stretch.to) - seen.to).abs() < 1e-6
    expect sides.left?.units == seen.left.map(near => tenths_below(near))
    expect sides.right?.units == seen.right.map(near => tenths_below(near))

    :thin(least) = stretch.finding else continue
    (some(low), some(at)) =
      (first_low(seen.lows), thinnest_at) else panic("it has a thinnest point")
    expect least.thickness.units == tenths_below(low.thickness)
    expect (distance_to(found.road, least.place) - low.distance).abs() < 1e-6
    miss = offset(at, job.points[0]) - low.at
    expect max(miss.x.abs(), miss.y.abs()) < 0.5 + 1e-6
  }
}

test "bands go on from one task's patches to the next's" (seed: u64) {
  var job = random_wide_job(seed, :crowded)
  job.readings.truncate(8)
  lap = job.points
  while job.assessed().road.legs.size <= patches_per_task { job.points.append(lap + lap) }
  expect_bands_of_model(job)
}
