// Follows the road across its whole width, and joins what its patches show into stretches.
import parallel
import ./bounds { Bounds }
import ./extent { Extent, Sides, on_the_line }
import ./patch { Patch, Width }
import ./rim
import ./road { Road }
import ./shape_index { Index, Shape }
import ./sounding { Sounding }
import ./stretches { Estimate, Stretch }
import ./survey { Hole, Thickness }
import ./triangle { Triangle }
import ./warning { Warning }

// The thin warnings come first, and each kind is in order along the road. `line` has the stretches
// of the road's line.
pub fn follow(
  road: Road,
  width: Width,
  triangles: [Triangle],
  threshold: Thickness,
  line: [Stretch],
) -> List<Warning> {
  claim lists_line(result, line)

  patches = patch.along(road, width)
  thin_triangles = Index(triangles.filter(each => each.thinnest() < threshold))
  thin_on_line =
    line.filter(each => each.finding is :thin(_)).map(each => Run.on_line(each, :thin(none)))
  thin = search(patches, thin_triangles, thin_on_line, (patch, each) => {
    (extent, least) = try patch.thin_part(each, threshold)
    Run { extent, kind: :thin(least) }
  })

  // From a measured place on the line, there's no way to unmeasured ice but across a rim.
  gaps_on_line =
    line.filter(each => each.finding is :unmeasured).map(each => Run.on_line(each, :gap))
  gaps = search(patches, Index(rim.around(triangles)), gaps_on_line, (patch, each) => {
    Run { extent: try patch.gap_beside(each), kind: :gap }
  })

  thin.map(run => thin_warning(run.value)) + gaps.map(run => gap_warning(run.value))
}

// Each thin or unmeasured stretch of the line is within a warning of its kind, which comes right up
// to the line on both sides.
pub spec fn lists_line(warnings: [Warning], line: [Stretch]) -> Bool {
  every stretch in line {
    stretch.finding is :not_below(_) or any warning in warnings { warning.holds(stretch) }
  }
}

pub fn thinnest_reading(patches: [Patch], take holes: List<Hole>) -> Sounding? {
  first_of(patches, Index(holes), (patch, hole) => patch.reading(hole))
}

pub fn thinnest_estimate(patches: [Patch], take triangles: List<Triangle>) -> Sounding? {
  first_of(patches, Index(triangles), (patch, each) => patch.thinnest(each))
}

fn first_of<T: Shape>(
  patches: [Patch],
  index: Index<T>,
  judge: fn(Patch, T) -> Sounding?,
) -> Sounding? {
  var first: Sounding? = none
  for patch in patches {
    var walk = index.walk()
    while index.next(
      edit walk,
      (bounds, least_reading) => may_beat(first, patch, bounds, least_reading),
    ) is some(shape) {
      first = sounding.first(first, judge(patch, shape))
    }
  }

  first
}

fn may_beat(first: Sounding?, patch: Patch, bounds: Bounds, least_reading: Thickness) -> Bool {
  reach = patch.reach(bounds) else return false
  may_yield(first, least_reading, reach, bounds)
}

data Run { extent: Extent, kind: RunKind }

// A thin run that comes from the line has no `thinnest` until it's joined to one from a patch.
type RunKind = gap | thin(thinnest: Sounding?)

// The line is part of the strip, on both of its sides.
fn Run.on_line(stretch: Stretch, take kind: RunKind) -> Run {
  Run { extent: Extent { from: stretch.from, to: stretch.to, sides: on_the_line }, kind }
}

// Runs of one kind, in order, none of which touch. They're boxed because a long leg's are found in
// no order, so that each may have to move many others along.
type Runs = List<Box<Run>>

spec fn is_held(extent: Extent, runs: [Box<Run>]) -> Bool {
  any run in runs { run.extent.holds(extent) }
}

const patches_per_task = 128

// Joins the line's runs of one kind to those that the shapes give.
fn search<T: Shape>(
  patches: [Patch],
  index: Index<T>,
  line: [Run],
  judge: pure fn(Patch, T) -> Run?,
) -> Runs {
  claim every run in line { is_held(run.extent, result) }

  parts = parallel.filled_by(patches.size.ceil_div(patches_per_task), part => {
    search_part(
      patches[part * patches_per_task..].first_items(patches_per_task),
      index,
      line,
      judge,
    )
  })

  var all = line.map(run => Box.of(run))
  for part in take parts { all.append(part) }
  all.sort_with((a, b) => a.extent.from.is_before(b.extent.from))
  var joined = Runs()
  for done, run in all {
    invariant every earlier in all[..done] { is_held(earlier.extent, joined) }

    add(edit joined, run.value)
  }

  joined
}

// A wide strip may cover the whole survey on every leg. So this passes over the shapes that
// couldn't change the runs so far, and it starts each leg with the line's.
fn search_part<T: Shape>(
  patches: [Patch],
  index: Index<T>,
  line: [Run],
  judge: pure fn(Patch, T) -> Run?,
) -> Runs {
  var runs = Runs(), next = line.partition_point(run => run.extent.to.leg < patches[0].leg)
  for patch in patches {
    while next < line.size and line[next].extent.from.leg <= patch.leg {
      add(edit runs, line[next])
      next += 1
    }

    var walk = index.walk()
    while index.next(
      edit walk,
      (bounds, least_reading) => may_add(runs, patch, bounds, least_reading),
    ) is some(shape) {
      if judge(patch, shape) is some(run) { add(edit runs, run) }
    }
  }

  runs
}

fn may_add(runs: [Box<Run>], patch: Patch, bounds: Bounds, least_reading: Thickness) -> Bool {
  reach = patch.reach(bounds) else return false
  run = runs.get(runs.partition_point(each => each.extent.to.is_before(reach.from)))
    else return true
  not run.extent.covers(reach)
    or (run.kind is :thin(least) and may_yield(least, least_reading, reach, bounds))
}

fn may_yield(thinnest: Sounding?, least_reading: Thickness, reach: Extent, bounds: Bounds) -> Bool {
  thinnest is not some(least) or least.may_yield_to(least_reading, reach.from, bounds)
}

// Joins the run to those that it touches.
fn add(edit runs: Runs, take run: Run) {
  claim is_held((old run).extent, runs)
  claim every extent: Extent {
    if is_held(extent, old runs) { is_held(extent, runs) }
  }

  first = runs.partition_point(each => each.extent.to.falls_short_of(run.extent.from))
  var end = first
  while end < runs.size and not run.extent.to.falls_short_of(runs[end].extent.from) {
    // The run has taken in all that it's about to replace.
    invariant first <= end <= runs.size and run.extent.holds((old run).extent)
    invariant every i in first..end, inner: Extent {
      if runs[i].extent.holds(inner) { run.extent.holds(inner) }
    }

    run.extent = run.extent.union(runs[end].extent)
    if edit run.kind is :thin(least) and runs[end].kind is :thin(other) {
      least = sounding.first(least.take(), other)
    }

    end += 1
  }

  if end == first {
    runs.insert(first, Box.of(run))
  } else {
    runs[first] = Box.of(run)
    runs.remove_range(first + 1, end)
  }
}

fn thin_warning(run: Run) -> Warning {
  Extent { from, to, sides } = run.extent
  :thin(some(least)) = run.kind else panic("the strip is thin wherever its line is")
  estimate = Estimate { thickness: least.tenths(), place: least.place() }
  Warning {
    stretch: Stretch { from, to, finding: :thin(estimate) },
    sides,
    thinnest_at: least.point_near(),
  }
}

fn gap_warning(run: Run) -> Warning {
  Extent { from, to, sides } = run.extent
  Warning { stretch: Stretch { from, to, finding: :unmeasured }, sides, thinnest_at: none }
}
