import ./assessment { Limits, assess }
import ./geometry { Point }
import ./road { Road }
import ./samples { hole, point }
import ./survey { Hole }

fn drawn(holes: [Hole], points: [Point]) -> Text {
  line = Road.through(points) else panic("the test's road has no length")
  found = assess(holes, line, Limits { threshold: 40, max_side: 100 })
  draw(found, contours.trace_all(found.triangles, [40, 50]), Plan {
    suggestions: [],
    has_more: false,
  })
}

test "the road, the thin ice and the contours are drawn to scale, with north up" {
  // The road is 114 long, so a unit is 8 pixels, and (0, 40) is at (44, 194).
  picture =
    drawn([hole(0, 0, 20), hole(40, 0, 60), hole(0, 40, 20)], [point(0, 10), point(114, 10)])
  expect picture.contains(`<path class="road-thin" d="M44 434L204 434"`)
  expect picture.contains(`<path class="road" d="M204 434L284 434"`)
  expect picture.contains(`<path class="road-unmeasured" d="M284 434L956 434"`)
  expect picture.contains(`<path class="thin-ice" d="M44 514L204 514L204 354L44 194Z"`)
  expect picture.contains(`<path class="threshold" d="M204 514L204 354"`)
  expect picture.contains(`<path class="contour" d="M284 514L284 434"`)
  expect picture.contains(`<text class="reading-thin" x="44" y="188">20<`)
  expect picture.contains(report.caution) and not picture.lower_ascii().contains("safe")
}

test "a road with no holes is drawn unmeasured through its bends" {
  picture = drawn([], [point(0, 0), point(57, 10), point(114, 0)])
  expect picture.contains(`<path class="road-unmeasured" d="M44 274L500 194L956 274"`)
}

test "the largest and smallest surveys fit on a map" {
  far = each(1, 1_000_000_000)
  picture = drawn([hole(0, 0, 0), hole(1, 0, 99), hole(0, 1, 9)], [point(-far, 0), point(far, 0)])
  expect picture.contains(if far == 1 { `<rect width="1000"` } else { `<rect width="30088"` })
}
