// icemap HOLES ROAD --threshold N --max-side N
//
// Only this module and outputs.stet touch files. The exit code says whether the run finished, and
// never what was found, so that no script can take it for approval of the road.
import cli
import io
import system
import ./assessment { Assessment, Limits }
import ./contour_file
import ./contours { Interval }
import ./failure { Failure }
import ./input
import ./map
import ./outputs { may_lose_measurements, save }
import ./patch { Width }
import ./report
import ./road { Road }
import ./suggestions { Plan }
import ./surface { Side }
import ./survey { Survey, Thickness }

// Lists the stretches of an ice road that are thin or unmeasured. HOLES is a CSV file with the
// columns x, y and thickness, and ROAD is one with x and y. All the numbers are whole.
data Options {
  holes: cli.File,
  road: cli.File,
  threshold: Thickness,  // ice below this thickness is thin
  max_side: Side,        // discard triangles with a longer side
  width: Width?,         // judge the road across this width (default: only its center line)
  latest: Bool,          // count each position's latest reading, by the column date in HOLES
  map: cli.File?,        // draw the contour map in this SVG file
  contours: cli.File?,   // write the contours' exact points to this CSV file
  interval: Interval?,   // thickness between contours (default: about a tenth of the range)
  suggest: Size = 100,   // list at most this many places for further holes
}

Options is cli.Cli { holes as "HOLES", road as "ROAD" }

// `save` is the only way to change a file. It never gets one that check_outputs didn't see, and
// never runs unless the whole report has been printed.
claim never uses files except [files.read, save]

claim before save(file, _) {
  any check_outputs(options) returned _ { options.map == file or options.contours == file }
}

claim before save(_, _) { is_report_printed() }

// Any file may hold measurements, whether or not this run reads it, so each is looked at first.
claim before save(file, _) { may_lose_measurements(file) returned false }

// Two names may only turn out to be one file once it exists, so each save outdates the check.
claim before save(_, _) {
  after save(_, _) returned _ { check_outputs returned _ }
}

spec fn is_report_printed() -> Bool {
  any report.write(_, _) returned text { io.write_stdout(text.bytes) returned _ }
}

fn read_input(file: cli.File) -> Text {
  claim if succeeds {
    any io.read_text(_) returned text { text == result }
  }

  io.read_text(file.path()) catch e { fail Failure.bad_input(e.unquoted()) }
}

spec fn is_read_from(file: cli.File, text: Str) -> Bool {
  any read_input(asked) returned contents { asked == file and contents == text }
}

fn check_outputs(options: Options) {
  outputs.check(options.map, options.contours, inputs: [options.holes, options.road])
}

fn save_outputs(options: Options, found: Assessment, plan: Plan) {
  if options.map is none and options.contours is none { return }
  interval = options.interval else contours.round_interval(found.triangles)
  levels = contours.levels(found.triangles, interval, options.threshold)
  lines = contours.trace_all(found.triangles, levels)
  if options.map is some(file) { save(file, map.draw(found, lines, plan)) }
  if options.contours is some(file) {
    check_outputs(options)
    save(file, contour_file.write(lines))
  }
}

fn read_survey(text: Str, is_latest: Bool) -> Survey {
  if is_latest {
    Survey.of_latest(input.dated_readings(text))
  } else {
    Survey(input.readings(text))
  }
}

fn run(options: Options) {
  // Nothing is reported unless both files were read to their ends, and all that they hold is
  // assessed.
  claim before report.write(shown, _) {
    any assessment.assess(_, _, _) returned assessed { assessed == shown }
  }

  claim before assessment.assess(given, way, asked) {
    asked
        == Limits { threshold: options.threshold, max_side: options.max_side, width: options.width }
      and (if options.latest {
        any input.dated_readings(text) returned read_holes {
          given == Survey.of_latest(read_holes) and is_read_from(options.holes, text)
        }
      } else {
        any input.readings(text) returned read_holes {
          given == Survey(read_holes) and is_read_from(options.holes, text)
        }
      })
      and (any input.road_points(text) returned read_points {
        way.legs == road.legs_through(read_points) and is_read_from(options.road, text)
      })
  }

  claim if succeeds { is_report_printed() and save never failed }

  (holes_text, road_text) = (read_input(options.holes), read_input(options.road))
  drilled = read_survey(holes_text, options.latest) catch e {
    fail Failure.bad_input("{options.holes}: {e}")
  }

  points = input.road_points(road_text) catch e { fail Failure.bad_input("{options.road}: {e}") }
  line = Road.through(points)
    else fail Failure.bad_input("{options.road}: a road needs at least two different points")

  check_outputs(options)

  limits = Limits { threshold: options.threshold, max_side: options.max_side, width: options.width }
  found = assessment.assess(drilled, line, limits)
  plan = suggestions.plan(found, options.suggest)
  io.write_stdout(report.write(found, plan)) catch e {
    fail Failure.write_failed("the report is incomplete: {e}")
  }

  save_outputs(options, found, plan)
}

fn main() -> u8 {
  options = cli.read<Options>("icemap", reject_repeats: true) catch e { return cli.report(e) }
  run(options) catch failure {
    return match failure {
      :bad_input(message) => io.report(2, "icemap: {system.unquoted_line(message)}")
      :write_failed(message) => io.report(3, "icemap: {system.unquoted_line(message)}")
    }
  }

  0
}
