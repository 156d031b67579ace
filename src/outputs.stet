// Saves the map and the contours' file, and refuses a name whose file mustn't be replaced.
import cli
import file_details
import io
import ./contour_file
import ./failure { Failure }

// What an output's name leads to, and what happens to each.
type Target =
  | stream       // Standard output or error is added to, whatever its file holds.
  | pipe         // A pipe or a device is written to. A folder is left to fail when it's saved.
  | blank_file   // A file that's missing or empty is saved.
  | filled_file  // Any other file is only replaced if it's an earlier output.
  | report_file  // The file that the report goes to is refused, since saving would replace it.

// These are just the names that io.save_or_print promises to treat as streams. It makes no such
// promise for /dev/fd/2, so like any other descriptor, that's judged by the file behind it.
const standard_streams: List<Text> = ["/dev/stdout", "/dev/fd/1", "/dev/stderr"]

// Refuses an output that would replace anything but an earlier output. A clash is a mistake in the
// options, so both outputs are checked for one first.
pub fn check(map: cli.File?, contours: cli.File?, inputs: [cli.File]) {
  var taken: List<cli.File> = copy inputs
  {
    for wanted in [map, contours] {
      output = wanted else continue
      check_for_clash(output, taken)
      taken.push(output)
    }

    if map is some(output) { check_contents(output) }
    if contours is some(output) { check_contents(output) }
  } catch io.Error(e) {
    fail Failure.write_failed(e.unquoted())
  }
}

pub fn save(output: cli.File, text: Str) {
  io.save_or_print(output.path(), add => add(text)) catch e {
    fail Failure.write_failed(e.unquoted())
  }
}

// Refuses an output that's also the report's file or one of the others, under any name.
fn check_for_clash(output: cli.File, others: [cli.File]) {
  for other in others {
    if is_one_file(output.path(), other.path()) {
      fail Failure.bad_input("writing {output} would overwrite {other}")
    }
  }

  if target_of(output) is :report_file {
    fail Failure.bad_input("writing {output} would overwrite the report")
  }
}

// `is_within` also matches most pairs of names for a file that doesn't exist yet. It's denied for
// one that has no path, as with `<(cat FILE)`.
fn is_one_file(a: Path, b: Path) -> Bool {
  if io.is_same_file(a, b) { return true }
  io.is_within(a, b) catch e {
    if e.reason is :denied and is_descriptor(e.path) { return false }
    fail e
  }
}

fn check_contents(output: cli.File) {
  if may_lose_measurements(output) {
    fail Failure.write_failed(
      "{output} isn't a map or a contours' file, and may hold measurements,"
        + " so choose a new name for that output"
    )
  }
}

pub fn may_lose_measurements(output: cli.File) -> Bool {
  match target_of(output) {
    :stream | :pipe | :blank_file => false
    :filled_file | :report_file => not is_earlier_output(output.path())
  }
}

// Measurements can be in a file of any format, so this goes by what's known to hold none.
fn is_earlier_output(path: Path) -> Bool {
  file = io.open(path)
  ["<svg", contour_file.header].any(start => {
    file.read_exact(0, start.size) is some(bytes) and bytes.starts_with(start)
  })
}

// When a stream goes to a file, the name decides what saving does. A name for the stream adds to
// the file, and the file's own name replaces it.
fn target_of(output: cli.File) -> Target {
  name = output.text()
  if standard_streams.has(name) { return :stream }
  file = io.stat(output.path()) else return :blank_file
  if file.kind is not :file { return :pipe }

  // Every link to the report's file is refused, even one that leads through a stream.
  if goes_to("/dev/stdout", file) {
    return if is_descriptor(name) { :stream } else { :report_file }
  }

  if file.size == 0 { return :blank_file }
  is_stderr =
    goes_to("/dev/stderr", file) and (is_descriptor(name) or is_link_to_stream(output.path()))
  if is_stderr { :stream } else { :filled_file }
}

// A system that can't say where a stream goes mustn't stop every run that has an output.
fn goes_to(stream: Path, file: io.Stat) -> Bool {
  (io.stat(stream) catch _ { none }) is some(behind) and file.is_same_file(behind)
}

// This follows just one link.
fn is_link_to_stream(path: Path) -> Bool {
  if file_details.metadata(path, follow: false)?.kind != :link { return false }
  name = file_details.link_target(path).utf8_lossy()
  standard_streams.has(name) or is_descriptor(name)
}

// Whether it's the name of something that the shell has opened, such as /dev/fd/63.
fn is_descriptor(name: Str) -> Bool {
  (folder, some(number)) = name.cut_last('/') else return false
  folder is "/dev/fd" | "/proc/self/fd" and number.to_u64() is not none
}
