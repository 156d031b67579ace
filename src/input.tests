import random
import ./samples { hole, point }

test "columns are found by name, as a spreadsheet might save them" {
  text = "\u{feff}Note, Thickness ,Y,X\r\n\"slush, deep\", 35 ,-2,1\r\n\r\n,0,1000000000,7\r\n"
  expect readings(text) == [hole(1, -2, 35), hole(7, 1_000_000_000, 0)]
  expect road_points("x,y\n0,0\n5,-6") == [point(0, 0), point(5, -6)]
  expect readings("x,y,thickness\n").is_empty()
}

fn refusal(text: Str) -> Text {
  _ = readings(text) catch e { return "{e}" }
  "accepted"
}

test refusal {
  ""                                => "the first line has to name the columns, and it has no \"x\""
  "1,2,30\n"                        => "the first line has to name the columns, and it has no \"x\""
  "x,y,depth\n"                     => "the first line has to name the columns, and it has no \"thickness\""
  "x,y,thickness\n1,2,30\n1,2\n"    => "a row has a different number of cells than the header, on line 3"
  "x,y,thickness\n1,2,\n"           => "thickness: is empty, but must be a whole number, on line 2"
  "x,y,thickness\n1,2,30.5\n"       => "thickness: must be a whole number, on line 2"
  "x,y,thickness\n1,2,-1\n"         => "thickness: must be between 0 and 1,000,000, on line 2"
  "x,y,thickness\n1000000001,2,1\n" => "x: must be between -1,000,000,000 and 1,000,000,000, on line 2"
}

test "ditto marks don't swallow the rows between them" {
  (text, line) = each(
    ("x,y,thickness,note\n0,0,50,slush\n1,1,50,\"\n2,2,10,crack\n3,3,50,\"\n", 3),
    ("x,y,thickness,note\r\n1,1,50,\"\r\n2,2,10,\"\r\n", 2),
    ("note,x,y,thickness\n\",1,1,10\n\",2,2,50\n", 2),
    ("x,note,y,thickness\n1,\",1,10\n2,\",2,50\n", 2),
    ("x,y,thickness,\"note\n1,1,10,auger 6\"\n", 1),
    ("x,y,thickness,note,crew\n1,1,50,\"\n2,2,10.5,\",Ann\n", 2),
  )

  expect refusal(text)
    == "a quote on line {line} runs on over what looks like another row"
      + " (remove any ditto marks, or put the note on one line)"
}

test "nor do they swallow a reading that isn't written as a plain whole number" {
  row = each("\n4,4,10.0,", "\n4,4,10.5,", "\n4,4,10cm,", "\n4,4,,", "\r4,4,10,")
  expect readings("x,y,thickness,note\n9,0,50,\"{row}\"\n0,9,50,\n") fails RowInQuotes { line: 2 }
}

test "nor do they swallow a bend in the road" {
  expect road_points("x,y,note\n0,0,\"\n5,5,\"\n9,0,\n") fails RowInQuotes { line: 2 }
}

test "a note may have several lines, or a list of numbers" {
  text = "x,y,thickness,note\n1,2,30,\"slush,\n5, then 6\"\n3,4,50,\"50, 51, 52\"\n"
  expect readings(text) == [hole(1, 2, 30), hole(3, 4, 50)]
}

table Note  | cell: Str {
  blank     | ""
  plain     | "slush"
  quoted    | "\"slush, deep\""
  two_lines | "\"slush\nby the shore\""
  ditto     | "\""
}

test "every row is read, in order, or else the file is refused" (written: List<(Hole, Note)>) {
  var text = "x,y,thickness,note"
  for (reading, note) in written {
    text.add("\n{reading.at.x},{reading.at.y},{reading.thickness},{note.cell}")
  }

  if written.any(row => row.1 is :ditto) {
    expect refusal(text) != "accepted"
  } else {
    expect readings(text) == written.map(row => row.0)
  }
}

// This doesn't go by what the check looks for. Each line is a row, however badly it's written.
test "no file is accepted with fewer readings than it has rows" (seed: u64) {
  var rng = random.new(seed)
  var names: List<Str> = ["x", "y", "thickness"] + ["note", "crew", "auger"][..1 + rng.below(3)]
  rng.shuffle(edit names)

  row_count = 1 + rng.below(4)
  var text = names.join(",")
  for _ in 0..row_count {
    var cells = List<Str>()
    for name in names {
      choices: List<Str> = if ["x", "y", "thickness"].has(name) {
        ["4", "4", "4", "-0", "10.0", "10.0", "10.5", "10cm", "", "\""]
      } else {
        ["", "slush", "\"", "\""]
      }

      cells.push(choices[rng.below(choices.size)])
    }

    text.add(["\n", "\n", "\r\n", "\r"][rng.below(4)] + cells.join(","))
  }

  found = readings(text) catch _ { return }
  expect found.size == row_count
}
