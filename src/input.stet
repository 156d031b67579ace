// Reads the crew's files. They're CSV with a header, and columns that we don't use are ignored.
import csv
import ./geometry { Coordinate, Point }
import ./survey { Hole, Thickness }

data HoleRow { x: Coordinate, y: Coordinate, thickness: Thickness }
HoleRow is csv.Csv

data RoadRow { x: Coordinate, y: Coordinate }
RoadRow is csv.Csv

pub data MissingColumn { name: Text }

pub MissingColumn is Shown {
  fn text(self) -> Text {
    "the first line has to name the columns, and it has no \"{@name}\""
  }
}

pub data RowInQuotes { line: Size }

pub RowInQuotes is Shown {
  fn text(self) -> Text {
    "a quote on line {@line} runs on over what looks like another row (remove any ditto marks)"
  }
}

pub fn readings(text: Str) -> List<Hole> {
  rows<HoleRow>(text)
    .map(row => Hole { at: Point { x: row.x, y: row.y }, thickness: row.thickness })
}

pub fn road_points(text: Str) -> List<Point> {
  rows<RoadRow>(text).map(row => Point { x: row.x, y: row.y })
}

fn rows<T: csv.Csv + Owned>(text: Str) -> List<T> {
  var reader = csv.named_reader(text, ',')
  reader.rename_columns(name => name.trim().lower_ascii())

  // Without this, a file with one reading and no header would pass for an empty survey.
  needed = csv.column_names<T>()
  for name in needed {
    if not reader.names.has(name) { fail MissingColumn { name } }
  }

  if reader.names.any(name => hides_row(name, needed.size)) {
    fail RowInQuotes { line: reader.line }
  }

  var found = List<T>()
  while reader.next() {
    found.push(reader.decode<T>(csv.RecordOptions { trim_cells: true }))
    if reader.row.any(cell => hides_row(cell, needed.size)) {
      fail RowInQuotes { line: reader.line }
    }
  }

  found
}

// Two stray quotes in a column of notes, such as ditto marks, are valid CSV. They make one cell of
// all that's between them, and so join several rows into one. Such a cell has a line break, and at
// least as many numbers as a row.
fn hides_row(cell: Str, row_numbers: Size) -> Bool {
  cell.has('\n')
    and cell.split_in(ascii_set(",\n")).count(part => part.trim().to_int() is not none)
      >= row_numbers
}
