// Reads the crew's files. They're CSV with a header, and columns that we don't use are ignored.
import csv
import ./geometry { Coordinate, Point }
import ./survey { Hole, Thickness }

data HoleRow { x: Coordinate, y: Coordinate, thickness: Thickness }
HoleRow is csv.Csv

data RoadRow { x: Coordinate, y: Coordinate }
RoadRow is csv.Csv

pub data MissingColumn { name: Text }

pub MissingColumn is Shown {
  fn text(self) -> Text {
    "the first line has to name the columns, and it has no \"{@name}\""
  }
}

pub fn readings(text: Str) -> List<Hole> {
  rows<HoleRow>(text)
    .map(row => Hole { at: Point { x: row.x, y: row.y }, thickness: row.thickness })
}

pub fn road_points(text: Str) -> List<Point> {
  rows<RoadRow>(text).map(row => Point { x: row.x, y: row.y })
}

fn rows<T: csv.Csv + Owned>(text: Str) -> List<T> {
  var reader = csv.named_reader(text, ',')
  reader.rename_columns(name => name.trim().lower_ascii())

  // Without this, a file with one reading and no header would pass for an empty survey.
  for name in csv.column_names<T>() {
    if not reader.names.has(name) { fail MissingColumn { name } }
  }

  var found = List<T>()
  while reader.next() {
    found.push(reader.decode<T>(csv.RecordOptions { trim_cells: true }))
  }

  found
}
