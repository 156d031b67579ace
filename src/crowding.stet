// Finds which holes' readings would run together on the map. `zoom` is the pixels to a unit.
import ./survey { Hole, max_thickness }
import ./vector { Vector }

// These are in pixels, and leave room for a wide, bold font. The height takes in the hole's dot,
// which could pass for a decimal point in the number below it.
const digit_width = 7.0
const gap = 6.0
const height = 16.0
const widest = width_of(max_thickness)

fn width_of(thickness: Int) -> F64 { digit_width * F64("{thickness}".size) + gap }

// The room that a reading needs.
data Label { at: Vector, width: F64 }

fn Label.new(hole: Hole, zoom: F64) -> Label {
  Label { at: Vector.of(hole.at) * zoom, width: width_of(hole.thickness) }
}

fn Label.overlaps(self, other: Label) -> Bool {
  (@at.x - other.at.x).abs() < (@width + other.width) / 2.0 and (@at.y - other.at.y).abs() < height
}

// Labels that are filed by cells. A search is only quick while few of them overlap.
type Sheet { cells: Map<(Int, Int), List<Label>> = Map() }

fn cell(at: Vector) -> (Int, Int) {
  (
    (at.x / (2.0 * widest)).floor().to_int() else panic("a position is finite"),
    (at.y / (2.0 * height)).floor().to_int() else panic("a position is finite"),
  )
}

fn Sheet.add(edit self, label: Label) { @cells.get_or_insert(cell(label.at), []).push(label) }

fn Sheet.overlaps_with(self, label: Label) -> Int {
  reach = Vector { x: widest, y: height }
  (low, high) = (cell(label.at - reach), cell(label.at + reach))
  var count = 0
  for column in low.0..=high.0 {
    for row in low.1..=high.1 {
      labels = @cells.get((column, row)) else continue
      count += labels.count(other => other.overlaps(label))
    }
  }

  count
}

pub type Overlaps = clear | one_pair | several

pub fn overlaps(holes: [Hole], zoom: F64) -> Overlaps {
  var sheet = Sheet {}, pairs = 0
  for hole in holes {
    label = Label(hole, zoom)
    pairs += sheet.overlaps_with(label)
    if pairs > 1 { return :several }
    sheet.add(label)
  }

  if pairs == 0 { :clear } else { :one_pair }
}

pub data Marker { hole: Hole, shows_reading: Bool }

// The holes in drawing order, with the thinnest on top. Room is given out from the top down, so no
// reading gives way to a thicker one.
pub fn markers(holes: [Hole], zoom: F64) -> List<Marker> {
  var sheet = Sheet {}
  var all =
    holes.sorted_by(hole => -hole.thickness).map(hole => Marker { hole, shows_reading: false })
  for edit marker in reverse all {
    label = Label(marker.hole, zoom)
    marker.shows_reading = sheet.overlaps_with(label) == 0
    if marker.shows_reading { sheet.add(label) }
  }

  all
}
