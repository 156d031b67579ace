// Writes the contours as CSV, with a row for each point of each line.
//
// A point is exactly (x_numerator / denominator, y_numerator / denominator). The columns x and y
// have it rounded, for programs that only read decimals.
import ./contours { Contour }

type Thousandths = Decimal(3)

pub const header = "contour,thickness,x,y,x_numerator,y_numerator,denominator\n"

pub fn write(lines: [Contour]) -> Text {
  var text: Text = header
  for index, line in lines {
    for spot in line.spots {
      (x, y) = (rounded(spot.x, spot.scale), rounded(spot.y, spot.scale))
      text.add("{index + 1},{line.level},{x},{y},{spot.x},{spot.y},{spot.scale}\n")
    }
  }

  text
}

fn rounded(numerator: Int, denominator: Int) -> Thousandths {
  Thousandths.from_ratio(numerator, denominator, :half_even) else panic("it's between two holes")
}
