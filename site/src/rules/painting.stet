// Painting knots by hand, in a row that's being entered or in a motif.
import ./slides { Slide }
import ./wool { Row, Wool }

pub data Spot { column: Int, row: Int }

// A stroke can be reflected from side to side, and repeated every so many knots. Its repeats stop
// short of the `border` on each side.
pub data Spread { is_mirrored: Bool = false, period: Int? = none, border: Int = 0 }

pub fn paint(rows: [Row], spots: [Spot], wool: Wool, spread: Spread) -> List<Row> {
  var painted = rows.list()
  for spot in spots {
    edit row = painted.get(spot.row) else continue
    width = row.knots.size
    for column, edit knot in row.knots {
      is_reflected = spread.is_mirrored and spread.reaches(spot, width - 1 - column, width)
      if is_reflected or spread.reaches(spot, column, width) { knot = wool }
    }
  }

  painted
}

fn Spread.reaches(self, spot: Spot, column: Int, width: Int) -> Bool {
  if column == spot.column { return true }
  period = @period else return false
  @border <= column < width - @border and (column - spot.column) % period == 0
}

// The spots after `from`, up to and including `to`. A quick pointer jumps over several.
pub fn line(from: Spot, to: Spot) -> List<Spot> {
  (across, up) = (to.column - from.column, to.row - from.row)
  steps = max(across.abs(), up.abs())
  List.filled_by(steps, index => Spot {
    column: from.column + (2 * across * (index + 1) + steps).floor_div(2 * steps),
    row: from.row + (2 * up * (index + 1) + steps).floor_div(2 * steps),
  })
}

// Slides everything between the borders one knot.
pub fn nudge(row: Row, by: Int, border: Int) -> Row {
  Slide { from: border, to: row.knots.size - border, by }.apply(row)
}
