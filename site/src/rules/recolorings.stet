// A row is recolored if it's the chart's with one wool put for another, either right across or just
// inside the border.
import ./wool { Row, Wool }

pub data Recoloring { was: Wool, now: Wool }

pub fn between(charted: Row, woven: Row, border: Int) -> Recoloring? {
  first = charted.knots.common_prefix(woven.knots).size
  found = Recoloring { was: try charted.knots.get(first), now: woven.knots[first] }
  if found.gives(charted, woven, 0) or found.gives(charted, woven, border) { found } else { none }
}

fn Recoloring.gives(self, charted: Row, woven: Row, border: Int) -> Bool {
  for column, wool in charted.knots {
    is_changed = wool == @was and border <= column < charted.knots.size - border
    if woven.knots[column] != if is_changed { @now } else { wool } { return false }
  }

  true
}

// Whether the old wool is still in any of these rows, inside the border.
pub fn Recoloring.is_partial(self, rows: [Row], border: Int) -> Bool {
  rows.any(row => row.knots[border..row.knots.size - border].has(@was))
}
