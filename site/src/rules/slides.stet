// Slides knots sideways, within some of the rug's columns. Both shapes of a shift are made from
// this.
import ./wool { Row }

pub const widest_shift = 4

// The columns from `from` up to but not including `to` move `by` knots, which is negative to the
// left. Knots that leave one side of that window come back in at the other.
pub data Slide { from: Size, to: Size, by: Int }

pub fn Slide.fits(self, width: Int) -> Bool {
  @to <= width and -widest_shift <= @by <= widest_shift
}

// Whether it's a shift of at most four knots, in columns that the rug has.
pub spec fn Slide.is_within(self, width: Int) -> Bool { @to <= width and @by.abs() <= 4 }

pub fn Slide.apply(self, row: Row) -> Row {
  claim result.knots.size == row.knots.size

  // Each knot in the window lands `by` columns along, or as far in from its other side. No knot
  // enters or leaves the window.
  claim every column, wool in row.knots {
    if not (@from <= column < @to) { result.knots[column] == wool }
  }

  claim if @to <= row.knots.size {
    every column in @from..@to {
      any source in @from..@to { result.knots[column] == row.knots[source] }
    }
  }

  claim if @to <= row.knots.size and @by.abs() <= @to - @from {
    every column in @from..@to {
      moved = column + @by
      landing = if moved >= @to {
        moved - (@to - @from)
      } else if moved < @from {
        moved + (@to - @from)
      } else {
        moved
      }

      result.knots[landing] == row.knots[column]
    }
  }

  Row { knots: List.filled_by(row.knots.size, column => row.knots[@source_of(column)]) }
}

pub fn Slide.source_of(self, column: Int) -> Int {
  claim if @from <= column < @to { @from <= result < @to } else { result == column }

  if not (@from <= column < @to) { return column }
  @from + (column - @from - @by).floor_mod(@to - @from)
}

// A row of the chart, and the different row that was woven for it.
pub data Pair { charted: Row, woven: Row }

pub fn Slide.explains(self, pair: Pair) -> Bool {
  for column, wool in pair.woven.knots {
    if pair.charted.knots[@source_of(column)] != wool { return false }
  }

  true
}
