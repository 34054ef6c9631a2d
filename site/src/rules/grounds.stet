// What a shift takes for the background of a motif. Its two shapes ask different things of that,
// and can get different wools where the border or some lines outweigh the rest.
import ./wool { Row, Wool }

// A line has one wool right across, inside the border.
pub fn is_line(row: Row, border: Int) -> Bool {
  inside = row.knots[border..row.knots.size - border]
  inside.all(knot => knot == inside[0])
}

// Figures stand on the ground, which is the commonest wool inside the border, leaving out lines.
pub fn ground_of(rows: [Row], border: Int) -> Wool {
  commonest(rows.filter(row => not is_line(row, border)), border)
}

// A strip is best cut beside a bare column, which is `still` and in the commonest wool of all. A
// strip takes its part of the border and of each line along, so those count here.
pub fn bare_columns(motif: [Row], still: [Bool]) -> List<Bool> {
  bare = commonest(motif, 0)
  List.filled_by(still.size, column => still[column] and motif[0].knots[column] == bare)
}

fn commonest(rows: [Row], border: Int) -> Wool {
  var tally = List.filled(Wool.all.size, 0)
  for row in rows {
    for knot in row.knots[border..row.knots.size - border] { tally[Int(knot)] += 1 }
  }

  Wool.all.max_by(wool => tally[Int(wool)]) else panic("the shelf has wools")
}
