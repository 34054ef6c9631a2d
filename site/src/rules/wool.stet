// The wools on the workshop's shelf, and rows of knots that are tied from them.

pub table Wool | label: Str  | letter: Char | color: Literal {
  ivory        | "Ivory"     | 'I'          | "#f1e7d0"
  saffron      | "Saffron"   | 'S'          | "#e5a52e"
  henna        | "Henna"     | 'H'          | "#cf6a2e"
  madder       | "Madder"    | 'M'          | "#a52a26"
  rose         | "Rose"      | 'R'          | "#dd8f86"
  olive        | "Olive"     | 'O'          | "#7c8340"
  teal         | "Teal"      | 'T'          | "#2f8580"
  nila         | "Nila blue" | 'N'          | "#27427a"
  walnut       | "Walnut"    | 'W'          | "#74502f"
  charcoal     | "Charcoal"  | 'C'          | "#2b2421"
}

// Its name in the middle of a sentence.
pub fn Wool.noun(self) -> Str {
  if self == :nila { @label } else { @name }
}

// Finds a wool by its letter, in either case.
pub fn with_letter(letter: Char) -> Wool? {
  Wool.all.first_where(wool => "{wool.letter}".equals_no_case_ascii("{letter}"))
}

// One row of knots, from left to right as the weaver faces the loom.
pub data Row { knots: List<Wool> }

// Knots of one wool that lie side by side.
pub data Run { wool: Wool, start: Int, count: Int }

pub fn Row.runs(self) -> List<Run> {
  var runs = List<Run>()
  for column, wool in @knots {
    if column > 0 and not @changes_wool_at(column) {
      runs[runs.size - 1].count += 1
    } else {
      runs.push(Run { wool, start: column, count: 1 })
    }
  }

  runs
}

pub fn Row.changes_wool_at(self, column: Int) -> Bool { @knots[column] != @knots[column - 1] }

// The columns in which two rows of one width have different wools.
pub fn Row.differences(self, other: Row) -> List<Int> {
  claim every column in result {
    0 <= column < @knots.size and other.knots.get(column) != @knots[column]
  }

  var columns = List<Int>()
  for column, wool in @knots {
    if other.knots[column] != wool { columns.push(column) }
  }

  columns
}

// A still column has one wool all the way up these rows, as a border has, or the ground between two
// lozenges.
pub fn still_columns(rows: [Row]) -> List<Bool> {
  first = rows[0].knots
  List.filled_by(first.size, column => rows.all(row => row.knots[column] == first[column]))
}

pub fn all_have_width(rows: [Row], width: Int) -> Bool { rows.all(row => row.knots.size == width) }

// A row is saved as one letter for each knot.
pub Row is StandIn {
  fn stand_in(self) -> Text { @knots.map(wool => "{wool.letter}").join("") }

  fn from_stand_in(take letters: Text) -> Row? {
    var knots = List<Wool>()
    for letter in letters.chars { knots.push(try with_letter(letter)) }
    Row { knots }
  }
}

test "a saved row reads back the same" (row: Row) {
  expect Row.from_stand_in(row.stand_in()) == row
}

expect Row.from_stand_in("IXI") is none

expect Row { knots: [:nila, :nila, :rose] }.runs()
  == [Run { wool: :nila, start: 0, count: 2 }, Run { wool: :rose, start: 2, count: 1 }]
