// A figure is a patch of knots that touch, if only at their corners, and that aren't the ground.
// Figures can share columns, so which of them a shift moves has to be told knot by knot.
import ./grounds
import ./slides { Pair, Slide }
import ./wool { Row }

// For each knot of a row, the number of its figure.
pub data Outline { figures: List<Int?> }

// A line right across is no figure, since it looks the same wherever it's shifted to, and it would
// join all those that touch it.
pub fn outlines_of(rows: [Row], border: Int) -> List<Outline> {
  (width, ground) = (rows[0].knots.size, grounds.ground_of(rows, border))
  is_line = rows.map(row => grounds.is_line(row, border))
  var is_waiting = List.filled_by(rows.size, row => List.filled_by(width, column => {
    border <= column < width - border and not is_line[row] and rows[row].knots[column] != ground
  }))

  var outlines = List.filled(rows.size, Outline { figures: List.filled(width, none) }), count = 0
  for row in 0..rows.size {
    for column in 0..width {
      if not is_waiting[row][column] { continue }
      for (up, across) in take_touching(edit is_waiting, row, column) {
        outlines[up].figures[across] = count
      }

      count += 1
    }
  }

  outlines
}

// The row and column of each waiting knot that's joined to this one.
fn take_touching(edit is_waiting: List<List<Bool>>, row: Int, column: Int) -> List<(Int, Int)> {
  var found: List<(Int, Int)> = [(row, column)], next = 0
  is_waiting[row][column] = false
  while found.get(next) is some((from_row, from_column)) {
    next += 1
    for up in max(from_row - 1, 0)..min(from_row + 2, is_waiting.size) {
      for across in max(from_column - 1, 0)..min(from_column + 2, is_waiting[up].size) {
        if replace(edit is_waiting[up][across], false) { found.push((up, across)) }
      }
    }
  }

  found
}

// Whether each figure has moved. One that's left out hasn't been seen in either place.
pub type Moves = Map<Int, Bool>

// A figure has moved if more of its knots are found where the slide would take them than in place.
pub fn Outline.moves_in(self, pair: Pair, slide: Slide) -> Moves {
  has_all_moved = pair.woven != pair.charted and slide.explains(pair)
  var gains = Map<Int, Int>()
  for column, wool in pair.woven.knots {
    source = slide.source_of(column)
    if @figures[source] is some(figure) and (has_all_moved or wool == pair.charted.knots[source]) {
      gains.get_or_insert(figure, 0) += 1
    }

    if @figures[column] is some(figure)
        and not has_all_moved
        and wool == pair.charted.knots[column] {
      gains.get_or_insert(figure, 0) -= 1
    }
  }

  var moves = Moves()
  for figure, gain in gains {
    if gain != 0 { moves[figure] = gain > 0 }
  }

  moves
}

fn Outline.stays(self, column: Int, moves: Moves) -> Bool {
  @figures[column] is some(figure) and moves.get(figure) != true
}

// Slides the figures that move. They pass behind any that stay.
pub fn Outline.shifted(self, row: Row, slide: Slide, moves: Moves) -> Row {
  claim result.knots.size == row.knots.size
  claim every column, wool in row.knots {
    if not (slide.from <= column < slide.to) or @stays(column, moves) {
      result.knots[column] == wool
    }
  }

  Row {
    knots: List.filled_by(row.knots.size, column => {
      source = slide.source_of(column)
      if source == column or @stays(column, moves) { return row.knots[column] }
      if not @stays(source, moves) { return row.knots[source] }
      bare = @figures[slide.from..slide.to].find(none) else panic("ground parts two figures")
      row.knots[slide.from + bare]
    }),
  }
}

// Whether the woven row is the charted one with some of its figures shifted. One can seem to be in
// both places, if another has knots like its own, so then each place is tried.
pub fn Outline.explains(self, pair: Pair, slide: Slide) -> Bool {
  var moves = @moves_in(pair, slide), misses = @misses(pair, slide, moves)
  for figure in @figures.filter_map(it => it) {
    if moves.has(figure) { continue }
    moves[figure] = true
    if_moved = @misses(pair, slide, moves)
    if if_moved < misses { misses = if_moved } else { moves[figure] = false }
  }

  misses == 0
}

fn Outline.misses(self, pair: Pair, slide: Slide, moves: Moves) -> Int {
  pair.woven.differences(@shifted(pair.charted, slide, moves)).size
}

// A figure that hasn't been seen goes with the one beneath it, as the middle of a lozenge has to.
// If there's none, it moves if it's among those that were seen to.
pub fn with_unseen(outlines: [Outline], seen: Moves) -> Moves {
  width = outlines[0].figures.size
  is_among = List.filled_by(width, column => outlines.any(outline => {
    outline.figures[column] is some(figure) and seen.get(figure) == true
  }))

  (left, right) = (is_among.find(true) else width, is_among.find_last_where(it => it) else 0)
  var moves = copy seen, beneath = List<Int?>.filled(width, none)
  for outline in outlines {
    for column, figure in outline.figures {
      it = figure else continue
      if not moves.has(it) {
        moves[it] = if beneath[column] is some(other) {
          moves[other]
        } else {
          left <= column <= right
        }
      }

      beneath[column] = it
    }
  }

  moves
}
