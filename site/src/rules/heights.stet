// How many rows each part of the chart has, and so where each line of it is. This is only for
// claims.
import ./chart { Cell, Line, Place }
import ./clashes
import ./layers { Layer }
import ./rug { Rug }

// The layers that the accepted departures from position `from` on put at a place, latest first.
pub spec fn layers_from(
  rug: Rug,
  from: Int,
  band: Int,
  repeat: Int,
  row: Int,
  repeats: Int,
) -> [Layer] {
  if from < 0 or from >= rug.accepted.size { return [] }
  later = layers_from(rug, from + 1, band, repeat, row, repeats)
  accepted = rug.accepted[from]
  (amendment, change) = accepted.at(band, repeat, row, repeats) else return later
  later + [
    Layer {
      accepted: from,
      source: clashes.source(accepted, amendment),
      rows: change.rows,
      is_overruled: chart.has_newer_word(rug, later, from),
    },
  ]
}

// The number of rows that are woven at a place.
pub spec fn of_cell(rug: Rug, band: Int, repeat: Int, row: Int, repeats: Int) -> Int {
  opaque

  claim result >= 0

  designed = rug.design.drawing_of(band).get(row) else return 0
  layers.height(layers_from(rug, 0, band, repeat, row, repeats), designed)
}

// The number that are woven for the first `rows` rows of the motif, in one repeat.
pub spec fn of_rows(rug: Rug, band: Int, repeat: Int, rows: Int, repeats: Int) -> Int {
  claim result >= 0

  if rows <= 0 { return 0 }
  of_rows(rug, band, repeat, rows - 1, repeats) + of_cell(rug, band, repeat, rows - 1, repeats)
}

// The number in the first `count` repeats of a band.
pub spec fn of_repeats(rug: Rug, band: Int, count: Int, repeats: Int) -> Int {
  claim result >= 0

  if count <= 0 { return 0 }
  of_repeats(rug, band, count - 1, repeats)
    + of_rows(rug, band, count - 1, rug.design.drawing_of(band).size, repeats)
}

// The number in the first `bands` bands, if each is repeated as often as `counts` says.
pub spec fn of_bands(rug: Rug, counts: [Int], bands: Int) -> Int {
  claim result >= 0

  if bands <= 0 { return 0 }
  repeats = counts.get(bands - 1) else 0
  of_bands(rug, counts, bands - 1) + of_repeats(rug, bands - 1, repeats, repeats)
}

// The number of lines that come before a place.
pub spec fn before(rug: Rug, counts: [Int], band: Int, repeat: Int, row: Int) -> Int {
  repeats = counts.get(band) else 0
  of_bands(rug, counts, band)
    + of_repeats(rug, band, repeat, repeats)
    + of_rows(rug, band, repeat, row, repeats)
}

// Whether the chart has this place, and the line at `position` is one of those that are woven
// there.
pub spec fn is_at(
  rug: Rug,
  counts: [Int],
  position: Int,
  band: Int,
  repeat: Int,
  row: Int,
) -> Bool {
  0 <= band < counts.size
    and 0 <= repeat < counts[band]
    and 0 <= row < rug.design.drawing_of(band).size
    and before(rug, counts, band, repeat, row)
      <= position
      < before(rug, counts, band, repeat, row + 1)
}

// Whether these lines begin a chart, with each of them where it should be.
pub spec fn are_placed(lines: [Line], rug: Rug, counts: [Int]) -> Bool {
  every position, line in lines {
    is_at(rug, counts, position, line.place.band, line.place.repeat, line.place.row)
  }
}

// Whether the chart has this cell's place, with as many rows.
pub spec fn is_sized(cell: Cell, rug: Rug, counts: [Int]) -> Bool {
  Place { band, repeat, row } = cell.place
  band < counts.size
    and repeat < counts[band]
    and row < rug.design.drawing_of(band).size
    and cell.rows.size == of_cell(rug, band, repeat, row, counts[band])
}

pub proof fn lines_are_placed(cells: [Cell], rug: Rug, counts: [Int]) {
  require chart.is_unbroken(cells, rug.design, counts) and counts.size == rug.design.bands.size
  require every cell in cells { is_sized(cell, rug, counts) }

  spec due = chart.due_after(cells, rug.design, counts)
  claim are_placed(chart.lines_in(cells), rug, counts)
  claim chart.lines_in(cells).size == before(rug, counts, due.0, due.1, due.2)

  if cells.last() is some(last) {
    earlier = cells[..cells.size - 1]
    prove every i in 0..earlier.size { earlier[..i] == cells[..i] }
    lines_are_placed(earlier, rug, counts)
    prove chart.due_after(earlier, rug.design, counts)
      == (last.place.band, last.place.repeat, last.place.row)
    prove chart.lines_in(cells) == chart.lines_in(earlier) + chart.lines_in([last])
    prove chart.lines_in([last]).size == last.rows.size
    prove every line in chart.lines_in([last]) { line.place == last.place }
  }
}

// The lines of one place all come before those of a later one.
pub proof fn keeps_order(
  rug: Rug,
  counts: [Int],
  first: Int,
  second: Int,
  low: (Int, Int, Int),
  high: (Int, Int, Int),
) {
  require is_at(rug, counts, first, low.0, low.1, low.2)
    and is_at(rug, counts, second, high.0, high.1, high.2)
  require low < high
  claim first < second

  repeats = counts[low.0]
  rows_grow(rug, low.0, low.1, low.2 + 1, rug.design.drawing_of(low.0).size, repeats)
  repeats_grow(rug, low.0, low.1 + 1, repeats, repeats)
  if low.0 < high.0 {
    bands_grow(rug, counts, low.0 + 1, high.0)
  } else if low.1 < high.1 {
    repeats_grow(rug, low.0, low.1 + 1, high.1, repeats)
  } else {
    // They're in the same repeat.
    rows_grow(rug, low.0, low.1, low.2 + 1, high.2, repeats)
  }
}

pub proof fn is_in_chart(rug: Rug, counts: [Int], position: Int, band: Int, repeat: Int, row: Int) {
  require is_at(rug, counts, position, band, repeat, row)
  claim 0 <= position < of_bands(rug, counts, counts.size)

  rows_grow(rug, band, repeat, row + 1, rug.design.drawing_of(band).size, counts[band])
  repeats_grow(rug, band, repeat + 1, counts[band], counts[band])

  // Its band ends no later than the chart does.
  bands_grow(rug, counts, band + 1, counts.size)
}

proof fn rows_grow(rug: Rug, band: Int, repeat: Int, fewer: Int, more: Int, repeats: Int) {
  require 0 <= fewer <= more
  claim of_rows(rug, band, repeat, fewer, repeats) <= of_rows(rug, band, repeat, more, repeats)

  if fewer < more { rows_grow(rug, band, repeat, fewer, more - 1, repeats) }
}

proof fn repeats_grow(rug: Rug, band: Int, fewer: Int, more: Int, repeats: Int) {
  require 0 <= fewer <= more
  claim of_repeats(rug, band, fewer, repeats) <= of_repeats(rug, band, more, repeats)

  if fewer < more { repeats_grow(rug, band, fewer, more - 1, repeats) }
}

proof fn bands_grow(rug: Rug, counts: [Int], fewer: Int, more: Int) {
  require 0 <= fewer <= more
  claim of_bands(rug, counts, fewer) <= of_bands(rug, counts, more)

  if fewer < more { bands_grow(rug, counts, fewer, more - 1) }
}

// A row that nothing repeats, adds to or leaves out is woven once.
pub proof fn is_single(rug: Rug, from: Int, band: Int, repeat: Int, row: Int, repeats: Int) {
  require 0 <= from <= rug.accepted.size
  require every accepted in rug.accepted {
    every amendment in accepted.amendments {
      every change in amendment.changes {
        amendment.band != band or change.row != row or change.rows.size == 1
      }
    }
  }

  claim every layer in layers_from(rug, from, band, repeat, row, repeats) { layer.rows.size == 1 }

  if from < rug.accepted.size { is_single(rug, from + 1, band, repeat, row, repeats) }
}

// The lines of a chart are in the order of their places.
pub proof fn are_in_order(lines: [Line], rug: Rug, counts: [Int]) {
  require are_placed(lines, rug, counts)
  claim chart.is_ascending(lines)

  prove every later in 0..lines.size {
    every earlier in 0..later { lines[earlier].place <= lines[later].place }
  } by {
    (low, high) = (lines[later].place, lines[earlier].place)
    if low < high {
      keeps_order(rug, counts, later, earlier, low.parts(), high.parts())
    }
  }
}

// A line can only be at one place.
pub proof fn has_place(
  lines: [Line],
  rug: Rug,
  counts: [Int],
  position: Int,
  place: (Int, Int, Int),
) {
  require are_placed(lines, rug, counts) and lines.size == of_bands(rug, counts, counts.size)
  require is_at(rug, counts, position, place.0, place.1, place.2)
  claim 0 <= position < lines.size and lines[position].place.parts() == place

  is_in_chart(rug, counts, position, place.0, place.1, place.2)
  found = lines[position].place.parts()
  if found < place { keeps_order(rug, counts, position, position, found, place) }
  if place < found { keeps_order(rug, counts, position, position, place, found) }
}
