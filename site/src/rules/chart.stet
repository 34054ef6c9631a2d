// Lays out the working chart, which is the design with its accepted departures written in.
import ./clashes
import ./design { Design }
import ./heights
import ./layers { Layer }
import ./meetings
import ./rug { Rug }
import ./wool { Row }

// A row of a motif, in one repeat of one band.
pub data Place { band: Size, repeat: Size, row: Size }
pub Place is Ordered

pub spec fn Place.parts(self) -> (Int, Int, Int) { (@band, @repeat, @row) }

// One repeat of a band. Both are counted from 0.
pub data Repeat { band: Size, index: Size }
pub Repeat is Ordered

pub fn Repeat.has(self, place: Place) -> Bool { place.band == @band and place.repeat == @index }

pub fn Place.its_repeat(self) -> Repeat { Repeat { band: @band, index: @repeat } }

// Whether two places are in the same repeat.
pub fn Place.is_with(self, other: Place) -> Bool { @band == other.band and @repeat == other.repeat }

// What's woven at a place. That's the motif's own row, blended with the layers that amend it. The
// latest of those comes first.
pub data Cell { place: Place, rows: List<Row>, layers: List<Layer> }

// Whether the rug's accepted departure at this position is echoed here.
pub fn Cell.echoes(self, accepted: Int) -> Bool {
  @layers.any(layer => layer.source != :woven and layer.accepted == accepted)
}

// Whether some of that departure's own rows were woven here.
pub fn Cell.has_rows_of(self, accepted: Int) -> Bool {
  @layers.any(layer => layer.source == :woven and layer.accepted == accepted)
}

// The position of the latest accepted departure whose own rows were woven here.
pub fn Cell.own_departure(self) -> Size? {
  @layers.first_where(it => it.source == :woven)?.accepted
}

// One row to weave.
pub data Line { place: Place, row: Row, is_amended: Bool }

pub spec fn is_ascending(lines: [Line]) -> Bool {
  every later in 0..lines.size {
    every earlier in 0..later { lines[earlier].place <= lines[later].place }
  }
}

// The band, repeat and row that have to come after these cells. A repeat can only be left from its
// last row, and a band from its last repeat.
pub spec fn due_after(cells: [Cell], design: Design, counts: [Int]) -> (Int, Int, Int) {
  last = cells.last() else return (0, 0, 0)
  Place { band, repeat, row } = last.place
  height = if band < design.bands.size {
    design.motifs[design.bands[band].motif].rows.size
  } else {
    0
  }

  if row + 1 < height { return (band, repeat, row + 1) }
  if repeat + 1 < (counts.get(band) else 0) { (band, repeat + 1, 0) } else { (band + 1, 0, 0) }
}

pub spec fn is_unbroken(cells: [Cell], design: Design, counts: [Int]) -> Bool {
  every i, cell in cells {
    due_after(cells[..i], design, counts) == (cell.place.band, cell.place.repeat, cell.place.row)
  }
}

// Whether these cells go through every row of every repeat, from the first band to the last.
pub spec fn is_whole(cells: [Cell], design: Design, counts: [Int]) -> Bool {
  is_unbroken(cells, design, counts)
    and due_after(cells, design, counts) == (design.bands.size, 0, 0)
}

// Whether a cell has what every accepted departure puts at its place, and is otherwise the design's
// own row. `repeats` is how often the cell's band is repeated.
pub spec fn is_faithful(cell: Cell, rug: Rug, repeats: Int) -> Bool {
  designed = rug.design.drawing_of(cell.place.band).get(cell.place.row) else return false
  are_layers_at(cell.layers, rug, cell.place, repeats)
    and layers.is_blend(cell.rows, cell.layers, designed)
}

// Whether there's a layer for just those accepted departures that reach a place, latest first. One
// is overruled just if a later one is the weaver's newer word.
spec fn are_layers_at(found: [Layer], rug: Rug, place: Place, repeats: Int) -> Bool {
  is_complete = every index, accepted in rug.accepted {
    (any layer in found { layer.accepted == index })
      or accepted.at(place.band, place.repeat, place.row, repeats) is none
  }

  is_complete and are_in_order(found) and every index, layer in found {
    is_layer_at(layer, rug, place, repeats)
      and layer.is_overruled == has_newer_word(rug, found[..index], layer.accepted)
  }
}

spec fn are_in_order(found: [Layer]) -> Bool {
  every index, layer in found {
    every later in 0..index { layer.accepted < found[later].accepted }
  }
}

spec fn is_layer_at(layer: Layer, rug: Rug, place: Place, repeats: Int) -> Bool {
  accepted = rug.accepted.get(layer.accepted) else return false
  (amendment, change) = accepted.at(place.band, place.repeat, place.row, repeats) else return false
  layer.rows == change.rows and layer.source == clashes.source(accepted, amendment)
}

pub spec fn has_newer_word(rug: Rug, later: [Layer], earlier: Int) -> Bool {
  0 <= earlier < rug.accepted.size and any layer in later {
    layer.accepted < rug.accepted.size
      and clashes.is_newer_word(
        rug.design,
        rug.accepted[earlier],
        rug.accepted[layer.accepted],
        layer,
      )
  }
}

// The whole chart, with each band repeated as often as `counts` says.
pub fn lay_out(rug: Rug, counts: [Int]) -> List<Cell> {
  require counts.size == rug.design.bands.size and counts.all(count => count > 0)
  claim is_whole(result, rug.design, counts)
  claim every cell in result {
    cell.place.band < counts.size
      and cell.place.repeat < counts[cell.place.band]
      and is_faithful(cell, rug, counts[cell.place.band])
  }

  claim every cell in result { heights.is_sized(cell, rug, counts) }
  claim every cell in result { wool.all_have_width(cell.rows, rug.design.width) }

  var cells = List<Cell>()
  for band, repeats in counts {
    invariant is_unbroken(cells, rug.design, counts)
    invariant due_after(cells, rug.design, counts) == (band, 0, 0)

    height = rug.design.height_of(band)
    for repeat in 0..repeats {
      invariant is_unbroken(cells, rug.design, counts)
      invariant due_after(cells, rug.design, counts)
        == if repeat < repeats { (band, repeat, 0) } else { (band + 1, 0, 0) }

      for row in 0..height {
        invariant if row < height { due_after(cells, rug.design, counts) == (band, repeat, row) }
        invariant if row > 0 { cells.last()?.place == Place { band, repeat, row: row - 1 } }

        cells.push(cell_at(rug, Place { band, repeat, row }, repeats))
      }
    }
  }

  cells
}

// The number of rows in a band that's repeated this often.
pub fn band_height(rug: Rug, band: Size, repeats: Int) -> Int {
  claim result == heights.of_repeats(rug, band, repeats, repeats)

  // Blending is slow, and only a row that changes in number somewhere needs it.
  reshaped = reshaped_rows(rug, band)
  var rows = 0
  for repeat in 0..repeats {
    for row in 0..rug.design.height_of(band) {
      invariant rows
        == heights.of_repeats(rug, band, repeat, repeats)
          + heights.of_rows(rug, band, repeat, row, repeats)

      prove if not reshaped.has(row) { heights.of_cell(rug, band, repeat, row, repeats) == 1 } by {
        heights.is_single(rug, 0, band, repeat, row, repeats)
      }

      place = Place { band, repeat, row }
      rows += if reshaped.has(row) { cell_at(rug, place, repeats).rows.size } else { 1 }
    }
  }

  rows
}

// The rows of a band's motif that some amendment repeats, adds to or leaves out.
fn reshaped_rows(rug: Rug, band: Size) -> Set<Size> {
  claim every accepted in rug.accepted {
    every amendment in accepted.amendments {
      every change in amendment.changes {
        amendment.band != band or change.rows.size == 1 or result.has(change.row)
      }
    }
  }

  var reshaped = Set<Size>()
  for accepted in rug.accepted {
    for amendment in accepted.amendments {
      if amendment.band != band { continue }
      for change in amendment.changes {
        if change.rows.size != 1 { reshaped.add(change.row) }
      }
    }
  }

  reshaped
}

// Every row of every cell, in order.
pub spec fn lines_in(cells: [Cell]) -> [Line] {
  cells.flat_map(cell => {
    cell.rows.map(row => Line { place: cell.place, row, is_amended: cell.layers.size > 0 })
  })
}

pub spec fn rows_in(cells: [Cell]) -> [Row] { cells.flat_map(cell => cell.rows) }

pub fn lines_of(cells: [Cell]) -> List<Line> {
  claim result == lines_in(cells)

  cells.flat_map(cell => {
    cell.rows.map(row => Line { place: cell.place, row, is_amended: not cell.layers.is_empty() })
  })
}

fn cell_at(rug: Rug, place: Place, repeats: Int) -> Cell {
  claim result.place == place and is_faithful(result, rug, repeats)
  claim result.rows.size == heights.of_cell(rug, place.band, place.repeat, place.row, repeats)
  claim wool.all_have_width(result.rows, rug.design.width)

  found = layers_at(rug, place, repeats)
  Cell { place, rows: layers.blend(found, rug.design.row_of(place.band, place.row)), layers: found }
}

fn layers_at(rug: Rug, place: Place, repeats: Int) -> List<Layer> {
  claim are_layers_at(result, rug, place, repeats)
  claim result == heights.layers_from(rug, 0, place.band, place.repeat, place.row, repeats)
  claim every layer in result { wool.all_have_width(layer.rows, rug.design.width) }

  var found = List<Layer>()
  for index, accepted in reverse rug.accepted {
    invariant every layer in found { layer.accepted >= index }
    invariant found == heights.layers_from(rug, index, place.band, place.repeat, place.row, repeats)
    invariant are_in_order(found)
    invariant every other in index..rug.accepted.size {
      (any layer in found { layer.accepted == other })
        or rug.accepted[other].at(place.band, place.repeat, place.row, repeats) is none
    }

    invariant every at, layer in found {
      is_layer_at(layer, rug, place, repeats)
        and layer.is_overruled == has_newer_word(rug, found[..at], layer.accepted)
    }

    amendment = accepted.amendments.first_where(it => {
      it.band == place.band
        and it.reach.covers(place.repeat, repeats)
        and it.changes.any(change => change.row == place.row)
    }) else continue

    change = amendment.changes.first_where(it => it.row == place.row) else continue
    prove accepted.at(place.band, place.repeat, place.row, repeats) == some((amendment, change))
    is_overruled = found.any(later => meetings.overrules(rug, later, accepted))
    found.push(Layer {
      accepted: index,
      source: meetings.source_of(accepted, amendment),
      rows: change.rows,
      is_overruled,
    })
  }

  found
}
