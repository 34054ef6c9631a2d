// Where several accepted departures reach one row of the chart, each is a layer of it.
import ./wool { Row }

// A layer has a departure's own rows, a shift that's carried to the top of its motif, or an echo.
pub type Source = woven | carried | echoed

// What the rug's accepted departure at position `accepted` puts in place of a row of the design.
// It's overruled if a later one is the weaver's newer word on that row.
pub data Layer { accepted: Size, source: Source, rows: List<Row>, is_overruled: Bool }

// Whether `rows` has every change that `wanted` makes to the design's row.
pub spec fn holds(rows: [Row], wanted: [Row], designed: Row) -> Bool {
  rows == wanted
    or wanted == [designed]
    or (rows.size == 1 and wanted.size == 1 and every column, wool in designed.knots {
      knot(wanted, column) == wool or knot(rows, column) == knot(wanted, column)
    })
}

// Whether two changes to a row give no knot two wools, and neither repeats it, adds to it or leaves
// it out while the other changes it in another way.
pub spec fn agree(first: [Row], second: [Row], designed: Row) -> Bool {
  first == second
    or first == [designed]
    or second == [designed]
    or (first.size == 1 and second.size == 1 and every column, wool in designed.knots {
      knot(first, column) == wool
        or knot(second, column) == wool
        or knot(first, column) == knot(second, column)
    })
}

spec fn knot(rows: [Row], column: Int) -> wool.Wool? { (try rows.first()).knots.get(column) }

// Whether `rows` has no change that one of the layers doesn't ask for.
pub spec fn adds_nothing(rows: [Row], layers: [Layer], designed: Row) -> Bool {
  if rows.size != 1 {
    return any layer in layers { not layer.is_overruled and layer.rows == rows }
  }

  every column, wool in designed.knots {
    knot(rows, column) == wool or any layer in layers {
      not layer.is_overruled
        and layer.rows.size == 1
        and knot(layer.rows, column) == knot(rows, column)
    }
  }
}

// Whether `rows` has the changes of all the layers and no others. The latest layer comes first, and
// one may only be left out if it's overruled or disagrees with a later one that isn't.
pub spec fn is_blend(rows: [Row], layers: [Layer], designed: Row) -> Bool {
  adds_nothing(rows, layers, designed) and every index, layer in layers {
    layer.is_overruled or holds(rows, layer.rows, designed) or any later in layers[..index] {
      not later.is_overruled and not agree(later.rows, layer.rows, designed)
    }
  }
}

// How many rows a blend has. That's up to the latest layer that changes anything.
pub spec fn height(layers: [Layer], designed: Row) -> Int {
  claim result >= 0

  layers.first_where(it => not it.is_overruled and it.rows != [designed])?.rows.size else 1
}

pub fn blend(layers: [Layer], designed: Row) -> List<Row> {
  proved require every layer in layers { wool.all_have_width(layer.rows, designed.knots.size) }
  claim is_blend(result, layers, designed) and result.size == height(layers, designed)
  claim wool.all_have_width(result, designed.knots.size)

  var rows: List<Row> = [designed]
  for index, layer in layers {
    invariant wool.all_have_width(rows, designed.knots.size)
    invariant is_blend(rows, layers[..index], designed)
    invariant rows.size == height(layers[..index], designed)
    invariant (rows == [designed])
      == every it in layers[..index] { it.is_overruled or it.rows == [designed] }

    if layer.is_overruled { continue }
    if joined(rows, layer.rows, designed) is some(both) { rows = both }
  }

  rows
}

// The rows that have both changes, if there are any such.
pub fn joined(first: [Row], second: [Row], designed: Row) -> List<Row>? {
  require wool.all_have_width(first, designed.knots.size)
    and wool.all_have_width(second, designed.knots.size)
  claim (result is not none) == agree(first, second, designed)
  claim if result is some(rows) {
    wool.all_have_width(rows, designed.knots.size)
      and holds(rows, first, designed)
      and holds(rows, second, designed)
  }

  claim if result is some(rows) {
    if first == [designed] {
      rows == second
    } else {
      rows.size == first.size and rows != [designed]
    }
  }

  claim if result is some(rows) {
    rows == first
      or rows == second
      or (rows.size == 1
        and first.size == 1
        and second.size == 1
        and every column in 0..designed.knots.size {
          knot(rows, column) == knot(first, column) or knot(rows, column) == knot(second, column)
        })
  }

  if first == second or second == [designed] { return first.list() }
  if first == [designed] { return second.list() }
  if first.size != 1 or second.size != 1 { return none }
  (ours, theirs, plain) = (first[0].knots, second[0].knots, designed.knots)
  for column, wool in plain {
    if ours[column] != wool and theirs[column] != wool and ours[column] != theirs[column] {
      return none
    }
  }

  knots = List.filled_by(plain.size, column => {
    if ours[column] != plain[column] { ours[column] } else { theirs[column] }
  })

  [Row { knots }]
}
