// Puts a departure that was woven under a swap back into the design's wools. That's how the chart
// takes it, so that its echoes follow the swap, and don't keep the stand-in if the swap goes.
import ./amendments { Change, Departure }
import ./departures { Worked }
import ./plan { Plan }
import ./rug { Rug }
import ./shifts { Shift }
import ./swaps { Placed }
import ./wool { Row, Wool }

pub fn changes_of(rug: Rug, plan: Plan, departure: Departure) -> List<Change> {
  claim are_for(result, departure, plan.swaps)

  if plan.swaps.is_empty() { return departure.changes }
  own = departure.its_repeat()
  motif = plan.cells.filter(cell => own.has(cell.place)).flat_map(cell => cell.rows)
    + rug.design.rows_of(own.band)
  (worked, shift) = (departures.worked_cells(rug, plan), Shift.of(rug, plan, departure))
  departure.changes.map(change => {
    cell = worked.first_where(it => own.has(it.cell.place) and it.cell.place.row == change.row)
      else return change
    rows = List.filled_by(change.rows.size, line => {
      model = model_for(change.rows[line], cell, line, departure, shift, plan, motif)
      unswapped(change.rows[line], model, motif, plan.swaps, cell.start + line)
    })

    Change { ..change, rows }
  })
}

// Whether these are a departure's changes, knot for knot, but for stand-ins that have been put
// back.
pub spec fn are_for(changes: [Change], departure: Departure, swaps: [Placed]) -> Bool {
  changes.size == departure.changes.size and every at, woven in departure.changes {
    changes[at].row == woven.row
      and changes[at].rows.size == woven.rows.size
      and every line, row in woven.rows { is_put_back(changes[at].rows[line], row, swaps) }
  }
}

spec fn is_put_back(row: Row, woven: Row, placed: [Placed]) -> Bool {
  row.knots.size == woven.knots.size and every column, wool in woven.knots {
    row.knots[column] == wool or any it in placed { it.swap.wool == row.knots[column] }
  }
}

// The row of the chart that a woven one was made from. Where rows are extra or missing, that could
// be any of the motif's, and the alignment chooses among those that a swap makes alike.
fn model_for(
  woven: Row,
  worked: Worked,
  line: Int,
  departure: Departure,
  shift: Shift?,
  plan: Plan,
  motif: [Row],
) -> Row {
  if worked.cell.rows.get(line) is some(charted) {
    if departure.kind == :varied { return charted }
    if shift is some(it) {
      return it.apply(worked.cell, it.moves_at(worked.start + line))[line]
    }
  }

  // A card that was drawn before another tab changed the rug may have rows that are now past its
  // end.
  position = worked.start + line
  aligned = plan.steps.get(position).map(step => plan.lines[step].row)
    else plan.unswapped().get(position - plan.steps.size)?.row
    else motif[0]
  models = [aligned] + motif
  models.min_by(it => swaps.row_at(plan.swaps, position, it).differences(woven).size) else aligned
}

fn unswapped(woven: Row, model: Row, motif: [Row], placed: [Placed], position: Int) -> Row {
  claim is_put_back(result, woven, placed)

  // Swapping it again gives each knot that she tied, but for those in a wool that was swapped out.
  claim every column, wool in woven.knots {
    result.knots[column] == wool or swaps.charted_as(placed, position, result.knots[column]) == wool
  }

  knots = List.filled_by(woven.knots.size, column => {
    (tied, drawn) = (woven.knots[column], model.knots[column])
    if swaps.wool_at(placed, position, drawn) == tied {
      drawn
    } else {
      meant_by(tied, motif, placed, position)
    }
  })

  Row { knots }
}

// A stand-in that's tied where the chart has something else still stands for the motif's own wool,
// unless the motif has some of the stand-in too.
fn meant_by(tied: Wool, motif: [Row], placed: [Placed], position: Int) -> Wool {
  claim result == tied or swaps.charted_as(placed, position, result) == tied

  sources = Wool.all.filter(wool => {
    swaps.wool_at(placed, position, wool) == tied and motif.any(row => row.knots.has(wool))
  })

  if sources.has(tied) { tied } else { sources.first() else tied }
}
