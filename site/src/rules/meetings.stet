// What happens when a departure's echo meets that of one which was accepted earlier.
import ./amendments { Accepted, Amendment, Change }
import ./clashes
import ./design { Design }
import ./layers { Layer, Source }
import ./rug { Rug }
import ./wool { Row }

// Whether the chart couldn't have both. A shift that's carried to the top of its own motif clashes
// with nothing, and nor does a departure with an echo that it was woven on.
pub fn clash(design: Design, earlier: Accepted, later: Accepted) -> Bool {
  claim result == clashes.must_refuse(design, earlier, later)

  later.amendments.any(it => source_of(later, it) == :echoed and spoils(design, earlier, it))
    and woven_on(design, earlier, later).is_empty()
}

fn spoils(design: Design, earlier: Accepted, echo: Amendment) -> Bool {
  claim result == clashes.would_spoil(design, earlier, echo)

  met = met_by(design, echo, earlier)
  if met.is_empty() { return false }
  motif = design.rows_of(echo.band)
  met.any(theirs => echo.changes.any(ours => are_at_odds(motif, ours, theirs)))
}

// Whether a layer takes the place of what `earlier` has for the same row. It does if it was made
// from a row that already had that.
pub fn overrules(rug: Rug, layer: Layer, earlier: Accepted) -> Bool {
  require layer.accepted < rug.accepted.size
  claim result == clashes.is_newer_word(rug.design, earlier, rug.accepted[layer.accepted], layer)

  if layer.source != :echoed { return true }
  later = rug.accepted[layer.accepted]
  over_echo = woven_on(rug.design, earlier, later)
  own = later.amendments.first_where(it => not it.is_echo) else return false
  not over_echo.is_empty() and not own.changes.any(change => {
    not over_echo.has(change.row)
      and (change.rows == layer.rows or change.rows.reversed() == layer.rows)
  })
}

pub fn source_of(accepted: Accepted, amendment: Amendment) -> Source {
  claim result == clashes.source(accepted, amendment)

  if not amendment.is_echo { return :woven }
  is_in_own_repeat = accepted.amendments.any(own => {
    not own.is_echo and (own.band, own.reach) == (amendment.band, amendment.reach)
  })

  if is_in_own_repeat and accepted.departure.kind is :shifted(_) { :carried } else { :echoed }
}

// The rows of its motif in which `later` was woven over an echo of `earlier`. An echo only goes
// into rows that are ahead, so any that reaches them was there first.
fn woven_on(design: Design, earlier: Accepted, later: Accepted) -> List<Size> {
  claim result.is_empty() == not clashes.is_woven_on(design, earlier, later)
  claim if clashes.own_rows(later) is some(ours) {
    result == ours.changes
      .filter(it => clashes.lies_on_echo(design, earlier, ours, it))
      .map(it => it.row)
  }

  own = later.amendments.first_where(it => not it.is_echo) else return []
  echoed = met_by(design, own, earlier)
  changes = own.changes.filter(change => {
    echoed.any(it => takes_in(change, it.row, design.rows_of(own.band)))
  })

  changes.map(change => change.row)
}

// The changes that `other` echoes into any repeat that this amendment is for. A band keeps enough
// repeats that two amendments meet at any length just if they do at its longest.
fn met_by(design: Design, amendment: Amendment, other: Accepted) -> List<Change> {
  claim every change in result {
    any echo in other.amendments {
      clashes.meets(design, amendment, echo) and echo.changes.has(change)
    }
  }

  claim every echo in other.amendments {
    if clashes.meets(design, amendment, echo) {
      every change in echo.changes { result.has(change) }
    }
  }

  most = design.bands.get(amendment.band)?.most() else return []
  var changes = List<Change>()
  for echo in other.amendments {
    if not echo.is_echo or echo.band != amendment.band { continue }
    for repeat in 0..most {
      if not (echo.reach.covers(repeat, most) and amendment.reach.covers(repeat, most)) { continue }
      changes.extend(echo.changes)
      break
    }
  }

  changes
}

fn are_at_odds(motif: [Row], first: Change, second: Change) -> Bool {
  claim result == clashes.conflict(motif, first, second)

  (first_row, second_row) =
    (motif.get(first.row) else return false, motif.get(second.row) else return false)
  if first.row == second.row {
    return layers.joined(first.rows, second.rows, first_row) is none
  }

  (takes_in(first, second.row, motif) and second.rows != [second_row])
    or (takes_in(second, first.row, motif) and first.rows != [first_row])
}

// A change stands for its own row, and for the others that it repeats. Those lie below it, or above
// it if it has been turned upside down.
fn takes_in(change: Change, row: Int, motif: [Row]) -> Bool {
  claim result == clashes.stands_for(motif, change, row)

  if row == change.row { return true }
  run = motif.slice(min(row, change.row), max(row, change.row) + 1) else return false
  run.size < change.rows.size
    and if row < change.row { change.rows.ends_with(run) } else { change.rows.starts_with(run) }
}
