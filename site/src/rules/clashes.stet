// The rule for echoes that meet, as README.md gives it. It's only for claims, which hold the code
// in `meetings` to it, so it shares none of that code.
import ./amendments { Accepted, Amendment, Change }
import ./design { Design }
import ./layers { Layer, Source }
import ./wool { Row }

// Whether the later echo has to be refused.
pub spec fn must_refuse(design: Design, earlier: Accepted, later: Accepted) -> Bool {
  not is_woven_on(design, earlier, later) and any echo in later.amendments {
    source(later, echo) == :echoed and would_spoil(design, earlier, echo)
  }
}

pub spec fn would_spoil(design: Design, earlier: Accepted, echo: Amendment) -> Bool {
  any other in earlier.amendments {
    meets(design, echo, other) and any theirs in other.changes {
      any ours in echo.changes { conflict(design.drawing_of(echo.band), ours, theirs) }
    }
  }
}

// Whether `other` is an echo that shares a repeat with `amendment`, when their band is longest.
pub spec fn meets(design: Design, amendment: Amendment, other: Amendment) -> Bool {
  most = design.bands.get(amendment.band)?.most() else return false
  other.is_echo and any repeat in 0..most {
    amendment.is_for(amendment.band, repeat, most) and other.is_for(amendment.band, repeat, most)
  }
}

// Whether two changes give one knot two wools, or one repeats, adds to or leaves out a row that the
// other changes in another way.
pub spec fn conflict(motif: [Row], first: Change, second: Change) -> Bool {
  if first.row >= motif.size or second.row >= motif.size { return false }
  if first.row == second.row {
    return not layers.agree(first.rows, second.rows, motif[first.row])
  }

  (stands_for(motif, first, second.row) and second.rows != [motif[second.row]])
    or (stands_for(motif, second, first.row) and first.rows != [motif[first.row]])
}

// Whether a change is for this row, or weaves again all the rows between its own and this one.
pub spec fn stands_for(motif: [Row], change: Change, row: Int) -> Bool {
  if row == change.row { return true }
  if not (0 <= row < motif.size and change.row < motif.size) { return false }
  (row - change.row).abs() + 1 < change.rows.size
    and if row < change.row {
      change.rows.ends_with(motif[row..change.row + 1])
    } else {
      change.rows.starts_with(motif[change.row..row + 1])
    }
}

// Whether `later` was woven on rows that already had an echo of `earlier`.
pub spec fn is_woven_on(design: Design, earlier: Accepted, later: Accepted) -> Bool {
  own = own_rows(later) else return false
  any change in own.changes { lies_on_echo(design, earlier, own, change) }
}

pub spec fn own_rows(accepted: Accepted) -> Amendment? {
  accepted.amendments.first_where(it => not it.is_echo)
}

pub spec fn lies_on_echo(
  design: Design,
  earlier: Accepted,
  own: Amendment,
  change: Change,
) -> Bool {
  any other in earlier.amendments {
    meets(design, own, other) and any theirs in other.changes {
      stands_for(design.drawing_of(own.band), change, theirs.row)
    }
  }
}

// Whether a layer of `later` is the weaver's newer word on a row that `earlier` reaches too. That's
// so if she wove it there, or carried a shift into it, or it's the echo of a row that she wove on
// the earlier echo. It isn't if it could as well be the echo of another of her rows.
pub spec fn is_newer_word(
  design: Design,
  earlier: Accepted,
  later: Accepted,
  layer: Layer,
) -> Bool {
  if layer.source != :echoed { return true }
  own = own_rows(later) else return false
  is_woven_on(design, earlier, later) and every made in own.changes {
    (made.rows != layer.rows and made.rows.reversed() != layer.rows) or any change in own.changes {
      change.row == made.row and lies_on_echo(design, earlier, own, change)
    }
  }
}

// A shift that goes on in its own repeat is carried, and isn't an echo that could be refused.
pub spec fn source(accepted: Accepted, amendment: Amendment) -> Source {
  if not amendment.is_echo { return :woven }
  is_carried = accepted.departure.kind is :shifted(_) and any own in accepted.amendments {
    not own.is_echo and own.band == amendment.band and own.reach == amendment.reach
  }

  if is_carried { :carried } else { :echoed }
}

// Whether every echo here would have been allowed when it was chosen. A rug from the first release
// may have one that wouldn't.
pub spec fn are_compatible(design: Design, accepted: [Accepted]) -> Bool {
  every later in 0..accepted.size {
    every earlier in 0..later {
      accepted[later].choice == :keep or not must_refuse(design, accepted[earlier], accepted[later])
    }
  }
}
