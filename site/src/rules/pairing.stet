// Sets each woven row beside the row of the design that it stands for.
import ./chart { Place }
import ./departures
import ./plan { Plan }
import ./rug { Rug }
import ./wool { Row }

// A row of the design that was left out has no `woven`, and an extra woven row has no `designed`.
// `index` is the woven row's position, or for one that was left out, the next one's.
pub data Pairing { place: Place, index: Int, designed: Row?, woven: Row? }

// These are in the order of weaving. They go by the design and not by the amended chart, so a
// departure still shows once it's accepted.
pub fn pairings(rug: Rug, plan: Plan) -> List<Pairing> {
  var found = List<Pairing>()
  for worked in departures.worked_cells(rug, plan) {
    (place, start) = (worked.cell.place, worked.start)
    designed = rug.design.row_of(place.band, place.row)
    rows = worked.rows[..worked.count]
    if rows.is_empty() {
      found.push(Pairing { place, index: start, designed, woven: none })
    }

    // Where there are several, the design's row goes beside the first that matches it.
    matching = rows.find(designed) else 0
    for offset, woven in rows {
      beside: Row? = if offset == matching { designed } else { none }
      found.push(Pairing { place, index: start + offset, designed: beside, woven })
    }
  }

  found
}
