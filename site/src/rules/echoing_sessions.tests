// Random sessions: each echo is in the rows ahead that it should reach, and in no others.
import ./amendments { Accepted, Departure }
import ./chart { Place }
import ./departures
import ./outlook
import ./plan { Plan }
import ./sessions { Loom, echoing_session, make_move }
import ./wool { Row }

test "a new echo is in none of the woven rows, however they're then read" (seed: Int) {
  set_time_limit(3m)
  var rug = each(Loom.all).rug(seed, woven: 3)
  for move in echoing_session(seed) {
    position = rug.accepted.size
    make_move(edit rug, move)
    if rug.accepted.size <= position { continue }
    expect not departures.worked_cells(rug, Plan(rug)).any(it => it.cell.echoes(position))
  }
}

// The chart takes one change from each choice for a row, so a second would be lost.
test "no choice has two changes for one row of the chart" (seed: Int) {
  set_time_limit(3m)
  var rug = each(Loom.all).rug(seed, woven: 3)
  for move in echoing_session(seed) {
    make_move(edit rug, move)
    plan = Plan(rug)
    for accepted in rug.accepted {
      places = accepted.amendments.flat_map(it => {
        repeats = plan.counts[it.band]
        covered = List.filled_by(repeats, at => at).filter(at => it.reach.covers(at, repeats))
        covered.flat_map(repeat => it.changes.map(change => (it.band, repeat, change.row)))
      })

      expect Set.of(places).size == places.size
    }
  }
}

// What a choice echoes at a place, if anything.
fn echoed_at(accepted: Accepted, place: Place, repeats: Int) -> List<Row>? {
  echoes = accepted.amendments.filter(it => {
    it.is_echo and it.band == place.band and it.reach.covers(place.repeat, repeats)
  })

  echoes.flat_map(it => it.changes).first_where(it => it.row == place.row)?.rows
}

// The knots in which a row differs from the design's, with their wools.
fn new_knots(changed: Row, designed: Row) -> List<(Int, wool.Wool)> {
  changed.differences(designed).map(column => (column, changed.knots[column]))
}

// Whether a departure was woven over an earlier echo, or is a shift that takes it along.
fn varies_further(later: Accepted, earlier: Accepted, place: Place, plan: Plan) -> Bool {
  Departure { kind, band, repeat, changes, .. } = later.departure
  if kind is :shifted(_) and later.departure.its_repeat().has(place) { return true }
  changes.any(change => {
    lowest = max(change.row - max(change.rows.size - 2, 0), 0)
    any_row = List.filled_by(change.row + 1 - lowest, above => lowest + above)
    any_row.any(
      at => echoed_at(earlier, Place { band, repeat, row: at }, plan.counts[band]) is not none
    )
  })
}

test "every echo ahead is in the chart knot for knot, and nothing else is" (seed: Int) {
  set_time_limit(3m)
  var rug = each(Loom.all).rug(seed, woven: 3)
  for move in echoing_session(seed) {
    make_move(edit rug, move)
    plan = Plan(rug)
    for cell in plan.cells.filter(cell => cell.place > (plan.reached() else cell.place)) {
      designed = rug.design.row_of(cell.place.band, cell.place.row)
      var asked = List<List<Row>>()
      for index, accepted in rug.accepted {
        echo = echoed_at(accepted, cell.place, plan.counts[cell.place.band]) else continue
        asked.push(echo)
        is_varied = rug.accepted[index + 1..].any(later => {
          echoed_at(later, cell.place, plan.counts[cell.place.band]) is not none
            and varies_further(later, accepted, cell.place, plan)
        })

        if is_varied or echo == [designed] or echo == cell.rows { continue }
        expect echo.size == 1 and cell.rows.size == 1
        expect new_knots(echo[0], designed).all(it => new_knots(cell.rows[0], designed).has(it))
      }

      if asked.has(cell.rows) { continue }
      wanted = asked.filter(it => it.size == 1).flat_map(it => new_knots(it[0], designed))
      expect cell.rows.size == 1 and new_knots(cell.rows[0], designed).all(it => wanted.has(it))
    }
  }
}

test "each card lists every row ahead that its echo reaches, and no place twice" (seed: Int) {
  set_time_limit(3m)
  var rug = each(Loom.all).rug(seed, woven: 3)
  for move in echoing_session(seed) { make_move(edit rug, move) }
  plan = Plan(rug)
  for finding in outlook.findings(rug, plan) {
    accepted = finding.accepted else continue
    expect Set.of(finding.echoes).size == finding.echoes.size
    for ahead, line in plan.remaining() {
      if echoed_at(accepted, line.place, plan.counts[line.place.band]) is none { continue }
      expect finding.echoes.any(it => it.first <= rug.woven.size + ahead < it.end)
    }
  }
}
