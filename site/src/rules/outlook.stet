// What a plan comes to, in the figures that the page shows.
import ./amendments { Accepted, Departure }
import ./chart
import ./departures
import ./fit
import ./plan { Plan }
import ./rug { Rug }
import ./weighings { Shortage, Weighing }
import ./wool { Wool }

// In millimeters. `unadjusted` is what the rug would come to if its flexible bands went on as
// designed.
pub data Lengths { woven: Int, finished: Int, unadjusted: Int }

pub fn lengths(rug: Rug, plan: Plan) -> Lengths {
  var unadjusted = plan.total_rows()
  for index, band in rug.design.bands {
    as_designed = Int(band.repeats).clamp(plan.spans[index].least, plan.spans[index].most)
    unadjusted += chart.band_height(rug, index, as_designed)
    unadjusted -= chart.band_height(rug, index, plan.counts[index])
  }

  gauge = rug.gauge()
  Lengths {
    woven: gauge.length_of(rug.woven.size),
    finished: gauge.length_of(plan.total_rows()),
    unadjusted: gauge.length_of(unadjusted),
  }
}

// The length that the rug would finish at with a choice, if that's further from its order than
// `keep` would leave it, by more than one row's height. It fails if the choice would be refused.
pub fn spoiled_length(rug: Rug, choice: Accepted, keep: Accepted) -> Int? {
  claim if choice == keep { succeeds and result is none }

  if choice == keep { return none }
  gauge = rug.gauge()
  rows = total_rows_with(rug, choice)

  // In these units, a row is `gauge.length` high. Planning is slow, and most echoes are within one.
  distance = fit.distance_of(rows, gauge, rug.order.length)
  if distance <= gauge.length { return none }
  if_kept = fit.distance_of(total_rows_with(rug, keep), gauge, rug.order.length)
  if distance - if_kept > gauge.length { gauge.length_of(rows) } else { none }
}

fn total_rows_with(take rug: Rug, choice: Accepted) -> Int {
  rug.accept(choice)
  Plan(rug).total_rows()
}

// A wool that has been weighed. It has no shortage if it will last.
pub data Stock { weighing: Weighing, shortage: Shortage? }

// These are in the order of the shelf.
pub fn stocks(rug: Rug, plan: Plan) -> List<Stock> {
  if rug.weighings.is_empty() { return [] }
  remaining = plan.remaining_rows()
  rug.weighings
    .sorted_by(it => Int(it.wool))
    .map(weighing => Stock { weighing, shortage: weighing.shortage(remaining, rug.order.yarn) })
}

pub type Reason = start_of_repeat | runs_out | next_row

// `first` is a position in the finished rug.
pub data Suggestion { first: Int, reason: Reason }

// Where a swap of this wool might start, unless the rug is finished. For a short wool, that's so
// that no motif changes color halfway, if it can still be helped.
pub fn suggestion(rug: Rug, plan: Plan, wool: Wool) -> Suggestion? {
  (next, lines) = (rug.woven.size, plan.unswapped())
  if lines.is_empty() { return none }
  short = rug.weighing_of(wool)?.shortage(plan.remaining_rows(), rug.order.yarn)
    else return Suggestion { first: next, reason: :next_row }
  place = lines[short.ahead].place
  if plan.reached()?.is_with(place) == true {
    return Suggestion { first: next + short.ahead, reason: :runs_out }
  }

  before = lines[..short.ahead].count(line => not line.place.is_with(place))
  Suggestion { first: next + before, reason: :start_of_repeat }
}

// The rows from `first` up to but not including `end`, counted from 0 at the bottom of a rug.
pub data Rows { first: Int, end: Int }

// Where a band lies in the design, and in the rug as it will be finished.
pub data Extent { designed: Rows, finished: Rows }

pub fn extents(rug: Rug, plan: Plan) -> List<Extent> {
  bands = plan.steps.map(step => plan.lines[step].place.band)
    + plan.remaining().map(line => line.place.band)
  var found = List<Extent>(), first = 0
  for index, band in rug.design.bands {
    designed = Rows { first, end: first + band.repeats * rug.design.height_of(index) }
    finished = Rows { first: bands.count(it => it < index), end: bands.count(it => it <= index) }
    found.push(Extent { designed, finished })
    first = designed.end
  }

  found
}

// A departure with its number, whether it's accepted or not. `echoes` has the rows of the finished
// rug that it changes and that are still to be woven.
pub data Finding { number: Int, departure: Departure, accepted: Accepted?, echoes: List<Rows> }

// These are numbered from the bottom of the rug up.
pub fn findings(rug: Rug, plan: Plan) -> List<Finding> {
  var found = departures.find(rug, plan)
    .map(departure => { Finding { number: 0, departure, accepted: none, echoes: [] } })

  for index, accepted in rug.accepted {
    echoes = echoes_of(index, plan)
    found.push(Finding { number: 0, departure: accepted.departure, accepted, echoes })
  }

  found.sort_by(it => it.departure.position())
  for index, edit finding in found { finding.number = index + 1 }
  found
}

// There's a range for each repeat. An echoed omission has no rows, so its range is empty, and
// several of those in a row are one place.
fn echoes_of(accepted: Int, plan: Plan) -> List<Rows> {
  var echoes = List<Rows>(), line = 0
  var last: chart.Place? = none
  for at, owed in plan.owed {
    if not plan.cells.any(cell => cell.place == owed.place and cell.echoes(accepted)) { continue }
    row = plan.steps.size + at
    (echoes, last) = ([Rows { first: echoes.first()?.first else row, end: row + 1 }], owed.place)
  }

  for cell in plan.cells {
    start = line
    line += cell.rows.size
    is_ahead = line > plan.next() or start == plan.next()
    if not (is_ahead and cell.echoes(accepted)) { continue }

    offset = plan.steps.size + plan.owed.size - plan.next()
    if last is some(place) and place.is_with(cell.place) {
      echoes[echoes.size - 1].end = line + offset
    } else {
      echoes.push(Rows { first: max(start, plan.next()) + offset, end: line + offset })
    }

    last = cell.place
  }

  echoes.dedup()
  echoes
}
