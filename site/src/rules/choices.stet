// What the weaver may do with a departure, and how each choice carries it into the remaining rows.
import ./amendments { Accepted, Amendment, Change, Choice, Departure, Reach }
import ./chart { Place, Repeat }
import ./clashes
import ./departures
import ./design { Design }
import ./plan { Plan }
import ./rug { Rug }
import ./shifts { Shift }
import ./unswapping

// A departure can always be kept. An echo is offered only if it has somewhere to go, in rows that
// haven't been woven.
pub fn offered(rug: Rug, plan: Plan, departure: Departure) -> List<Accepted> {
  claim plan.steps.is_empty() or result.first()?.choice == :keep
  claim every offer in result { offer.departure == departure }

  // Keep changes nothing outside the departure's own repeat, and has no echo that could clash.
  claim every offer in result {
    offer.choice != :keep or every it in offer.amendments {
      clashes.source(offer, it) != :echoed and is_in_own_repeat(it, departure, plan)
    }
  }

  // Apart from the departure's own rows, a choice reaches only rows that lie above every woven one.
  // An echo at the far end may need the band that's on the loom to be as long as it still can be.
  claim every offer in result {
    stays_off_the_woven(offer.amendments, departure, plan, offer.choice)
  }

  reached = plan.reached() else return []
  own = Amendment {
    band: departure.band,
    reach: reach_of(plan, departure.its_repeat()),
    changes: unswapping.changes_of(rug, plan, departure),
    is_echo: false,
  }

  carried = carried_shift(rug, plan, departure, reached)
  closing = closing_rows(rug.design, departure, own.changes, reached)
  kept = [own] + within(own, carried)
  closed = kept + within(own, closing)
  whole = own.changes + shifted_with_slips(rug, plan, departure) + carried + closing
  motif = Amendment { ..own, changes: whole, is_echo: true }
  echoes = [
    (Choice.close, within(own, closing), kept),
    (Choice.mirror, at_far_end(rug.design, plan, motif, departure.its_repeat(), reached), closed),
    (
      Choice.always,
      in_every_repeat(rug.design, plan, motif, departure.its_repeat(), reached),
      closed,
    ),
  ]

  var choices: List<Accepted> = [Accepted { departure, choice: :keep, amendments: kept }]
  for (choice, echo, base) in echoes {
    if not echo.is_empty() {
      choices.push(Accepted { departure, choice, amendments: base + echo })
    }
  }

  choices
}

spec fn stays_off_the_woven(
  amendments: [Amendment],
  departure: Departure,
  plan: Plan,
  choice: Choice,
) -> Bool {
  every it in amendments {
    if it.is_echo {
      is_ahead(it, plan, may_lengthen: choice == :mirror)
    } else {
      is_in_own_repeat(it, departure, plan)
        and unswapping.are_for(it.changes, departure, plan.swaps)
    }
  }
}

spec fn is_in_own_repeat(amendment: Amendment, departure: Departure, plan: Plan) -> Bool {
  repeats = plan.counts.get(departure.band) else return false
  amendment.band == departure.band and every repeat: Int {
    amendment.is_for(departure.band, repeat, repeats) == (repeat == departure.repeat)
  }
}

// Whether it's clear of the woven rows with its band as it's charted now, or any longer.
spec fn is_ahead(echo: Amendment, plan: Plan, may_lengthen: Bool) -> Bool {
  (charted, longest) = (plan.counts.get(echo.band) else 0, plan.spans.get(echo.band)?.most else 0)
  every step in plan.steps {
    woven = plan.lines[step].place
    shortest = if may_lengthen and woven.band == echo.band { longest } else { charted }
    every repeats in shortest..=longest { lies_above(echo, woven, repeats) }
  }
}

spec fn lies_above(echo: Amendment, place: Place, repeats: Int) -> Bool {
  every repeat in 0..repeats {
    if echo.is_for(echo.band, repeat, repeats) {
      every change in echo.changes { place.parts() < (echo.band, repeat, change.row) }
    }
  }
}

// An echo in the departure's own repeat, if there's anything to change.
fn within(own: Amendment, changes: [Change]) -> List<Amendment> {
  if changes.is_empty() { [] } else { [Amendment { ..own, changes, is_echo: true }] }
}

fn reach_of(plan: Plan, repeat: Repeat) -> Reach {
  if plan.from_end(repeat) is some(after) { :from_end(after) } else { :from_start(repeat.index) }
}

fn is_on_loom(departure: Departure, reached: Place) -> Bool { departure.its_repeat().has(reached) }

// A motif that's still shifted at the top row has to stay shifted, or its halves wouldn't meet.
fn carried_shift(rug: Rug, plan: Plan, departure: Departure, reached: Place) -> List<Change> {
  claim result.is_empty() or (is_on_loom(departure, reached) and departure.kind is :shifted(_))
  claim every change in result { change.row > reached.row }

  // A shift that left the border alone is never carried into it.
  spec border = rug.design.border()
  claim if shifts.leaves_border(departure, border, rug.design.width) {
    every change in result {
      any cell in plan.cells {
        cell.place == Place { ..reached, row: change.row }
          and shifts.share_a_border(change.rows, cell.rows, border, rug.design.width)
      }
    }
  }

  if not is_on_loom(departure, reached) { return [] }
  shift = Shift.of(rug, plan, departure) else return []

  // While lines are owed, the top row stands in for the last of them.
  end = if plan.owed.is_empty() { rug.woven.size } else { rug.woven.size - 1 }
  moves = shift.going_on(departure.first, max(end, departure.end)) else return []
  ahead = plan.cells.filter(cell => cell.place.is_with(reached) and cell.place.row > reached.row)
  ahead.map(cell => Change { row: cell.place.row, rows: shift.apply(cell, moves) })
}

// A shifted row that has another slip too is on that one's card. The shift's echo needs it, or it
// would stand out of line, unless that slip has been echoed and brings the row along.
fn shifted_with_slips(rug: Rug, plan: Plan, card: Departure) -> List<Change> {
  shift = Shift.of(rug, plan, card) else return []
  var changes = List<Change>()
  for worked in departures.worked_cells(rug, plan) {
    if not card.its_repeat().has(worked.cell.place) { continue }
    row = worked.cell.place.row
    if card.changes.any(it => it.row == row) { continue }
    kept = worked.cell.layers.filter(it => it.source == :woven)
    if kept.is_empty() and worked.rows == worked.charted { continue }
    if kept.any(it => rug.accepted[it.accepted].choice is :mirror | :always) { continue }

    is_in_gap = worked.count == 0 and card.first < worked.start < card.end
    if is_in_gap or shift.shows_in(worked.start, worked.start + worked.count) {
      changes.push(Change { row, rows: [shift.without_slip(row, shift.moves_at(worked.start))] })
    }
  }

  changes
}

// Reflects a departure into the unwoven half of its own motif, if that motif is symmetrical.
fn closing_rows(
  design: Design,
  departure: Departure,
  made: [Change],
  reached: Place,
) -> List<Change> {
  claim result.is_empty() or is_on_loom(departure, reached)
  claim every change in result { change.row > reached.row }

  if not is_on_loom(departure, reached) or departure.kind is :shifted(_) { return [] }
  axis = axis_of(design, departure.band) else return []
  height = design.height_of(departure.band)
  changes = made.filter(change => reached.row < axis - change.row < height)
  reflected(changes, axis)
}

// If a motif is symmetrical, the positions of its matching rows add up to this. It may have an odd
// row out at one end, to part it from the next repeat.
fn axis_of(design: Design, band: Int) -> Int? {
  rows = design.rows_of(band)
  last = rows.size - 1
  if rows == rows.reversed() { return last }
  if rows[..last] == rows[..last].reversed() { return last - 1 }
  if rows[1..] == rows[1..].reversed() { return last + 1 }
  none
}

fn reflected(changes: [Change], axis: Int) -> List<Change> {
  changes.map(change => Change { row: axis - change.row, rows: change.rows.reversed() })
}

// `motif` as it goes in another band, upside down if need be.
fn moved(design: Design, motif: Amendment, band: Int, is_upside_down: Bool) -> Amendment {
  last = design.height_of(band) - 1
  changes = if is_upside_down { reflected(motif.changes, last) } else { motif.changes }
  Amendment { ..motif, band, changes }
}

// The echo lies as far from the end of the twin band as the departure does from the start of its
// own.
fn at_far_end(
  design: Design,
  plan: Plan,
  motif: Amendment,
  own: Repeat,
  reached: Place,
) -> List<Amendment> {
  proved require every step in plan.steps { plan.lines[step].place <= reached }
  claim every it in result {
    it.is_echo == motif.is_echo and is_ahead(it, plan, may_lengthen: true)
  }

  twin = design.twin_of(motif.band)
  is_upside_down = design.rows_of(twin) == design.rows_of(motif.band).reversed()
  echo = Amendment { ..moved(design, motif, twin, is_upside_down), reach: :from_end(own.index) }
  span = plan.spans[twin]
  if own.index >= span.most { return [] }
  latest = Repeat { band: twin, index: span.most - 1 - own.index }
  is_ahead = latest > reached.its_repeat()
  is_just_ahead =
    latest.has(reached) and latest != own and span.least == span.most and is_above(echo, reached)

  if is_ahead or is_just_ahead { [echo] } else { [] }
}

fn in_every_repeat(
  design: Design,
  plan: Plan,
  motif: Amendment,
  own: Repeat,
  reached: Place,
) -> List<Amendment> {
  proved require every step in plan.steps { plan.lines[step].place <= reached }
  claim every it in result {
    it.is_echo == motif.is_echo and is_ahead(it, plan, may_lengthen: false)
  }

  source = design.bands[motif.band]
  var echoes = List<Amendment>()
  for index, band in design.bands {
    if index < reached.band or band.motif != source.motif { continue }
    echo = moved(design, motif, index, band.is_flipped != source.is_flipped)
    var first = 0
    if index == reached.band {
      can_join = not own.has(reached) and is_above(echo, reached)
      first = if can_join { reached.repeat } else { reached.repeat + 1 }
    }

    for reach in reaches_from(plan, index, first, reached) {
      echoes.push(Amendment { ..echo, reach })
    }
  }

  echoes
}

// Once the weaver is among the repeats that are counted from a band's end, the rest are named so
// too.
fn reaches_from(plan: Plan, band: Int, first: Int, reached: Place) -> List<Reach> {
  if first >= plan.spans[band].most { return [] }
  if band != reached.band or plan.from_end(reached.its_repeat()) is none { return [:onward(first)] }
  List.filled_by(plan.counts[band] - first, index => Reach.from_end(index))
}

// Whether an echo would change only rows of this repeat that the weaver hasn't come to.
fn is_above(echo: Amendment, reached: Place) -> Bool {
  echo.changes.all(change => change.row > reached.row)
}
