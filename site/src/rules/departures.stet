// Names the ways in which the woven rows differ from the lines that they were aligned with.
import ./amendments { Change, Departure, Kind }
import ./chart { Cell, Place }
import ./plan { Plan }
import ./rug { Rug }
import ./shifts { Found, Sighting }
import ./slides { Pair }
import ./swaps { Placed }
import ./wool { Row }

// A cell of the chart that the weaver has reached. `count` woven rows belong to it, from the one at
// `start`. If she's partway through the cell, `rows` goes on with those that will finish it.
// They're compared with `charted`, which is the cell's rows once their wools are swapped.
pub data Worked { cell: Cell, start: Int, count: Int, rows: List<Row>, charted: List<Row> }

// The departures that haven't been accepted yet, from the bottom of the rug up.
pub fn find(rug: Rug, plan: Plan) -> List<Departure> {
  // Wherever the rug as it will be finished isn't the whole chart, there's a card for that row of
  // that repeat. This holds however the rows were aligned.
  claim every worked in worked_cells(rug, plan) { worked.is_told(result) }
  claim if result.is_empty() and plan.steps.size == rug.woven.size {
    are_swapped(rug.woven + plan.remaining_rows(), chart.rows_in(plan.cells), rug, plan.swaps, 0)
  }

  // A shift stays in the rug's own columns, even if its card comes from a file.
  claim every departure in result { is_within(departure.kind, rug.design.width) }

  worked = worked_cells(rug, plan)
  repeats = worked.chunks_by(it => it.cell.place.its_repeat())
  found = repeats.flat_map(repeat => departures_in(rug, plan, repeat))
  prove every repeat in repeats {
    every it in repeat { it.is_told(found) }
  }

  prove every it in worked {
    any repeat in repeats { repeat.has(it) }
  }

  prove if found.is_empty() {
    are_swapped(
      worked.flat_map(it => it.rows),
      chart.rows_in(plan.cells[..worked.size]),
      rug,
      plan.swaps,
      0,
    )
  } by {
    if found.is_empty() {
      follow_the_chart(worked, plan.cells[..worked.size], rug, plan.swaps)
    }
  }

  found.sorted_by(it => it.position())
}

// Whether `rows` are these rows of the chart with their wools swapped, from position `first` up.
// Only up to an accepted departure may a knot be left in the chart's own wool.
spec fn are_swapped(rows: [Row], drawn: [Row], rug: Rug, placed: [Placed], first: Int) -> Bool {
  rows.size == drawn.size
    and every at, row in drawn { is_swapped(rows[at], row, rug, placed, first + at) }
}

spec fn is_swapped(row: Row, drawn: Row, rug: Rug, placed: [Placed], position: Int) -> Bool {
  row.knots.size == drawn.knots.size and every column, wool in drawn.knots {
    row.knots[column] == swaps.charted_as(placed, position, wool)
      or (row.knots[column] == wool and any it in rug.accepted { position < it.departure.end })
  }
}

// Whether each is for its cell, and starts where the one before it ends.
spec fn are_for(worked: [Worked], cells: [Cell], rug: Rug, placed: [Placed]) -> Bool {
  worked.size <= cells.size and every at, it in worked {
    it.cell == cells[at]
      and it.start == worked[..at].flat_map(below => below.rows).size
      and are_swapped(it.charted, it.cell.rows, rug, placed, it.start)
  }
}

proof fn follow_the_chart(worked: [Worked], cells: [Cell], rug: Rug, placed: [Placed]) {
  require worked.size == cells.size and are_for(worked, cells, rug, placed)
  require every it in worked { it.rows == it.charted }
  claim are_swapped(worked.flat_map(it => it.rows), chart.rows_in(cells), rug, placed, 0)

  if worked.size > 0 {
    last = worked.size - 1
    follow_the_chart(worked[..last], cells[..last], rug, placed)
  }
}

// Whether it has the chart's rows, or else is on one of these cards.
spec fn Worked.is_told(self, cards: [Departure]) -> Bool {
  @rows == @charted or any card in cards { is_on(card, @cell.place) }
}

spec fn is_on(card: Departure, place: Place) -> Bool {
  card.band == place.band
    and card.repeat == place.repeat
    and any change in card.changes { change.row == place.row }
}

spec fn is_within(kind: Kind, width: Int) -> Bool {
  if kind is :shifted(slide) { slide.is_within(width) } else { true }
}

// A row that goes back over earlier lines belongs to the furthest cell that had been reached.
pub fn worked_cells(rug: Rug, plan: Plan) -> List<Worked> {
  claim are_for(result, plan.cells, rug, plan.swaps)

  // With the cells that she hasn't reached, these are the woven rows and then the remaining ones.
  claim if plan.steps.size == rug.woven.size {
    (reached, finished) = (result.flat_map(it => it.rows), rug.woven + plan.remaining_rows())
    reached.size <= finished.size
      and finished[..reached.size] == reached
      and are_swapped(
        finished[reached.size..],
        chart.rows_in(plan.cells[result.size..]),
        rug,
        plan.swaps,
        reached.size,
      )
  }

  proof rows_of_lines(plan.cells)
  furthest = plan.steps.max() else return []
  var worked = List<Worked>(), taken = 0, end_line = 0
  for index, cell in plan.cells {
    invariant worked.size == index and are_for(worked, plan.cells, rug, plan.swaps)
    invariant end_line == chart.rows_in(plan.cells[..index]).size
    invariant 0 <= taken <= plan.steps.size
      and taken <= rug.woven.size
      and (end_line <= furthest or taken == plan.steps.size)
    invariant worked.flat_map(it => it.rows) == rug.woven[..taken]

    if end_line > furthest { break }
    end_line += cell.rows.size
    count = plan.steps[taken..].find_where(step => step >= end_line) else plan.steps.size - taken
    charted = charted_rows(rug, plan, cell, taken)
    worked.push(Worked {
      cell,
      start: taken,
      count,
      rows: rug.woven[taken..taken + count],
      charted,
    })

    taken += count
  }

  prove chart.rows_in(plan.cells)
    == chart.rows_in(plan.cells[..worked.size]) + chart.rows_in(plan.cells[worked.size..])
  prove end_line > furthest and taken == plan.steps.size
  prove chart.rows_in(plan.cells[worked.size..]) == plan.lines[end_line..].map(line => line.row)
  spec before = worked
  unwoven = plan.remaining_rows()[..plan.owed.size + end_line - plan.next()]
  worked[worked.size - 1].rows.extend(unwoven)
  prove worked[..worked.size - 1] == before[..worked.size - 1]
  prove worked.flat_map(it => it.rows) == before.flat_map(it => it.rows) + unwoven
  worked
}

// An accepted departure may have knots in a wool that was swapped out. Those stay as she tied them.
fn charted_rows(rug: Rug, plan: Plan, cell: Cell, start: Int) -> List<Row> {
  claim are_swapped(result, cell.rows, rug, plan.swaps, start)

  accepted_end = if cell.own_departure() is some(own) { rug.accepted[own].departure.end } else { 0 }
  List.filled_by(cell.rows.size, line => {
    (position, row) = (start + line, cell.rows[line])
    swapped = swaps.row_at(plan.swaps, position, row)
    if position >= accepted_end { return swapped }
    tied = rug.woven[position].knots
    Row {
      knots: List.filled_by(row.knots.size, column => {
        if tied[column] == row.knots[column] { tied[column] } else { swapped.knots[column] }
      }),
    }
  })
}

proof fn rows_of_lines(cells: [Cell]) {
  claim chart.lines_in(cells).map(line => line.row) == chart.rows_in(cells)

  if cells.size > 0 { rows_of_lines(cells[..cells.size - 1]) }
}

// The cards that were open at the last choice stay as they were, until more is woven that departs
// from their repeat.
fn departures_in(rug: Rug, plan: Plan, repeat: [Worked]) -> List<Departure> {
  proved require every it in repeat { it.cell.place.is_with(repeat[0].cell.place) }
  claim every worked in repeat { worked.is_told(result) }
  claim every departure in result { is_within(departure.kind, rug.design.width) }

  changed = repeat.filter(it => it.rows != it.charted)
  standing = rug.reading.undecided.filter(departure => still_stands(departure, rug, changed))
  rest = changed.filter(it => not standing.any(departure => it.is_in(departure, rug.woven.size)))
  if rest.any(it => it.start + it.count > rug.reading.woven) {
    return named(rug, plan, repeat, changed)
  }

  cards = standing.map(departure => up_to_date(departure, rug, changed))
  prove every worked in changed {
    every at, departure in standing {
      if worked.is_in(departure, rug.woven.size) { is_on(cards[at], worked.cell.place) }
    }
  }

  cards + named(rug, plan, repeat, rest)
}

// A card at the top of the loom may end with rows that were still to be woven. She may since have
// woven them, or a choice may have changed them.
fn up_to_date(card: Departure, rug: Rug, changed: [Worked]) -> Departure {
  claim result.kind == card.kind
  claim every worked in changed {
    if is_on(card, worked.cell.place) { is_on(result, worked.cell.place) }
  }

  last = changed.last_where(it => it.is_in(card, rug.woven.size)) else return card
  changes = card.changes.map(change => {
    if change.row == last.cell.place.row { Change { ..change, rows: last.rows } } else { change }
  })

  Departure { ..card, changes, end: last.departure(card.kind, rug.woven.size).end }
}

// A card that comes from a file could hold anything.
fn still_stands(departure: Departure, rug: Rug, changed: [Worked]) -> Bool {
  claim if result { is_within(departure.kind, rug.design.width) }

  cells = changed.filter(it => it.is_in(departure, rug.woven.size))
  last = cells.last() else return false
  if departure.kind is :shifted(slide) and not slide.fits(rug.design.width) { return false }
  end = last.departure(departure.kind, rug.woven.size).end
  departure.fits(rug.design)
    and cells.size == departure.changes.size
    and (end == departure.end or departure.end == rug.reading.woven < end)
}

// Whether the departure has these woven rows here, in place of as many rows as the chart now has.
// At the top of the loom, the rows that would finish the cell don't count.
fn Worked.is_in(self, departure: Departure, woven_rows: Int) -> Bool {
  row = @cell.place.row
  is_at_top = @start + @count == woven_rows
  departure.its_repeat().has(@cell.place)
    and departure.changes.any(it => {
      it.row == row
        and if is_at_top { it.rows.starts_with(@rows[..@count]) } else { it.rows == @rows }
    })
    and departure.charted.any(it => it.row == row and it.rows.size == @cell.rows.size)
}

fn named(rug: Rug, plan: Plan, repeat: [Worked], changed: [Worked]) -> List<Departure> {
  proved require every it in changed { it.cell.place.is_with(changed[0].cell.place) }
  claim every worked in changed {
    any card in result { is_on(card, worked.cell.place) }
  }

  claim every departure in result { is_within(departure.kind, rug.design.width) }

  sightings = changed.flat_map(it => it.sightings())
  shift = shifts.find(rug, plan, repeat[0].cell.place.its_repeat(), sightings)
  var found = List<Departure>()
  for index, worked in changed {
    invariant every card in found {
      index > 0
        and card.band == changed[0].cell.place.band
        and card.repeat == changed[0].cell.place.repeat
    }

    invariant every done in changed[..index] {
      any card in found { is_on(card, done.cell.place) }
    }

    departure = worked.departure(worked.kind(plan, repeat, shift), rug.woven.size)
    if edit found.last_where(earlier => goes_on(earlier, departure)) is some(earlier) {
      earlier.end = departure.end
      earlier.charted.extend(departure.charted)
      earlier.changes.extend(departure.changes)
    } else {
      found.push(departure)
    }
  }

  found
}

// A varied or shifted motif is one departure, even if some of its rows came out as charted.
fn goes_on(earlier: Departure, later: Departure) -> Bool {
  is_adjacent = earlier.changes.any(change => change.row + 1 == later.changes[0].row)
  earlier.kind == later.kind and (is_adjacent or later.kind is :varied | :shifted(_))
}

fn Worked.sightings(self) -> List<Sighting> {
  if @rows.size != @cell.rows.size { return [] }
  all = List.filled_by(@rows.size, line => {
    Sighting {
      row: @cell.place.row,
      line,
      pair: Pair { charted: @charted[line], woven: @rows[line] },
    }
  })

  all.filter(it => it.pair.charted != it.pair.woven)
}

fn Worked.kind(self, plan: Plan, repeat: [Worked], shift: Found?) -> Kind {
  if @rows.size < @cell.rows.size { return :omitted }
  if @rows.size > @cell.rows.size {
    // She may weave a row again as it was, or in the wools that are swapped by now.
    for line, row in @rows {
      is_from_chart = repeat.any(other => {
        (other.start <= @start and other.charted.has(row))
          or other.cell.rows.any(it => swaps.row_at(plan.swaps, @start + line, it) == row)
      })

      if not is_from_chart { return :added }
    }

    return :repeated
  }

  found = shift else return :varied
  if found.other_rows.has(@cell.place.row) { :varied } else { :shifted(found.slide) }
}

fn Worked.departure(self, kind: Kind, woven_rows: Int) -> Departure {
  first = min(@start + @rows.common_prefix(@charted).size, woven_rows - 1)
  Departure {
    kind,
    band: @cell.place.band,
    repeat: @cell.place.repeat,
    first,
    end: max(@start + @count, first + 1),
    charted: [Change { row: @cell.place.row, rows: @charted }],
    changes: [Change { row: @cell.place.row, rows: @rows }],
  }
}
