// What the weaver has shifted in a repeat: some of its `figures`, or else one of the `strips` of
// its columns. Which parts have moved is read from her rows each time that it's needed, so a card
// only has a slide.
import ./amendments { Departure }
import ./chart { Cell, Repeat }
import ./figures { Moves, Outline }
import ./plan { Plan }
import ./rug { Rug }
import ./slides { Pair, Slide, widest_shift }
import ./strips
import ./swaps
import ./wool { Row }

// One repeat as it's charted, with its figures. The rows for each row of the motif begin at its
// entry in `starts`, which has one more for their end. `inside` has the columns inside the border.
type Drawing { inside: Slide, rows: List<Row>, outlines: List<Outline>, starts: List<Int> }

fn Drawing.new(rug: Rug, plan: Plan, repeat: Repeat) -> Drawing {
  claim result.inside.from == rug.design.border()
  claim result.inside.to == rug.design.width - result.inside.from

  var rows = List<Row>(), starts: List<Int> = [0]
  for cell in plan.cells {
    if not repeat.has(cell.place) { continue }
    rows.append(before_keeping(rug, cell))
    starts.push(rows.size)
  }

  border = rug.design.border()
  inside = Slide { from: border, to: rug.design.width - border, by: 0 }
  Drawing { inside, outlines: figures.outlines_of(rows, border), rows, starts }
}

// A slip that has been kept may be shifted too, so it's compared with the row that it took the
// place of. A row that's left out is drawn all the same, or it would cut its figures in two.
fn before_keeping(rug: Rug, cell: Cell) -> List<Row> {
  is_slip =
    cell.own_departure() is some(own) and rug.accepted[own].departure.kind is not :shifted(_)
  if not is_slip and not cell.rows.is_empty() { return cell.rows }
  if cell.layers.first_where(it => it.source != :woven and it.rows.size == 1) is some(echo) {
    return echo.rows
  }

  [rug.design.row_of(cell.place.band, cell.place.row)]
}

// The position of one of the lines that there are for a row of the motif.
fn Drawing.at(self, row: Int, line: Int) -> Int { min(@starts[row] + line, @starts[row + 1] - 1) }

// A pair of rows, which are at this line for this row of the motif.
pub data Sighting { row: Int, line: Int, pair: Pair }

// The rows of the motif that are changed in some other way are its `other_rows`.
pub data Found { slide: Slide, other_rows: List<Int> }

fn Found.explains_most(self, changed: [Sighting]) -> Bool { 2 * @other_rows.size < changed.size }

fn Drawing.shifted_by(self, by: Int, changed: [Sighting]) -> Found {
  slide = Slide { ..@inside, by }
  others = changed.filter(it => not @outlines[@at(it.row, it.line)].explains(it.pair, slide))
  Found { slide, other_rows: others.map(it => it.row) }
}

// A shift that explains most of a repeat's changed rows. It's one of whole figures, unless a strip
// explains more.
pub fn find(rug: Rug, plan: Plan, repeat: Repeat, changed: [Sighting]) -> Found? {
  claim if result is some(found) { found.slide.is_within(rug.design.width) }

  if changed.is_empty() { return none }
  drawing = Drawing(rug, plan, repeat)
  var ways = List<Found>()
  for by in 1..=widest_shift {
    ways.extend([drawing.shifted_by(by, changed), drawing.shifted_by(-by, changed)])
  }

  if strips.find(rug.design.rows_of(repeat.band), changed.map(it => it.pair)) is some(slide) {
    others = changed.filter(it => not slide.explains(it.pair))
    ways.push(Found { slide, other_rows: others.map(it => it.row) })
  }

  best = try ways.min_by(it => it.other_rows.size)
  if best.explains_most(changed) { best } else { none }
}

pub spec fn leaves_border(departure: Departure, border: Int, width: Int) -> Bool {
  departure.changes.size == departure.charted.size and every at, change in departure.changes {
    share_a_border(change.rows, departure.charted[at].rows, border, width)
  }
}

pub spec fn share_a_border(rows: [Row], charted: [Row], border: Int, width: Int) -> Bool {
  rows.size == charted.size
    and every at, row in charted { has_border_of(rows[at], row, border, width) }
}

spec fn has_border_of(row: Row, charted: Row, border: Int, width: Int) -> Bool {
  row.knots.size == charted.knots.size and every column, wool in charted.knots {
    border <= column < width - border or row.knots[column] == wool
  }
}

// What a shift moves. Each figure goes its own way, while a strip goes as one or not at all.
type Shape = figures | strip

// `Moves` has an entry for each figure, or just this one for a strip.
const whole_strip = 0

// A card's shift. `seen` has what each woven row shows of it, and `made` has what any of the card's
// own rows has shifted.
pub type Shift {
  pub readonly slide: Slide,
  shape: Shape,
  drawing: Drawing,
  seen: List<Moves> = [],
  made: Moves = Moves(),
}

pub fn Shift.of(rug: Rug, plan: Plan, departure: Departure) -> Shift? {
  spec border = rug.design.border()
  claim if result is some(it) and leaves_border(departure, border, rug.design.width) {
    border <= it.slide.from and it.slide.to <= rug.design.width - border
  }

  :shifted(on_card) = departure.kind else return none
  own = departure.its_repeat()
  if not plan.cells.any(cell => own.has(cell.place)) { return none }
  drawing = Drawing(rug, plan, own)
  (shape, slide) = drawing.shape_for(on_card, sightings_of(departure))
  var shift = Shift { slide, shape, drawing }
  shift.seen = List.filled_by(plan.steps.size, index => {
    step = plan.steps[index]
    place = plan.lines[step].place
    if not own.has(place) { return Moves() }
    at = shift.drawing.at(place.row, step - plan.lines.partition_point(it => it.place < place))
    charted = swaps.row_at(plan.swaps, index, shift.drawing.rows[at])
    shift.moves_in(at, Pair { charted, woven: rug.woven[index] })
  })

  var made = Moves()
  for shown in rows_of(shift.seen, departure.first, departure.end) {
    for figure, has_moved in shown { made[figure] = has_moved or made.get(figure) == true }
  }

  shift.made = shift.with_unseen(made)
  shift
}

// Figures are the better shape, since none is torn when the shift is carried. But they can't take
// the border along, or be moved in part. So if she did either, it's the card's own strip.
fn Drawing.shape_for(self, on_card: Slide, changed: [Sighting]) -> (Shape, Slide) {
  of_figures = @shifted_by(on_card.by, changed)
  strip = strips.kept_from_border(on_card, @inside, changed.map(it => it.pair))
  is_inside = @inside.from <= strip.from and strip.to <= @inside.to
  if is_inside and of_figures.explains_most(changed) {
    (:figures, of_figures.slide)
  } else {
    (:strip, strip)
  }
}

// What a woven row shows of the shift. `at` is the position of its row in the drawing.
fn Shift.moves_in(self, at: Int, pair: Pair) -> Moves {
  if @shape == :figures { return @drawing.outlines[at].moves_in(pair, @slide) }
  var moves = Moves()
  if strips.has_moved(@slide, pair) is some(has_moved) { moves[whole_strip] = has_moved }
  moves
}

// Only figures have neighbors to go by. A strip that hasn't been seen to move stays.
fn Shift.with_unseen(self, seen: Moves) -> Moves {
  if @shape == :figures { figures.with_unseen(@drawing.outlines, seen) } else { seen }
}

fn Shift.shifted(self, at: Int, row: Row, moves: Moves) -> Row {
  match @shape {
    :figures => @drawing.outlines[at].shifted(row, @slide, moves)
    :strip => if moves.get(whole_strip) == true { @slide.apply(row) } else { row }
  }
}

// A card that was drawn before another tab changed the rug may have rows that are now past its end.
fn rows_of(seen: [Moves], first: Size, end: Size) -> [Moves] {
  seen.first_items(end)[min(first, min(end, seen.size))..]
}

fn sightings_of(departure: Departure) -> List<Sighting> {
  claim every it in result {
    any at, change in departure.changes {
      any line, woven in change.rows {
        it.pair.woven == woven and departure.charted.get(at)?.rows.get(line) == it.pair.charted
      }
    }
  }

  var found = List<Sighting>()
  for at, change in departure.changes {
    for line, woven in change.rows {
      charted = departure.charted.get(at)?.rows.get(line) else continue
      found.push(Sighting { row: change.row, line, pair: Pair { charted, woven } })
    }
  }

  found
}

// Each figure goes by the highest of these woven rows that shows it. A row may be bare where the
// shift is, so there's none just if the highest that shows any shifted figure has them all back.
pub fn Shift.going_on(self, first: Size, end: Size) -> Moves? {
  var moves = Moves(), shifted = Set<Int>(), is_going_on = false
  for shown in rows_of(@seen, first, end) {
    for figure, has_moved in shown {
      moves[figure] = has_moved
      if has_moved { shifted.add(figure) }
    }

    if shown.any((figure, _) => shifted.has(figure)) { is_going_on = shown.any((_, it) => it) }
  }

  if is_going_on { @with_unseen(moves) } else { none }
}

// Whether any of these woven rows has a figure shifted.
pub fn Shift.shows_in(self, first: Size, end: Size) -> Bool {
  rows_of(@seen, first, end).any(shown => shown.any((_, has_moved) => has_moved))
}

// The figures that are shifted in the woven row at this position, or would be if it showed them.
pub fn Shift.moves_at(self, position: Int) -> Moves {
  var moves = copy @made
  for figure, has_moved in @seen.get(position) else Moves() { moves[figure] = has_moved }
  moves
}

// The rows of a cell in the shift's repeat, with these figures shifted.
pub fn Shift.apply(self, cell: Cell, moves: Moves) -> List<Row> {
  claim result.size == cell.rows.size and every line, row in cell.rows {
    result[line].knots.size == row.knots.size and every column, wool in row.knots {
      @slide.from <= column < @slide.to or result[line].knots[column] == wool
    }
  }

  List.filled_by(cell.rows.size, line => {
    @shifted(@drawing.at(cell.place.row, line), cell.rows[line], moves)
  })
}

// A row of the motif as she meant to weave it, where she made another slip too.
pub fn Shift.without_slip(self, row: Int, moves: Moves) -> Row {
  at = @drawing.at(row, 0)
  @shifted(at, @drawing.rows[at], moves)
}
