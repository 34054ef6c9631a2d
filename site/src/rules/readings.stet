// How the woven rows were read when the weaver last made or took back a choice. A choice changes
// the chart that they're aligned with, so without this it could change what they're taken to be.
import ./align
import ./amendments { Accepted, Departure }
import ./chart { Line, Place, Repeat }
import ./departures { Worked }
import ./plan { Plan }
import ./rug { Rug }
import ./swaps { Known }
import ./track { Track }
import ./wool { Row }

// Only a firm pin keeps its row in place. The row of any other is read afresh.
pub type Grip =
  | firm

  // This is only for the top row, once later rows have left the chart. It's made firm again if they
  // turn out to have followed it.
  | doubted

  // This lasts until the next choice, as when the design has changed.
  | loose

// The place that a woven row belongs to. `from_end` is there if its repeat was one of those that
// are counted from the end of their band.
pub data Pin { place: Place, from_end: Size?, grip: Grip = :firm }

pub type Reading {
  // One for each row, up to the last that departs from the design. Those above it may yet turn out
  // to be the end of one band or the start of the next.
  pub readonly pins: List<Pin> = [],

  // The cards that were open, and how many rows there were. The last of those is the top row.
  pub readonly undecided: List<Departure> = [],
  pub readonly woven: Size = 0,

  // The lines that were left to weave before she got past the top row's place. There are some if
  // she had gone back over rows, and was partway through weaving them again. It's none once the
  // chart may have changed there.
  owed: List<Line>? = none,
}

pub fn Reading.new() -> Reading { Reading {} }

// Forgets all but the first `kept` rows.
pub fn Reading.truncate(edit self, kept: Size) {
  @pins.truncate(kept)
  @undecided.retain(it => it.end <= kept)
  if kept < @woven { (@woven, @owed) = (kept, none) }
}

// Lets the rows from `first` up be read afresh, but none up to an accepted departure.
pub fn Reading.unpin_from(edit self, first: Size, accepted: [Accepted]) {
  @pins.truncate(max(first, amendments.end_of(accepted)))
}

// Without the owed lines, there's no telling later whether she followed the chart after all.
pub fn Reading.doubt_top_row(edit self) {
  @pins.truncate(@woven)
  @pins[@woven - 1].grip = if @owed is none { :loose } else { :doubted }
}

pub fn Reading.trust_top_row(edit self) { @end_doubt(:firm) }

fn Reading.end_doubt(edit self, grip: Grip) {
  if edit @pins.get(@woven - 1) is some(pin) and pin.grip == :doubted { pin.grip = grip }
}

fn Reading.forget_owed(edit self) {
  @owed = none
  @end_doubt(:loose)
}

// The owed lines are out of date once their repeat is meant to be woven differently.
fn Reading.forget_owed_in(edit self, changed: Repeat) {
  if @owed?.any(line => changed.has(line.place)) == true { @forget_owed() }
}

// Keeps each pin with its band, which is given one of these positions or else has gone.
pub fn Reading.renumber(edit self, positions: [Size?]) {
  for edit pin in @pins {
    if positions.get(pin.place.band) is some(some(band)) {
      pin.place.band = band
    } else {
      pin.grip = :loose
    }
  }
}

// A new design may have been drawn to suit the woven rows. So they're read afresh from the band
// before the first that has changed, apart from those of the choices that stand. Even those are if
// they're counted from the end of that band, and it may have been resized.
pub fn Reading.loosen(edit self, first_changed: Size, accepted: [Accepted], is_resized: Bool) {
  @undecided.retain(it => it.band + 1 < first_changed)
  if @pins.any(pin => pin.place.band + 1 >= first_changed) { @forget_owed() }
  chosen = accepted.map(it => (it.departure.start(), it.departure.end))
  for row, edit pin in @pins {
    if pin.place.band + 1 < first_changed { continue }
    has_moved = is_resized and pin.place.band == first_changed and pin.from_end is not none
    if has_moved or not chosen.any(((start, end)) => start <= row < end) { pin.grip = :loose }
  }
}

// The top row's pin, if that's firm and the row's card was open.
fn Reading.undecided_top(self) -> Pin? {
  top = try @pins.get(@woven - 1)
  if top.grip == :firm and @undecided.any(it => it.end == @woven) { top } else { none }
}

// While the top row's card is open, the chart goes on from the end of its place, which `pin` has.
// The woven rows from `first` up to but not including `end` belong there, and the `owed` lines are
// still to come.
pub data Debt { pin: Pin, first: Int, end: Int, owed: List<Line> }

// It lasts for as long as she weaves the lines that were owed. Those could come from a file.
pub fn debt_of(rug: Rug) -> Debt? {
  claim if result is some(debt) {
    not rug.woven.is_empty() and every line in debt.owed { line.row.knots.size == rug.design.width }
  }

  (owed, woven) = (try rug.reading.owed, rug.reading.woven)
  top = try rug.reading.undecided_top()
  do_fit = owed.all(line => {
    line.row.knots.size == rug.design.width
      and line.place.band < rug.design.bands.size
      and line.place.is_with(top.place)
      and line.place <= top.place
  })

  if woven > rug.woven.size or not do_fit { return none }
  since = rug.woven[woven..].first_items(owed.size)
  for offset, row in since {
    charted = Known(rug.swaps, woven + offset).versions(owed[offset].row, top.place, top.place)
    if not charted.has(row) { return none }
  }

  Debt { pin: top, first: woven - 1, end: woven + since.size, owed: owed[since.size..] }
}

// Rows that leave the chart may show that an undecided slip in what was the top row was something
// else, unless a departure that has been accepted rests on that row too, or she has finished it.
pub fn casts_doubt(rug: Rug, next_rows: [Row]) -> Bool {
  woven = rug.reading.woven
  rug.reading.undecided_top() is not none
    and not (debt_of(rug) is some(debt) and debt.end > woven and debt.owed.is_empty())
    and not rug.accepted.any(it => it.departure.end == woven)
    and not Plan(rug).remaining_rows().starts_with(next_rows)
}

pub fn before_accepting(rug: Rug, plan: Plan, accepted: Accepted) -> Reading {
  var reading = reading_of(rug, plan)
  reading.undecided.retain(it => it != accepted.departure)
  if accepted.departure.kind is :shifted(_) {
    reading.forget_owed_in(accepted.departure.its_repeat())
  }

  reading
}

// The reading of a rug that has just had a choice made. If that would let its echo take in woven
// rows, every row is pinned to its place in the plan from `before` the choice.
pub fn clear_of_echo(rug: Rug, before: Plan) -> Reading {
  if has_woven_echo(rug) {
    Reading { ..rug.reading, pins: pins_of(rug, before) }
  } else {
    rug.reading
  }
}

// Whether rows that were woven before the latest choice could be read as its echo. That can happen
// where the echo looks like the rows that follow the design, as a doubled row does in a plain band.
// Every reading counts, since the next measurement may favor another.
fn has_woven_echo(rug: Rug) -> Bool {
  latest = rug.accepted.last() else return false
  unpinned = rug.woven[rug.reading.pins.size..]
  echoed = latest.amendments.filter(it => it.is_echo).flat_map(it => it.changes)

  // The rows are slow to align, and most echoes are like none of them.
  if rug.swaps.all(it => it.woven >= rug.woven.size)
      and not echoed.any(change => change.rows.size != 1 or unpinned.has(change.rows[0])) {
    return false
  }

  cells = chart.lay_out(rug, rug.design.bands.map(band => Int(band.most())))
  lowest = cells.first_where(cell => cell.echoes(rug.accepted.size - 1))?.place else return false
  track = Track(rug)
  align.best_paths(track, rug.woven)
    .any(path => path.any(step => track.lines[step].place >= lowest))
}

pub fn before_reconsidering(rug: Rug, accepted: Accepted) -> Reading {
  plan = Plan(rug)
  var reading = reading_of(rug, plan)
  position = rug.accepted.find(accepted) else return reading
  echoed = departures.worked_cells(rug, plan).map(it => it.cell).filter(it => it.echoes(position))

  // Its card comes back as it was, unless she has since carried it further up its own motif.
  departure = accepted.departure
  own = departure.its_repeat()
  if reading.undecided.any(it => has_same_row(it, departure)) {
    // Its swap has been removed, so its rows have a card already. They're named afresh, as one.
    reading.undecided.retain(it => not has_same_row(it, departure))
  } else if not echoed.any(cell => own.has(cell.place)) {
    reading.undecided.push(departure)
  }

  for cell in echoed { reading.forget_owed_in(cell.place.its_repeat()) }
  if departure.end < rug.woven.size { reading.forget_owed_in(own) }

  // Rows that its echo left out come back too, and she may have woven them after all. So the rows
  // are aligned afresh from the repeat before those. But the rows up to another accepted departure
  // stay where they are, or its place could end up ahead of her, to be woven again.
  gaps = echoed.filter(cell => cell.layers.all(layer => layer.rows.is_empty()))
  if gaps.first() is some(gap) {
    before = reading.pins.last_where(pin => pin.place < gap.place)?.place else gap.place
    below = reading.pins.count(pin => pin.place.its_repeat() < before.its_repeat())
    reading.unpin_from(below, rug.accepted.filter(it => it != accepted))
  }

  reading
}

fn has_same_row(first: Departure, second: Departure) -> Bool {
  first.its_repeat() == second.its_repeat() and first.changes.any(it => second.changes.has(it))
}

// Rows that were woven in the stand-in keep their places, though they'll no longer match them. A
// variation or a shift among them is named afresh, since it will differ in more knots.
pub fn before_unswapping(rug: Rug, id: Size) -> Reading {
  plan = Plan(rug)
  first = plan.swaps.first_where(it => it.swap.id == id)?.first else return rug.reading
  if first >= rug.woven.size { return rug.reading }
  var reading = pinned_to(rug, plan, rug.woven.size)
  reading.undecided.retain(it => it.end <= first or it.kind is :repeated | :added | :omitted)
  reading
}

// How the rows are read in this plan.
fn reading_of(rug: Rug, plan: Plan) -> Reading {
  var pins = List<Pin>(), end = 0, left = 0
  for worked in departures.worked_cells(rug, plan) {
    (rows, layers) = (worked.charted, worked.cell.layers)
    pins.grow_by(worked.count, pin_of(worked, plan))
    left = worked.rows.size - worked.count
    if layers.is_empty() and worked.rows == rows { continue }

    // Where rows are extra or missing, the next one is pinned too, so that it isn't drawn in.
    end = if worked.count == 1 and rows.size == 1 { pins.size } else { pins.size + 1 }
  }

  // Any that were pinned to keep them out of an echo stay so.
  pins.truncate(max(end, rug.reading.pins.size))
  owed = plan.unswapped()[..left].list()
  Reading { pins, undecided: departures.find(rug, plan), woven: rug.woven.size, owed }
}

// The reading as it is now, with at least the first `rows` rows pinned.
pub fn pinned_to(rug: Rug, plan: Plan, rows: Size) -> Reading {
  reading = reading_of(rug, plan)
  Reading { ..reading, pins: pins_of(rug, plan).first_items(max(rows, reading.pins.size)) }
}

// One for every woven row.
fn pins_of(rug: Rug, plan: Plan) -> List<Pin> {
  departures.worked_cells(rug, plan).flat_map(it => List.filled(it.count, pin_of(it, plan)))
}

fn pin_of(worked: Worked, plan: Plan) -> Pin {
  place = worked.cell.place
  Pin { place, from_end: plan.from_end(place.its_repeat()) }
}

// For an omission, the woven row at which it begins and the first place that it leaves out.
pub fn gap_of(accepted: Accepted) -> (Int, Pin)? {
  Departure { kind, band, repeat, changes, .. } = accepted.departure
  if kind != :omitted { return none }
  own = try accepted.amendments.first_where(it => not it.is_echo)
  from_end: Size? = if own.reach is :from_end(after) { after } else { none }
  (accepted.departure.start(), Pin { place: Place { band, repeat, row: changes[0].row }, from_end })
}

// These are as rugs have always been saved, with one mark for every pin that isn't firm.
pub data SavedPin { place: Place, from_end: Size?, is_loose: Bool = false }

pub data SavedReading {
  pins: List<SavedPin> = [],
  undecided: List<Departure> = [],
  woven: Size = 0,
  finishing: List<Line>? = none,
}

pub Reading is StandIn {
  fn stand_in(self) -> SavedReading {
    pins = @pins.map(it => SavedPin {
      place: it.place,
      from_end: it.from_end,
      is_loose: it.grip != :firm,
    })

    SavedReading { pins, undecided: @undecided, woven: @woven, finishing: @owed }
  }

  fn from_stand_in(take saved: SavedReading) -> Reading? {
    SavedReading { pins, undecided, woven, finishing: owed } = take saved
    var reading = Reading { undecided, woven, owed }
    for row, it in pins {
      unfirm: Grip = if row == woven - 1 and reading.owed is not none { :doubted } else { :loose }
      grip: Grip = if it.is_loose { unfirm } else { :firm }
      reading.pins.push(Pin { place: it.place, from_end: it.from_end, grip })
    }

    reading
  }
}
