// How the woven rows were read when the weaver last made or took back a choice. A choice changes
// the chart that they're aligned with, so without this it could change what they're taken to be.
import ./align
import ./amendments { Accepted, Departure }
import ./chart { Line, Place }
import ./departures { Worked }
import ./plan { Plan }
import ./rug { Rug }
import ./swaps { Known }
import ./track { Track }
import ./wool { Row }

// The place that a woven row belongs to. `from_end` is there if its repeat was one of those that
// are counted from the end of their band. A loose pin holds nothing, so its row is read afresh.
pub data Pin { place: Place, from_end: Size?, is_loose: Bool = false }

pub data Reading {
  // One for each row, up to the last that departs from the design. Those above it may yet turn out
  // to be the end of one band or the start of the next.
  pins: List<Pin> = [],

  // The cards that were open, and how many rows there were.
  undecided: List<Departure> = [],
  woven: Size = 0,

  // The lines that were left to weave before she got past the top row's place. There are some if
  // she had gone back over rows, and was partway through weaving them again.
  finishing: List<Line>? = none,
}

// While the top row's card is open, the chart goes on from the end of its place. The woven rows
// from `first` up to but not including `end` belong there, and the `owed` lines are still to come.
pub data Hold { first: Int, end: Int, owed: List<Line> }

// It lasts for as long as she weaves the lines that were left. Those could come from a file.
pub fn hold_of(rug: Rug) -> Hold? {
  claim if result is some(hold) {
    not rug.woven.is_empty() and every line in hold.owed { line.row.knots.size == rug.design.width }
  }

  Reading { pins, undecided, woven, .. } = rug.reading
  finishing = try rug.reading.finishing
  top = try pins.get(woven - 1)
  if top.is_loose or woven > rug.woven.size or not undecided.any(it => it.end == woven) {
    return none
  }

  do_fit = finishing.all(line => {
    line.row.knots.size == rug.design.width
      and line.place.band < rug.design.bands.size
      and line.place.is_with(top.place)
      and line.place <= top.place
  })

  since = rug.woven[woven..].first_items(finishing.size)
  if not do_fit { return none }
  for offset, row in since {
    charted = Known(rug.swaps, woven + offset).versions(finishing[offset].row, top.place, top.place)
    if not charted.has(row) { return none }
  }

  Hold { first: woven - 1, end: woven + since.size, owed: finishing[since.size..] }
}

// The reading to keep, and one that pins every row, in case that lets the echo take in woven ones.
pub fn before_accepting(rug: Rug, accepted: Accepted) -> (Reading, Reading) {
  plan = Plan(rug)
  var reading = reading_of(rug, plan)
  reading.undecided.retain(it => it != accepted.departure)
  Departure { kind, band, repeat, .. } = accepted.departure
  if kind is :shifted(_) { reading.let_chart_finish(Place { band, repeat, row: 0 }) }
  (reading, Reading { ..reading, pins: pins_of(rug, plan) })
}

// Whether rows that were woven before the latest choice could be read as its echo. That can happen
// where the echo looks like the rows that follow the design, as a doubled row does in a plain band.
// Every reading counts, since the next measurement may favor another.
pub fn has_woven_echo(rug: Rug) -> Bool {
  latest = rug.accepted.last() else return false
  unpinned = rug.woven[rug.reading.pins.size..]
  echoed = latest.amendments.filter(it => it.is_echo).flat_map(it => it.changes)

  // The rows are slow to align, and most echoes are like none of them.
  if rug.swaps.all(it => it.woven >= rug.woven.size)
      and not echoed.any(change => change.rows.size != 1 or unpinned.has(change.rows[0])) {
    return false
  }

  cells = chart.lay_out(rug, rug.design.bands.map(band => Int(band.most())))
  lowest = cells.first_where(cell => cell.echoes(rug.accepted.size - 1))?.place else return false
  track = Track(rug)
  align.best_paths(track, rug.woven)
    .any(path => path.any(step => track.lines[step].place >= lowest))
}

pub fn before_reconsidering(rug: Rug, accepted: Accepted) -> Reading {
  plan = Plan(rug)
  var reading = reading_of(rug, plan)
  position = rug.accepted.find(accepted) else return reading
  echoed = departures.worked_cells(rug, plan).map(it => it.cell).filter(it => it.echoes(position))

  // Its card comes back as it was, unless she has since carried it further up its own motif.
  departure = accepted.departure
  own = Place { band: departure.band, repeat: departure.repeat, row: 0 }
  if reading.undecided.any(it => has_same_row(it, departure)) {
    // Its swap has been removed, so its rows have a card already. They're named afresh, as one.
    reading.undecided.retain(it => not has_same_row(it, departure))
  } else if not echoed.any(cell => cell.place.is_with(own)) {
    reading.undecided.push(departure)
  }

  for cell in echoed { reading.let_chart_finish(cell.place) }
  if departure.end < rug.woven.size { reading.let_chart_finish(own) }

  // Rows that its echo left out come back too, and she may have woven them after all. So the rows
  // are aligned afresh from the repeat before those. But the rows up to another accepted departure
  // stay where they are, or its place could end up ahead of her, to be woven again.
  gaps = echoed.filter(cell => cell.layers.all(layer => layer.rows.is_empty()))
  if gaps.first() is some(gap) {
    before = reading.pins.last_where(pin => pin.place < gap.place)?.place else gap.place
    below = reading.pins.count(pin => pin.place < Place { ..before, row: 0 })
    decided = rug.accepted.filter(it => it != accepted).map(it => Int(it.departure.end)).max()
    reading.pins.truncate(max(below, decided else 0))
  }

  reading
}

fn has_same_row(first: Departure, second: Departure) -> Bool {
  (first.band, first.repeat) == (second.band, second.repeat)
    and first.changes.any(it => second.changes.has(it))
}

// Rows that were woven in the stand-in keep their places, though they'll no longer match them. A
// variation or a shift among them is named afresh, since it will differ in more knots.
pub fn before_unswapping(rug: Rug, id: Size) -> Reading {
  plan = Plan(rug)
  first = plan.swaps.first_where(it => it.swap.id == id)?.first else return rug.reading
  if first >= rug.woven.size { return rug.reading }
  var reading = pinned_to(rug, plan, rug.woven.size)
  reading.undecided.retain(it => it.end <= first or it.kind is :repeated | :added | :omitted)
  reading
}

// The lines that were left are out of date once their repeat is meant to be woven differently.
fn Reading.let_chart_finish(edit self, changed: Place) {
  if @finishing?.any(line => line.place.is_with(changed)) == true { @finishing = none }
}

fn reading_of(rug: Rug, plan: Plan) -> Reading {
  var pins = List<Pin>(), end = 0, left = 0
  for worked in departures.worked_cells(rug, plan) {
    (rows, layers) = (worked.charted, worked.cell.layers)
    pins.grow_by(worked.count, pin_of(worked, plan))
    left = worked.rows.size - worked.count
    if layers.is_empty() and worked.rows == rows { continue }

    // Where rows are extra or missing, the next one is pinned too, so that it isn't drawn in.
    end = if worked.count == 1 and rows.size == 1 { pins.size } else { pins.size + 1 }
  }

  // Any that were pinned to keep them out of an echo stay so.
  pins.truncate(max(end, rug.reading.pins.size))
  finishing = plan.unswapped()[..left].list()
  Reading { pins, undecided: departures.find(rug, plan), woven: rug.woven.size, finishing }
}

// The reading as it is now, with at least the first `rows` rows pinned.
pub fn pinned_to(rug: Rug, plan: Plan, rows: Size) -> Reading {
  reading = reading_of(rug, plan)
  Reading { ..reading, pins: pins_of(rug, plan).first_items(max(rows, reading.pins.size)) }
}

// One for every woven row.
fn pins_of(rug: Rug, plan: Plan) -> List<Pin> {
  departures.worked_cells(rug, plan).flat_map(it => List.filled(it.count, pin_of(it, plan)))
}

fn pin_of(worked: Worked, plan: Plan) -> Pin {
  place = worked.cell.place
  Pin { place, from_end: plan.from_end(place.band, place.repeat) }
}

// For an omission, the woven row at which it begins and the first place that it leaves out.
pub fn gap_of(accepted: Accepted) -> (Int, Pin)? {
  Departure { kind, band, repeat, changes, .. } = accepted.departure
  if kind != :omitted { return none }
  own = try accepted.amendments.first_where(it => not it.is_echo)
  from_end: Size? = if own.reach is :from_end(after) { after } else { none }
  (accepted.departure.start(), Pin { place: Place { band, repeat, row: changes[0].row }, from_end })
}

// Rows that leave the chart may show that an undecided slip in what was the top row was something
// else, unless a departure that has been accepted rests on that row too, or she has finished it.
pub fn may_reread_top_row(rug: Rug, next_rows: [Row]) -> Bool {
  Reading { pins, undecided, woven, .. } = rug.reading
  pins.get(woven - 1)?.is_loose == false
    and not (hold_of(rug) is some(hold) and hold.end > woven and hold.owed.is_empty())
    and undecided.any(it => it.end == woven)
    and not rug.accepted.any(it => it.departure.end == woven)
    and not Plan(rug).remaining_rows().starts_with(next_rows)
}

pub fn Reading.free_top_row(edit self) {
  @pins.truncate(@woven)
  @pins[@woven - 1].is_loose = true
}

// For when the rows that freed it turn out to follow the chart. A pin that a new design has
// loosened has no `finishing`, and stays loose.
pub fn Reading.hold_top_row(edit self) {
  if @finishing is not none and edit @pins.get(@woven - 1) is some(pin) { pin.is_loose = false }
}

// Keeps each pin with its band, which is given one of these positions or else has gone.
pub fn Reading.renumber(edit self, positions: [Size?]) {
  for edit pin in @pins {
    if positions.get(pin.place.band) is some(some(band)) {
      pin.place.band = band
    } else {
      pin.is_loose = true
    }
  }
}

// A new design may have been drawn to suit the woven rows. So they're read afresh from the band
// before the first that has changed, apart from those of the choices that stand. Even those are if
// they're counted from the end of that band, and it may have been resized.
pub fn Reading.loosen(edit self, first_changed: Size, accepted: [Accepted], is_resized: Bool) {
  @undecided.retain(it => it.band + 1 < first_changed)
  if @pins.any(pin => pin.place.band + 1 >= first_changed) { @finishing = none }
  held = accepted.map(it => (it.departure.start(), it.departure.end))
  for row, edit pin in @pins {
    if pin.place.band + 1 < first_changed { continue }
    has_moved = is_resized and pin.place.band == first_changed and pin.from_end is not none
    if has_moved or not held.any(((start, end)) => start <= row < end) { pin.is_loose = true }
  }
}

// The choices whose own rows of the chart aren't the ones that their woven rows are read as.
pub fn misplaced(rug: Rug) -> List<Accepted> {
  if rug.accepted.is_empty() { return [] }
  plan = Plan(rug)
  worked = departures.worked_cells(rug, plan)
  var found = List<Accepted>()
  for index, accepted in rug.accepted {
    lowest = plan.cells.find_where(cell => cell.has_rows_of(index)) else continue
    highest = plan.cells.find_last_where(cell => cell.has_rows_of(index)) else lowest
    Departure { kind, first, end, .. } = accepted.departure

    // Rows that were woven for a band that has gone may have nowhere to be but among a choice's
    // own, or after its gap. The track keeps any others below that.
    is_in_place = worked.get(highest) is some(top)
      and worked[lowest].start <= first
      and (kind == :omitted or end <= top.start + top.count)
    if not is_in_place { found.push(accepted) }
  }

  found
}

// Forgets all but the first `kept` rows.
pub fn Reading.truncate(edit self, kept: Size) {
  @pins.truncate(kept)
  @undecided.retain(it => it.end <= kept)
  if kept < @woven { (@woven, @finishing) = (kept, none) }
}
