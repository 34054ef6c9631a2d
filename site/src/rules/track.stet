// The track is what woven rows are aligned with. It's the chart with every band at its longest, and
// with shortcuts past the repeats that a flexible band can do without.
import ./chart { Cell, Line, Place, Repeat }
import ./heights
import ./matches { Twins }
import ./readings { Debt, Pin }
import ./room
import ./rug { Rug }
import ./shortening
import ./swaps { Swap }
import ./wool { Row }

part proofs/track

// How a band lies on the track. Its last `tail` repeats hold or follow an echo, and begin at the
// line `tail_start`. So if the band is shortened, it's the repeats just before those that go.
pub data Stretch { least: Int, most: Int, tail: Int, tail_start: Int }

// The lines from `first` up to but not including `end`.
pub data Window { first: Int, end: Int }

pub fn Window.has(self, line: Int) -> Bool { @first <= line < @end }

// A way to end a band early. `strain` is how much further that leaves it from the design than it
// would be at its longest.
pub data Shortcut { to: Int, strain: Int }

// For each line, `shortcuts` has the line that may be woven instead of it with nothing left out.
// `is_added` says whether it's an extra row that the motif doesn't have.
// `as_tied` has what she wove for it, if it's an accepted departure's, whichever wools were
// swapped. For each woven row that's pinned, `windows` has the lines that it may stand for. The
// `owed` lines come between the top row and the line after the one that it stands for.
pub data Track {
  lines: List<Line>,
  stretches: List<Stretch>,
  shortcuts: List<Shortcut?>,
  is_added: List<Bool>,
  as_tied: List<Row?>,
  windows: List<Window>,
  owed: List<Line>,
  swaps: List<Swap>,
  border: Int,
}

// The numbers of repeats that a band may still end up with.
pub data Span { least: Int, most: Int }

// Whether a band's stretch has just the lengths that its leeway and its amendments allow.
pub spec fn Stretch.is_for(self, rug: Rug, index: Int) -> Bool {
  band = rug.design.bands.get(index) else return false
  room.is_tail(rug, index, @tail)
    and band.least() <= @least <= @most
    and @most == band.most()
    and @tail <= @least
    and every repeats in band.least()..=band.most() {
      (repeats >= @least) == room.has_room(rug, index, repeats, @tail)
    }
}

// Whether a line comes after the repeats that a band can do without.
pub spec fn Track.is_past(self, step: Int, band: Int) -> Bool {
  place = @lines.get(step)?.place else return false
  stretch = @stretches.get(band) else return false
  place.band > band or (place.band == band and place.repeat >= stretch.most - stretch.tail)
}

pub spec fn Track.is_for(self, rug: Rug) -> Bool {
  heights.are_placed(@lines, rug, shortening.longest(rug))
    and @stretches.size == rug.design.bands.size
    and @has_true_tails()
    and every band, stretch in @stretches { stretch.is_for(rug, band) }
}

pub spec fn Track.has_true_tails(self) -> Bool {
  every band, stretch in @stretches {
    every step in 0..@lines.size { (step >= stretch.tail_start) == @is_past(step, band) }
  }
}

pub fn Track.new(rug: Rug) -> Track {
  claim result.is_for(rug)
  claim every line in result.owed { line.row.knots.size == rug.design.width }
  claim if rug.woven.is_empty() or result.lines.is_empty() { result.owed.is_empty() }

  longest = rug.design.bands.map(band => Int(band.most()))
  cells = chart.lay_out(rug, longest)
  lines = chart.lines_of(cells)
  proof heights.lines_are_placed(cells, rug, longest)
  proof heights.are_in_order(lines, rug, longest)
  stretches = List.filled_by(rug.design.bands.size, band => stretch_of(rug, band, lines))
  var shortcuts = List<Shortcut?>.filled(lines.size, none)
  sought = matches.twins_in(rug.design, rug.matches)
  for band, stretch in stretches {
    for repeats in stretch.least..stretch.most {
      from = start_of(lines, Repeat { band, index: repeats - stretch.tail })
      strain = strain_of(rug, sought, band, repeats) - strain_of(rug, sought, band, stretch.most)
      if from < stretch.tail_start {
        shortcuts[from] = Shortcut { to: stretch.tail_start, strain }
      }
    }
  }

  is_added = cells.flat_map(cell => cell.rows.map(row => {
    cell.rows.size > 1 and not rug.design.motif_of(cell.place.band).rows.has(row)
  }))

  var windows = windows_of(rug, lines, stretches)
  debt = if lines.is_empty() { none } else { readings.debt_of(rug) }
  if debt is some(it) { keep_to(it, edit windows, lines, stretches) }

  Track {
    lines,
    stretches,
    shortcuts,
    is_added,
    as_tied: cells.flat_map(cell => tied_for(rug, cell)),
    windows,
    owed: debt?.owed else [],
    swaps: rug.swaps,
    border: rug.design.border(),
  }
}

// This is more than all the bands of a design can be strained.
const unmatching = 1_000_000_000

// Where neighboring bands share rows, the woven ones are divided so as to keep a match if they can.
fn strain_of(rug: Rug, sought: [Twins], band: Int, repeats: Int) -> Int {
  rug.design.strain_of(band, repeats)
    + if matches.allow(sought, band, repeats) { 0 } else { unmatching }
}

fn tied_for(rug: Rug, cell: Cell) -> List<Row?> {
  var tied = List<Row?>.filled(cell.rows.size, none)
  own = cell.own_departure() else return tied
  change =
    rug.accepted[own].departure.changes.first_where(it => it.row == cell.place.row) else return tied
  for line, row in change.rows.first_items(tied.size) { tied[line] = row }
  tied
}

// The last of a debt's woven rows stands for the last line of their place.
fn keep_to(debt: Debt, edit windows: List<Window>, lines: [Line], stretches: [Stretch]) {
  windows.truncate(debt.first + 1)
  window = window_of(debt.pin, lines, stretches, may_go_back: true)
  windows.grow_by(debt.end - windows.size, window)
  edit last = windows[debt.end - 1]
  last.first = max(last.first, last.end - 1)
}

// A row whose pin isn't firm only has to stay below the next whose is, and on its own side of each
// gap that the weaver has accepted. If its band has gone, there may be no line between those, and
// then it shares the next.
fn windows_of(rug: Rug, lines: [Line], stretches: [Stretch]) -> List<Window> {
  pins = rug.reading.pins
  gaps = rug.accepted.filter_map(it => {
    (next_row, gap) = try readings.gap_of(it)
    (next_row, window_of(gap, lines, stretches, may_go_back: false).first)
  })

  var windows = List<Window>(), ceiling = lines.size
  for row, pin in reverse pins {
    var first = 0, floor = 0
    for (next_row, next_line) in gaps {
      if next_row == row + 1 { ceiling = min(ceiling, next_line) }
      if next_row == row { first = max(first, next_line) }
      if next_row <= row { floor = max(floor, next_line) }
    }

    if pin.grip != :firm {
      windows.push(Window { first, end: max(ceiling, floor + 1) })
      continue
    }

    window = window_of(pin, lines, stretches, may_go_back: row > 0 and pins[row - 1] == pin)
    ceiling = window.first
    windows.push(window)
  }

  windows.reversed()
}

// Once one row has reached a place, the others that belong to it may go back over its repeat.
fn window_of(pin: Pin, lines: [Line], stretches: [Stretch], may_go_back: Bool) -> Window {
  Place { band, repeat, row } = pin.place
  on_track = match (pin.from_end, stretches.get(band)) {
    (some(after), some(stretch)) if after < stretch.tail => stretch.most - 1 - after
    else => repeat
  }

  start = start_of(lines, Repeat { band, index: on_track })
  within = lines[start..start_of(lines, Repeat { band, index: on_track + 1 })]
  Window {
    first: if may_go_back { start } else { start + within.count(line => line.place.row < row) },
    end: start + within.count(line => line.place.row <= row),
  }
}

// A band keeps enough repeats to hold all of its amendments.
fn stretch_of(rug: Rug, band: Int, lines: [Line]) -> Stretch {
  claim result.is_for(rug, band)
  claim if chart.is_ascending(lines) {
    is_start(result.tail_start, lines, band, result.most - result.tail)
  }

  most = rug.design.bands[band].most()
  var head = 0, tail = 0
  for position, accepted in rug.accepted {
    invariant 0 <= tail <= most and (tail == 0 or room.needs_tail(rug, band, tail))
    invariant head >= 0 and (head == 0 or room.needs_head(rug, band, head))
    invariant every done in rug.accepted[..position] {
      every it in done.amendments {
        room.head_for(it, band) <= head and min(room.tail_for(it, band), most) <= tail
      }
    }

    for at, amendment in accepted.amendments {
      invariant every it in accepted.amendments[..at] {
        room.head_for(it, band) <= head and min(room.tail_for(it, band), most) <= tail
      }

      if amendment.band != band { continue }
      match amendment.reach {
        :from_start(index) => head = max(head, index + 1)
        :onward(index) => head = max(head, index)
        :from_end(index) => tail = min(max(tail, index + 1), most)
      }
    }
  }

  least = (head + tail).clamp(rug.design.bands[band].least(), most)
  Stretch { least, most, tail, tail_start: start_of(lines, Repeat { band, index: most - tail }) }
}

spec fn is_start(start: Int, lines: [Line], band: Int, repeat: Int) -> Bool {
  every step, line in lines {
    (step >= start)
      == (line.place.band > band or (line.place.band == band and line.place.repeat >= repeat))
  }
}

fn start_of(lines: [Line], repeat: Repeat) -> Int {
  claim if chart.is_ascending(lines) { is_start(result, lines, repeat.band, repeat.index) }

  lines.partition_point(line => line.place.its_repeat() < repeat)
}

// What's left open for each band, once the woven rows have taken the lines in `path`.
pub fn Track.spans(self, path: [Int]) -> List<Span> {
  claim result.size == @stretches.size and every step in path { 0 <= step < @lines.size }
  claim every rug: Rug {
    if @is_for(rug) {
      every band, span in result { span.is_open(rug, self, path, band) }
    }
  }

  var begun = List.filled(@stretches.size, 0)
  for index, step in path {
    invariant every band, count in begun { @has_begun(path[..index], band, count) }

    Place { band, repeat, .. } = @lines[step].place
    if step < @stretches[band].tail_start { begun[band] = max(begun[band], repeat + 1) }
  }

  spans = List.filled_by(@stretches.size, band => {
    stretch = @stretches[band]
    least = max(stretch.least, begun[band] + stretch.tail)
    is_settled = path.last() is some(step) and step >= stretch.tail_start
    Span { least, most: if is_settled { least } else { stretch.most } }
  })

  prove every rug: Rug {
    if @is_for(rug) {
      every band, span in spans { span.is_open(rug, self, path, band) }
    }
  } by {
    if @is_for(rug) {
      prove every band, span in spans { span.is_open(rug, self, path, band) } by {
        span_is_open(rug, self, path, band, begun[band], span)
      }
    }
  }

  spans
}

// Whether a span has just the numbers of repeats that are open.
pub spec fn Span.is_open(self, rug: Rug, track: Track, path: [Int], band: Int) -> Bool {
  every repeats: Int {
    (@least <= repeats <= @most) == shortening.is_open(rug, track, path, band, repeats)
  }
}

// The lines that the woven row at this position may stand for.
pub fn Track.window_for(self, position: Int) -> Window {
  @windows.get(position) else Window { first: 0, end: @lines.size }
}

// The place that a line has if its band is as short as it can be.
pub fn Track.lowest_place(self, step: Int) -> Place {
  place = @lines[step].place
  Stretch { least, most, tail_start, .. } = @stretches[place.band]
  if step < tail_start { place } else { Place { ..place, repeat: place.repeat - (most - least) } }
}

// Where a line of the track is in a chart whose bands have each had `dropped` lines taken out.
pub fn Track.shorten(self, step: Int, dropped: [Int]) -> Int {
  claim if @has_true_tails() and 0 <= step < @lines.size {
    result == step - shortening.lost_below(self, step, dropped, @stretches.size)
  }

  var line = step
  for band, stretch in @stretches {
    if step >= stretch.tail_start { line -= dropped[band] }
  }

  line
}
