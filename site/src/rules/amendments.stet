// Departures from the chart, and what becomes of those that the weaver accepts. Accepting one
// amends the chart, so that the woven rows agree with it again.
import ./chart { Repeat }
import ./design { Design }
import ./slides { Slide }
import ./wool { Row }

pub type Kind = repeated | added | omitted | shifted(Slide) | varied

// The rows that are woven in place of one row of a motif. There are none if it's left out, and
// several if it's repeated.
pub data Change { row: Size, rows: List<Row> }

// A place where the woven rows leave the chart, within one repeat of a band. It covers the woven
// rows from `first` up to but not including `end`. For an omission, that's the row after the gap.
pub data Departure {
  kind: Kind,
  band: Size,
  repeat: Size,
  first: Size,
  end: Size,

  // What the chart had for the rows of the motif that differ, and what was woven for them.
  charted: List<Change>,
  changes: List<Change>,
}

pub fn Departure.its_repeat(self) -> Repeat { Repeat { band: @band, index: @repeat } }

// Orders departures from the bottom of the rug up. An omission may share its row with another.
pub fn Departure.position(self) -> (Size, Size, Size, Size) {
  (@first, @band, @repeat, @changes[0].row)
}

// The first woven row that's among its changes. Those below `first` were woven as charted.
pub fn Departure.start(self) -> Int {
  @first - @changes[0].rows.common_prefix(@charted[0].rows).size
}

// Which repeats of a band an amendment is for. An echo at the far end is counted from the end of
// its band, so that it stays in place when the band is made longer or shorter.
pub type Reach = from_start(Size) | from_end(Size) | onward(Size)

pub table Reach.covers(self, repeat: Int, repeats: Int) -> Bool {
  :from_start(index) | _ | _ => repeat == index
  :from_end(index)   | _ | _ => repeat == repeats - 1 - index
  :onward(index)     | _ | _ => repeat >= index
}

pub data Amendment { band: Size, reach: Reach, changes: List<Change>, is_echo: Bool }

// Whether it's for this repeat of this band, which has `repeats` in all.
pub spec fn Amendment.is_for(self, band: Int, repeat: Int, repeats: Int) -> Bool {
  @band == band and match @reach {
    :from_start(index) => repeat == index
    :from_end(index) => repeat + index + 1 == repeats
    :onward(index) => index <= repeat
  }
}

// Whether each of its changes is for a row of the chart, when its band is at its longest.
spec fn Amendment.has_a_place(self, design: Design) -> Bool {
  most = design.bands.get(@band)?.most() else return false
  (any repeat in 0..most { @is_for(@band, repeat, most) })
    and every change in @changes { change.row < design.drawing_of(@band).size }
}

pub type Choice = keep | close | mirror | always

pub data Accepted { departure: Departure, choice: Choice, amendments: List<Amendment> }

// The position of the woven row just above the highest of these, or 0 if there are none.
pub fn end_of(accepted: [Accepted]) -> Size {
  claim every it in accepted { it.departure.end <= result }

  accepted.map(it => it.departure.end).max() else 0
}

// The amendment that it has for a row of the chart, and the change that this makes there.
pub spec fn Accepted.at(
  self,
  band: Int,
  repeat: Int,
  row: Int,
  repeats: Int,
) -> (Amendment, Change)? {
  amendment = try @amendments.first_where(it => {
    it.is_for(band, repeat, repeats) and it.changes.any(change => change.row == row)
  })

  (amendment, try amendment.changes.first_where(change => change.row == row))
}

// The same choice in a design where the bands have these positions, if all of its own have one.
pub fn Accepted.renumbered(self, positions: [Size?]) -> Accepted? {
  claim if result is some(it) { it.choice == @choice and it.departure.end == @departure.end }

  var moved = copy self
  moved.departure.band = try try positions.get(@departure.band)
  for edit it in moved.amendments { it.band = try try positions.get(it.band) }
  moved
}

// Whether its rows have the design's width, and are for places that the design has. A file could
// hold anything.
pub fn Accepted.fits(self, design: Design) -> Bool {
  claim if result {
    every amendment in @amendments { amendment.has_a_place(design) }
  }

  @departure.fits(design) and @amendments.all(amendment => amendment.fits(design))
}

fn Amendment.fits(self, design: Design) -> Bool {
  claim if result { @has_a_place(design) }

  band = design.bands.get(@band) else return false
  motif = design.motifs.get(band.motif) else return false
  index = match @reach {
    :from_start(index) | :from_end(index) | :onward(index) => index
  }

  prove @is_for(@band, index, band.most()) or @is_for(@band, band.most() - 1 - index, band.most())
  index < band.most()
    and @changes.all(change => change.row < motif.rows.size)
    and all_have_width(@changes, design.width)
}

pub fn Departure.fits(self, design: Design) -> Bool {
  band = design.bands.get(@band) else return false
  motif = design.motifs.get(band.motif) else return false
  rows = @changes.map(change => change.row)
  @first < @end
    and not rows.is_empty()
    and rows.is_sorted()
    and rows.all(row => row < motif.rows.size)
    and rows == @charted.map(change => change.row)
    and all_have_width(@changes, design.width)
    and all_have_width(@charted, design.width)
}

fn all_have_width(changes: [Change], width: Int) -> Bool {
  changes.all(change => wool.all_have_width(change.rows, width))
}
