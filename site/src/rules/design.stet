// A rug's design is a list of bands, each of which repeats one motif. Bands and rows are both
// listed in the order that they're woven, which on the loom is from the bottom up.
import ./slides { widest_shift }
import ./wool { Row }

pub const min_width = 15
pub const max_width = 160
pub const max_repeats = 60

// The most rows that a design can have, with every flexible band at its longest.
pub const max_rows = 1000

pub type Width = Int where min_width <= it <= max_width, "A row can have from 15 to 160 knots."
pub type Repeats = Int where 1 <= it <= max_repeats, "A motif can be woven from 1 to 60 times."

pub data Motif { name: Text, rows: List<Row> }

// The fewest and the most times that a flexible band may repeat its motif.
pub data Leeway { least: Repeats, most: Repeats }

// `motif` is a position among the design's motifs. A band is flexible if it has a leeway.
pub data Band {
  id: Int,
  motif: Size,
  repeats: Repeats,
  is_flipped: Bool = false,
  leeway: Leeway? = none,
}

pub fn Band.least(self) -> Repeats { @leeway?.least else @repeats }
pub fn Band.most(self) -> Repeats { @leeway?.most else @repeats }

pub type Design {
  pub readonly width: Width,
  pub readonly motifs: List<Motif>,
  pub readonly bands: List<Band>,
}
  claim every motif in @motifs {
    motif.rows.size > 0 and wool.all_have_width(motif.rows, @width)
  }
  claim @bands.size > 0
  claim every band in @bands {
    band.motif < @motifs.size and band.least() <= band.repeats <= band.most()
  }

pub table Flaw   | message: Str {
  no_bands       | "A design needs at least one band."
  empty_motif    | "A motif needs at least one row."
  uneven_rows    | "Every row has to have the same number of knots."
  missing_motif  | "A band uses a motif that isn't there."
  outside_leeway | "A band's repeats have to lie between its fewest and its most."
  shared_id      | "Two bands have the same id."
  too_long       | "A design can have up to 1,000 rows, with its flexible bands at their longest."
}

// Every design is made here, and so is every change to one.
pub fn Design.new(width: Width, take motifs: List<Motif>, take bands: List<Band>) -> Design {
  claim if succeeds {
    result.width == width and result.motifs == motifs and result.bands == bands
  }

  if bands.is_empty() { fail Flaw.no_bands }
  if motifs.any(motif => motif.rows.is_empty()) { fail Flaw.empty_motif }
  if not motifs.all(motif => wool.all_have_width(motif.rows, width)) { fail Flaw.uneven_rows }
  if bands.any(band => band.motif >= motifs.size) { fail Flaw.missing_motif }
  if not bands.all(band => band.least() <= band.repeats <= band.most()) { fail Flaw.outside_leeway }
  if Set.of(bands.map(band => band.id)).size < bands.size { fail Flaw.shared_id }
  if bands.sum(band => band.most() * motifs[band.motif].rows.size) > max_rows { fail Flaw.too_long }
  Design { width, motifs, bands }
}

pub fn Design.motif_of(self, band: Int) -> read Motif { @motifs[@bands[band].motif] }

// The number of rows in one repeat of a band.
pub fn Design.height_of(self, band: Int) -> Size { @motif_of(band).rows.size }

// How far a band is from the design if it's repeated this often. It's squared, so that a change is
// shared out between the flexible bands.
pub fn Design.strain_of(self, band: Int, repeats: Int) -> Int {
  change = repeats - @bands[band].repeats
  change * change * @height_of(band)
}

// One repeat of a band, as the weaver sees it on the drawing.
pub spec fn Design.drawing_of(self, band: Int) -> [Row] {
  Band { motif, is_flipped, .. } = @bands.get(band) else return []
  if is_flipped { @motifs[motif].rows.reversed() } else { @motifs[motif].rows }
}

// A row of a band's motif, counted in the order that the band weaves them.
pub fn Design.row_of(self, band: Int, row: Int) -> read Row {
  claim @drawing_of(band).get(row) == result

  @motif_of(band).rows[if @bands[band].is_flipped { @height_of(band) - 1 - row } else { row }]
}

// One repeat of a band.
pub fn Design.rows_of(self, band: Int) -> List<Row> {
  claim result == @drawing_of(band)

  List.filled_by(@height_of(band), row => @row_of(band, row))
}

// The whole rug as it was drawn.
pub fn Design.rows(self) -> List<Row> {
  var rows = List<Row>()
  for index, band in @bands { rows.append(@rows_of(index).repeat(band.repeats)) }
  rows
}

// The number of knots at each side that are the same all the way up the rug. A stripe on the inside
// of those is ground, and not border, if it's wider than any shift.
pub fn Design.border(self) -> Int {
  rows = @motifs.flat_map(motif => motif.rows)
  still = wool.still_columns(rows)
  edge = min(still.find(false) else 0, still.reversed().find(false) else 0)
  innermost = Row { knots: rows[0].knots[..edge] }.runs().last() else return 0
  if innermost.count > widest_shift { innermost.start } else { edge }
}

// The band that answers this one from the other end of the rug. Among the bands that share a motif,
// the first is paired with the last, and so on inward. One that's left over is its own twin.
pub fn Design.twin_of(self, band: Int) -> Int {
  motif = @bands[band].motif
  sharing = List.filled_by(@bands.size, index => index).filter(it => @bands[it].motif == motif)
  sharing[sharing.size - 1 - sharing.count(other => other < band)]
}

// The position of the first band that isn't as it was in another design, if there is one. A motif's
// name and its place among the motifs don't count.
pub fn Design.first_change_from(self, before: Design) -> Size? {
  for index, band in @bands {
    was = before.bands.get(index) else return index
    is_same = (band.id, band.repeats, band.leeway) == (was.id, was.repeats, was.leeway)
      and @rows_of(index) == before.rows_of(index)
    if not is_same { return index }
  }

  if @bands.size < before.bands.size { @bands.size } else { none }
}

// The position that each band has in another design, unless it has been removed or moved. Of two
// bands that have changed places, the one that passed more was moved, and both were if neither did.
pub fn Design.positions_in(self, after: Design) -> List<Size?> {
  positions = @bands.map(band => after.bands.find_where(it => it.id == band.id))
  passed = List.filled_by(positions.size, band => {
    List.filled_by(positions.size, other => other).filter(other => {
      positions[band] is some(ours)
        and positions[other] is some(theirs)
        and (band < other) != (ours < theirs)
    })
  })

  List.filled_by(positions.size, band => {
    if passed[band].any(other => passed[other].size <= passed[band].size) {
      none
    } else {
      positions[band]
    }
  })
}

pub data SavedDesign { width: Width, motifs: List<Motif>, bands: List<Band> }

pub Design is StandIn {
  fn stand_in(self) -> SavedDesign {
    SavedDesign { width: @width, motifs: @motifs, bands: @bands }
  }

  fn from_stand_in(take saved: SavedDesign) -> Design? {
    Design(saved.width, saved.motifs, saved.bands) catch _ { return none }
  }
}
