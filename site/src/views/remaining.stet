// The redrawn chart, band by band from the next row to the last, to read at the loom or to print.
import fields
import icons { Icon }
import extra/data_table
import ../rules/chart { Line }
import ../rules/notation
import ../workshop
import ./knots { Knots }
import ./matching { MatchMark, Matching }
import ./telling
import ./words

live design = workshop.rug.design

pub view Remaining() {
  live bands = remaining_bands()

  if @bands.is_empty() {
    <p class="empty">"No rows remain."</p>
    if not workshop.rug.matches.is_empty() { <Matching/> }
  } else {
    <header class="row">
      <p class="lead">
        "{words.rows(workshop.plan.remaining().size)} to go. Only flexible bands are made longer or shorter, and only by whole motifs."
      </p>
      <button class="small screen-only" on.click={Window.print()}>
        <Icon name={icons.printer}/>"Print"
      </button>
    </header>
    <Adjustments/>
    <Matching/>
    <small class="muted">"Rows are written from left to right. {words.wool_key()}"</small>
    <SwapMarks first={0} end={workshop.rug.woven.size}/>
    for band in @bands key band.index { <BandChart band={band}/> }
  }
}

// `first` is the position of its first line in the finished rug.
data BandAhead { index: Int, first: Int, lines: List<Line> }

fn remaining_bands() -> List<BandAhead> {
  var bands = List<BandAhead>(), first = workshop.rug.woven.size
  for lines in workshop.plan.remaining().chunks_by(line => line.place.band) {
    bands.push(BandAhead { index: lines[0].place.band, first, lines })
    first += lines.size
  }

  bands
}

pub data Adjustment { band: Text, designed: Int, redrawn: Int, rows: Int }
pub Adjustment is fields.Fields

const columns = [
  data_table.column("band", "Flexible band", sortable: false),
  data_table.column("designed", "Repeats", sortable: false, numeric: true),
  data_table.column("redrawn", "Now", sortable: false, numeric: true),
  data_table.column("rows", "Rows", sortable: false, numeric: true),
]

fn adjustments() -> List<Adjustment> {
  var found = List<Adjustment>()
  for index, band in @design.bands {
    if band.leeway is none { continue }
    redrawn = workshop.plan.counts[index]
    is_ahead = workshop.plan.remaining().any(line => line.place.band == index)
    found.push(Adjustment {
      band: "{index + 1}. {@design.motif_of(index).name}{if is_ahead { "" } else { " (woven)" }}",
      designed: band.repeats,
      redrawn,
      rows: chart.band_height(workshop.rug, index, redrawn)
        - chart.band_height(workshop.rug, index, band.repeats),
    })
  }

  found
}

view Adjustments() {
  live table = data_table.table(adjustments(), it => it.band, columns)

  <data_table.Table
    table={@table}
    label="Flexible bands"
    cards={false}
    empty="No band is marked flexible, so the length can't be adjusted."
  >
    view cell(it, field) {
      if field == "rows" and it.rows != 0 {
        <strong>
          if it.rows > 0 { "+{it.rows}" } else { "−{-it.rows}" }
        </strong>
      } else {
        "{@table.cell_text(it, field)}"
      }
    }
  </data_table.Table>
  if @table.page_count > 1 { <data_table.Footer table={@table}/> }
}

view BandChart(band: BandAhead) {
  height = band.lines.size

  <section id="band-{band.index + 1}">
    <h2>
      "{band.index + 1}. {@design.motif_of(band.index).name} "
      <small>{words.row_range(band.first, band.first + height)}</small>
    </h2>
    <MatchMark band={band.index}/>
    <div class="easel">
      <div style.--knots="{@design.width}">
        <svg class="swatch" viewBox="-2.5 0 {@design.width + 3}.5 {height}" aria-hidden="true">
          <Knots rows={band.lines.map(line => line.row)}/>
          for offset in 0..height {
            <text x="-.4" y="{height - 1 - offset}.78">"{band.first + offset + 1}"</text>
            if starts_swap(band.first + offset) {
              <path class="swap-start" d="M0 {height - offset}h{@design.width}.5"/>
            }
          }
        </svg>
      </div>
    </div>
    <Instructions band={band}/>
  </section>
}

fn starts_swap(position: Int) -> Bool { workshop.plan.swaps.any(it => it.first == position) }

// The swaps that start in the rows from `first` up to but not including `end`.
view SwapMarks(first: Int, end: Int) {
  for index, placed in workshop.plan.swaps key index {
    if first <= placed.first < end {
      <p class="swap">{telling.swap(placed, workshop.plan.total_rows())}</p>
    }
  }
}

// Rows that are the same share an instruction, up to the start of a swap.
fn BandAhead.starts_instruction(self, offset: Int) -> Bool {
  offset == 0 or @lines[offset - 1].row != @lines[offset].row or starts_swap(@first + offset)
}

fn BandAhead.rows_sharing(self, offset: Int) -> Int {
  var end = offset + 1
  while end < @lines.size and not @starts_instruction(end) { end += 1 }
  end - offset
}

view Instructions(band: BandAhead) {
  <ol>
    for offset, line in band.lines key offset {
      if not band.starts_instruction(offset) { continue }
      (first, same) = (band.first + offset, band.rows_sharing(offset))
      if starts_swap(first) {
        <li class="marks"><SwapMarks first={first} end={first + 1}/></li>
      }
      <li>
        <span>{words.number_range(first, first + same)}</span>
        <code>{notation.write(line.row)}</code>
        if line.is_amended { <span class="badge">"carried"</span> }
      </li>
    }
  </ol>
}
