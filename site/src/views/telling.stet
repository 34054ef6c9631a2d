// Puts places, departures, what has been chosen for them and the state of the wool into sentences.
import ../rules/amendments { Change, Choice, Departure }
import ../rules/chart { Place }
import ../rules/design { Design }
import ../rules/matches { Twins }
import ../rules/outlook { Finding }
import ../rules/swaps { Placed }
import ../rules/weighings { Shortage }
import ../rules/wool { Wool }
import ./words

// `repeats` is how often the band is repeated.
pub fn place(at: Place, design: Design, repeats: Int) -> Text {
  (name, rows) = (design.motif_of(at.band).name, design.height_of(at.band))
  if rows == 1 { return "{name}, row {at.repeat + 1} of {repeats}" }
  repeat = if repeats > 1 { " in repeat {at.repeat + 1} of {repeats}" } else { "" }
  "{name}, row {at.row + 1} of {rows}{repeat}"
}

pub fn title(departure: Departure) -> Text {
  extra = (height(departure.changes) - height(departure.charted)).abs()
  rows = if extra == 1 { "A row" } else { "{extra} rows" }
  match departure.kind {
    :repeated => "{rows} repeated"
    :added => "{rows} added"
    :omitted => "{rows} left out"
    :shifted(slide) => {
      side = if slide.by > 0 { "right" } else { "left" }
      "Motif shifted {slide.by.abs().with_noun("knot", "knots")} {side}"
    }
    :varied => "Motif varied in {changed_knots(departure).with_noun("knot", "knots")}"
  }
}

fn height(changes: [Change]) -> Int { changes.sum(change => change.rows.size) }

fn changed_knots(departure: Departure) -> Int {
  charted = departure.charted.flat_map(change => change.rows)
  var knots = 0
  for index, row in departure.changes.flat_map(change => change.rows) {
    if charted.get(index) is some(other) { knots += row.differences(other).size }
  }

  knots
}

pub fn whereabouts(departure: Departure, design: Design) -> Text {
  motif = design.motif_of(departure.band).name
  if departure.kind == :omitted { return "{motif}, before row {departure.first + 1}" }
  "{motif}, {words.row_range(departure.first, departure.end)}"
}

pub table offer(choice: Choice) -> Str {
  :keep   => "Keep"
  :close  => "Echo to close the motif"
  :mirror => "Echo at the far end"
  :always => "Echo in every repeat"
}

table verdict(choice: Choice) -> Str {
  :keep   => "Kept"
  :close  => "Echoed to close the motif"
  :mirror => "Echoed at the far end"
  :always => "Echoed in every repeat"
}

pub fn outcome(choice: Choice, finding: Finding) -> Text {
  places = finding.echoes.map(rows => {
    if rows.first == rows.end {
      "before row {rows.first + 1}"
    } else {
      words.row_range(rows.first, rows.end)
    }
  })

  if places.is_empty() { return "{verdict(choice)}. Nothing ahead changes." }
  more = if places.size > 3 { " and {places.size - 3} more" } else { "" }
  "{verdict(choice)}. Carried into the chart: {places.first_items(3).join(", ")}{more}."
}

pub fn shortage(wool: Wool, short: Shortage, woven: Int) -> Text {
  "{wool.label} is {short.grams.with_commas()} g short, and runs out in row {woven + short.ahead + 1}."
}

pub fn match_name(matched: Twins, design: Design) -> Text {
  "The match of band {matched.band + 1}, {design.motif_of(matched.band).name},"
}

pub fn swap(placed: Placed, total_rows: Int) -> Text {
  change = "{placed.swap.wool.label} becomes {placed.swap.stand_in.noun()}"
  if placed.first >= total_rows { return "{change}, but no rows are left for it." }
  "{change} from row {placed.first + 1}."
}
