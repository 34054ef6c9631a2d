// Puts places, departures, choices, the state of the wool, and the page's questions and notices
// into sentences.
import ../rules/amendments { Accepted, Change, Choice, Departure }
import ../rules/chart { Place }
import ../rules/design { Design }
import ../rules/matches { Twins }
import ../rules/outlook { Finding }
import ../rules/swaps { Placed }
import ../rules/weighings { Shortage }
import ../rules/wool { Wool }
import ./words

// `repeats` is how often the band is repeated.
pub fn place(at: Place, design: Design, repeats: Int) -> Text {
  (name, rows) = (design.motif_of(at.band).name, design.height_of(at.band))
  if rows == 1 { return "{name}, row {at.repeat + 1} of {repeats}" }
  repeat = if repeats > 1 { " in repeat {at.repeat + 1} of {repeats}" } else { "" }
  "{name}, row {at.row + 1} of {rows}{repeat}"
}

pub fn title(departure: Departure) -> Text {
  extra = (height(departure.changes) - height(departure.charted)).abs()
  rows = if extra == 1 { "A row" } else { "{extra} rows" }
  match departure.kind {
    :repeated => "{rows} repeated"
    :added => "{rows} added"
    :omitted => "{rows} left out"
    :shifted(slide) => {
      side = if slide.by > 0 { "right" } else { "left" }
      "Motif shifted {slide.by.abs().with_noun("knot", "knots")} {side}"
    }
    :varied => "Motif varied in {changed_knots(departure).with_noun("knot", "knots")}"
  }
}

fn height(changes: [Change]) -> Int { changes.sum(change => change.rows.size) }

fn changed_knots(departure: Departure) -> Int {
  charted = departure.charted.flat_map(change => change.rows)
  var knots = 0
  for index, row in departure.changes.flat_map(change => change.rows) {
    if charted.get(index) is some(other) { knots += row.differences(other).size }
  }

  knots
}

pub fn whereabouts(departure: Departure, design: Design) -> Text {
  motif = design.motif_of(departure.band).name
  if departure.kind == :omitted { return "{motif}, before row {departure.first + 1}" }
  "{motif}, {words.row_range(departure.first, departure.end)}"
}

pub table offer(choice: Choice) -> Str {
  :keep   => "Keep"
  :close  => "Echo to close the motif"
  :mirror => "Echo at the far end"
  :always => "Echo in every repeat"
}

table verdict(choice: Choice) -> Str {
  :keep   => "Kept"
  :close  => "Echoed to close the motif"
  :mirror => "Echoed at the far end"
  :always => "Echoed in every repeat"
}

pub fn outcome(choice: Choice, finding: Finding) -> Text {
  places = finding.echoes.map(rows => {
    if rows.first == rows.end {
      "before row {rows.first + 1}"
    } else {
      words.row_range(rows.first, rows.end)
    }
  })

  if places.is_empty() { return "{verdict(choice)}. Nothing ahead changes." }
  more = if places.size > 3 { " and {places.size - 3} more" } else { "" }
  "{verdict(choice)}. Carried into the chart: {places.first_items(3).join(", ")}{more}."
}

pub fn shortage(wool: Wool, short: Shortage, woven: Int) -> Text {
  "{wool.label} is {short.grams.with_commas()} g short, and runs out in row {woven + short.ahead + 1}."
}

pub fn swap(placed: Placed, total_rows: Int) -> Text {
  change = "{placed.swap.wool.label} becomes {placed.swap.stand_in.noun()}"
  if placed.first >= total_rows { return "{change}, but no rows are left for it." }
  "{change} from row {placed.first + 1}."
}

pub data Question { title: Text, detail: Text }

pub fn ask_to_echo(finished: Int, ordered: Int) -> Question {
  Question {
    title: "Echo it, and finish at {words.cm(finished)}?",
    detail: "That's {words.against_order(finished - ordered)}. With Keep, the rug would come nearer to it.",
  }
}

pub fn ask_to_unpick(woven: Size, kept: Size) -> Question {
  Question {
    title: "Unpick {words.rows(woven - kept)}?",
    detail: if kept == 0 { "The loom will be empty." } else { "The rug goes back to row {kept}." },
  }
}

pub fn ask_to_replace(name: Str) -> Question {
  Question {
    title: "Take “{name}” off the loom?",
    detail: "The page holds one rug at a time. To come back to this one, cancel and save a copy first.",
  }
}

// Another tab may change the rug while a question is open.
pub const not_echoed = "The rug has changed, so nothing was echoed."
pub const not_unpicked = "The rug has changed, so nothing was unpicked."
pub const not_replaced = "The rug has changed, so it wasn't replaced."

pub fn clash(in_the_way: Accepted, findings: [Finding]) -> Text {
  number = findings.first_where(it => it.accepted == in_the_way)?.number
  name = number.map(it => "departure {it}") else "another departure"
  "That echo clashes with {name}, so nothing was changed. Keep this one, or reconsider that one."
}

// The button that will take back a change to the design.
pub table WayBack | label: Str {
  undo            | "Undo"
  redo            | "Redo"
}

pub fn reopened(count: Int, way_back: WayBack) -> Text {
  choices = count.with_noun("accepted departure", "accepted departures")
  remedy = "{way_back.label} brings {if count == 1 { "it" } else { "them" }} back."
  "The design has changed under {choices}, so decide again. {remedy}"
}

pub const choices_not_back =
  "The woven rows or the choices have changed since, so the reopened choices didn't come back."

// What has become of a match. The first three end it.
pub type Fate = unpicked | ruled_out | redesigned(WayBack) | waiting | back | not_back

pub fn fate(matched: Twins, design: Design, what: Fate) -> Text {
  subject = "The match of band {matched.band + 1}, {design.motif_of(matched.band).name}"
  match what {
    :unpicked => "{subject}, has ended. No row is woven above its twin."
    :ruled_out => "{subject}, has ended. The band can no longer have its twin's repeats."
    :redesigned(way_back) =>
      "{subject}, has ended. The design has changed. {way_back.label} brings it back."
    :waiting => "{subject}, doesn't hold with these rows. It's waiting until it can."
    :back => "{subject}, is back."
    :not_back => "{subject}, didn't come back, since the rug has changed."
  }
}
