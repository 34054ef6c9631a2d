// Helpers for the tests of the rules, with small designs whose answers can be worked out by hand.
import ./amendments { Choice, Departure, Kind }
import ./choices
import ./departures
import ./design { Band, Design, Leeway, Motif, Repeats }
import ./editing { Edit }
import ./gauge { Gauge, Millimeters }
import ./notation
import ./patterns { Pattern }
import ./plan { Plan }
import ./rug { Order, Rug, Step }
import ./wool { Row, Wool }
import ./work { Work }

pub const width = 15

pub fn row(text: Str) -> Row { rows(text)[0] }

// Reads rows that are separated by slashes.
pub fn rows(text: Str) -> List<Row> {
  notation.read_rows(text.replace("/", "\n"), width) catch bad { panic("bad line {bad.line}") }
}

pub fn plain_row(wool: Wool, knots: Size) -> Row { Row { knots: List.filled(knots, wool) } }

pub const hem = rows("15C / 15S / 15M")
pub const ground = row("15R")
pub const wave = rows("5N 5T 5N / 5T 5N 5T")

pub const diamond =
  rows("7I C 7I / 6I CMC 6I / 5I CMSMC 5I / 4I CMSSSMC 4I / 5I CMSMC 5I / 6I CMC 6I / 7I C 7I")

pub const blue_tip = [row("7I N 7I")] + diamond[1..]

// A hem, two diamonds, two waves (1 to 4), three rows of ground (1 to 6), and then the same back
// again without the ground. That's 45 rows.
pub fn sampler() -> Design {
  motifs: List<Motif> = [
    Motif { name: "Hem", rows: hem },
    Motif { name: "Diamond", rows: diamond },
    Motif { name: "Wave", rows: wave },
    Motif { name: "Ground", rows: [ground] },
  ]

  bands: List<Band> = [
    Band { id: 0, motif: 0, repeats: 1 },
    Band { id: 1, motif: 1, repeats: 2 },
    Band { id: 2, motif: 2, repeats: 2, leeway: Leeway { least: 1, most: 4 } },
    Band { id: 3, motif: 3, repeats: 3, leeway: Leeway { least: 1, most: 6 } },
    Band { id: 4, motif: 2, repeats: 2, leeway: Leeway { least: 1, most: 4 }, is_flipped: true },
    Band { id: 5, motif: 1, repeats: 2, is_flipped: true },
    Band { id: 6, motif: 0, repeats: 1, is_flipped: true },
  ]

  Design(width, motifs, bands) catch flaw { panic("{flaw.message}") }
}

// The sampler on the loom, with rows that are planned to be 1 cm each.
pub fn rug_with(woven: [Row], ordered: Millimeters = 450) -> Rug {
  planned = Gauge { rows: 10, length: 100 }
  var made = Rug(Order { name: "Sampler", length: ordered, planned }, sampler())
  made.weave(woven) catch refusal { panic("{refusal.message}") }
  made
}

// A new Azilal rug with the usual settings. Its River is rows 38..50 of these, and its first two
// repeats of the lozenges are 12..25 and 25..38.
pub const azilal = Pattern.azilal.design(51).rows()

pub fn azilal_rug(woven: [Row]) -> Rug {
  order = Order { name: "Azilal", length: 1860, planned: Gauge { rows: 10, length: 120 } }
  var made = Rug(order, Pattern.azilal.design(51))
  made.weave(woven) catch refusal { panic("{refusal.message}") }
  made
}

// Puts one wool for another, in the columns from `from` up to but not including `to`.
pub fn recolored(rows: [Row], was: Wool, now: Wool, from: Int = 0, to: Int = 51) -> List<Row> {
  rows.map(it => Row {
    knots: List.filled_by(it.knots.size, column => {
      if from <= column < to and it.knots[column] == was { now } else { it.knots[column] }
    }),
  })
}

// What the weaver sees of a departure: its kind and its rows.
pub fn card_of(departure: Departure) -> (Kind, Int, Int) {
  (departure.kind, Int(departure.first), Int(departure.end))
}

pub fn cards_of(rug: Rug) -> List<(Kind, Int, Int)> { departures.find(rug, Plan(rug)).map(card_of) }

// `card` counts the undecided ones from 0, at the bottom of the rug.
pub fn decide(edit rug: Rug, choice: Choice, card: Int = 0) {
  plan = Plan(rug)
  offers = choices.offered(rug, plan, departures.find(rug, plan)[card])
  rug.accept(offers.first_where(it => it.choice == choice) else panic("not offered"))
}

// An empty loom of 1 cm rows, for a rug that's ordered as long as it's designed.
pub fn rug_for(design: Design) -> Rug {
  Rug(Order { ..rug_with([]).order, length: 10 * design.rows().size }, design)
}

// That rug, with one band for each of these.
pub fn rug_of(bands: [(List<Row>, Repeats, Leeway?)]) -> Rug {
  var motifs = List<Motif>(), drawn = List<Band>()
  for id, (motif, repeats, leeway) in bands {
    motifs.push_unique(Motif { name: "Motif", rows: motif })
    index = motifs.find_where(it => it.rows == motif) else panic("it was just added")
    drawn.push(Band { id, motif: index, repeats, leeway })
  }

  rug_for(Design(width, motifs, drawn) catch flaw { panic("{flaw.message}") })
}

pub fn from_to(least: Repeats, most: Repeats) -> Leeway? { Leeway { least, most } }

// Follows the chart to its end, a row at a time.
pub fn expect_to_hold_still(take rug: Rug) {
  rows = Plan(rug).remaining_rows()
  for index, row in rows {
    rug.weave([row])
    expect Plan(rug).remaining_rows() == rows[index + 1..]
  }
}

// A new Beni Ourain with a wrong knot in its middle repeat, whose echo at the far end needs
// another.
pub fn slipped_beni_ourain() -> Rug {
  var made = beni_ourain_rug(0)
  var woven = made.design.rows()[..72].list()
  woven[69].knots[20] = :madder
  made.weave(woven) catch refusal { panic("{refusal.message}") }
  made
}

// Swaps a wool from a row, which is counted from 1 as on the page.
pub fn swap_from(edit rug: Rug, number: Int, was: Wool, now: Wool) {
  rug.swap(was, now, number - 1)
}

// The number of the row where each swap starts, in the order that they apply.
pub fn starts_of(rug: Rug) -> List<Int> { Plan(rug).swaps.map(it => it.first + 1) }

// How many knots of each of these wools are still to be tied.
pub fn knots_left(rug: Rug, wools: [Wool]) -> List<Int> {
  remaining = Plan(rug).remaining_rows()
  wools.map(wool => remaining.sum(it => it.knots.count(knot => knot == wool)))
}

pub fn follow(edit rug: Rug, count: Size) {
  rug.weave(Plan(rug).remaining_rows().first_items(count))
}

// A new Beni Ourain with the usual settings, and its first rows woven as charted.
pub fn beni_ourain_rug(woven: Size) -> Rug {
  order = Order { name: "Beni Ourain", length: 1668, planned: Gauge { rows: 10, length: 120 } }
  var made = Rug(order, Pattern.beni_ourain.design(51))
  made.weave(made.design.rows()[..woven]) catch refusal { panic("{refusal.message}") }
  made
}

pub fn edit_design(edit rug: Rug, change: Edit) -> Step {
  Work.redesign(editing.apply(rug.design, change)).carry_out(edit rug)
}

// Matches a band, which is counted from 1 as on the page.
pub fn match_band(edit rug: Rug, number: Int) { rug.match_band(rug.design.bands[number - 1].id) }

// The number of each matched band, with its twin's and their repeats.
pub fn matches_of(rug: Rug) -> List<(Int, Int, Int)> {
  plan = Plan(rug)
  plan.matched.map(it => (it.band + 1, it.twin + 1, plan.counts[it.band]))
}
