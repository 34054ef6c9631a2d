// Undo and Redo, and the choices that a change to the design reopens.
import test_tabs { BrowserTab, css, open_tab }
import ./controls { Drafting, busy_rug }
import ./page_helpers {
  choose, drawn_rows, enter, figures, go_to, knots_of, measure, open_with, outcomes,
  press_in_design,
}
import ./rules/helpers { azilal, azilal_rug, decide, recolored }
import ./rules/plan { Plan }
import ./rules/sample
import ./rules/wool { Row }

with test_tabs

test "Undo brings back an echo that's half woven" {
  blue = recolored(azilal[12..25], :madder, :nila, from: 18, to: 33)
  var rug = azilal_rug(azilal[..12] + blue + azilal[25..44])
  decide(edit rug, :mirror)
  rug.weave(Plan(rug).remaining_rows()[..136 - 44])
  tab = open_with(rug)
  press_in_design(tab, ["Motifs"])
  tab.type("Motif", "Lozenges")
  tab.press_in("The motif's knots", "r")
  expect outcomes(tab).is_empty() and knots_of(tab, "Nila blue") is none

  press_in_design(tab, ["Undo"])
  expect outcomes(tab) == ["Echoed at the far end. Carried into the chart: rows 137–141."]
  expect tab.count(css(".finding")) == 1
  expect knots_of(tab, "Nila blue") == "16" and knots_of(tab, "Madder") == "115"
}

const both: List<Text> = [
  "Echoed at the far end. Carried into the chart: rows 124–132.",
  "Kept. Nothing ahead changes.",
]

const not_back =
  "The woven rows or the choices have changed since, so the reopened choices didn't come back."

// The sample with another slip in its Lozenges. Removing those reopens the choices for both.
fn without_lozenges() -> BrowserTab {
  var rows = sample.half_woven().woven
  rows[30].knots[4] = :olive
  var rug = azilal_rug(rows)
  rug.measure(942)
  tab = open_with(rug)
  choose(tab, 2, "Echo at the far end")
  choose(tab, 3, "Keep")
  expect outcomes(tab) == both
  press_in_design(tab, ["Remove band 3"])
  expect tab.is_visible(
    "The design has changed under 2 accepted departures, so decide again. Undo brings them back."
  )
  expect outcomes(tab).is_empty()
  tab
}

test "Undo brings choices back through several steps, and Redo reopens them" {
  tab = without_lozenges()
  press_in_design(tab, ["Add a band", "Undo", "Undo"])
  expect outcomes(tab) == both
  press_in_design(tab, ["Redo"])
  expect outcomes(tab).is_empty()
  press_in_design(tab, ["Undo"])
  expect outcomes(tab) == both and not tab.is_visible(not_back)
}

test "once another row is woven, Undo takes back the design alone, and says so" {
  tab = without_lozenges()
  go_to(tab, "Weave")
  tab.click("Add row 74")
  woven = drawn_rows(tab, "#loom-rug")[..74]
  press_in_design(tab, ["Undo"])
  expect tab.is_visible(not_back) and outcomes(tab).is_empty()
  expect drawn_rows(tab, "#design-rug") == sample.half_woven().design.rows()
  expect drawn_rows(tab, "#loom-rug").starts_with(woven) and figures(tab)[1].starts_with("74 of")
}

test "a measurement and a new order stay, and don't stop the choices from coming back" {
  tab = without_lozenges()
  measure(tab, "95")
  go_to(tab, "Design")
  enter(tab, "Ordered length (cm)", "187")
  tab.click("Undo")
  expect tab.value("Ordered length (cm)") == "187" and tab.is_visible("Last: 95 cm at row 73")
  expect outcomes(tab) == both
}

// The cards, the rug as it will be finished, and the wool.
fn sight(tab: BrowserTab) -> (List<Text>, List<Row>, List<Text>) {
  go_to(tab, "Departures")
  cards = tab.texts(css(".finding"))
  go_to(tab, "Wool")
  (cards, drawn_rows(tab, "#loom-rug"), tab.texts(css("tbody tr")))
}

test "whatever the changes, Undo and Redo each show just what she saw at that step" {
  set_time_limit(3m)
  first = each(0..Drafting.all.size)
  tab = open_with(busy_rug())
  var seen = [sight(tab)].list()
  for change in [first, first + 1].map(at => Drafting.all[at % Drafting.all.size]) {
    change.carry_out(tab)
    seen.push(sight(tab))
  }

  for (label, step) in [("Undo", 1), ("Undo", 0), ("Redo", 1), ("Redo", 2), ("Undo", 1)] {
    press_in_design(tab, [label])
    expect sight(tab) == seen[step]
  }
}

test "a choice that's made since stays if Undo doesn't touch it, and Redo brings it back if it does" {
  tab = open_with(busy_rug())
  Drafting.change_motif.carry_out(tab)
  go_to(tab, "Departures")
  choose(tab, 2, "Keep")
  choose(tab, 4, "Echo in every repeat")
  before = outcomes(tab)
  press_in_design(tab, ["Undo"])
  expect tab.is_visible(not_back)
  expect outcomes(tab) == before[..2] + ["Echoed at the far end. Carried into the chart: row 27."]
  expect tab.is_visible(
    "The design has changed under 1 accepted departure, so decide again. Redo brings it back."
  )
  press_in_design(tab, ["Redo"])
  expect outcomes(tab) == before
}

test "choices that Redo reopens come back, though a row was woven before it" {
  tab = without_lozenges()
  press_in_design(tab, ["Undo"])
  go_to(tab, "Weave")
  tab.click("Add row 74")
  before = sight(tab)
  press_in_design(tab, ["Redo"])
  expect outcomes(tab).is_empty()
  press_in_design(tab, ["Undo"])
  expect sight(tab) == before and not tab.is_visible(not_back)
}

fn with_two_echoes() -> BrowserTab {
  tab = open_tab("/")
  for number in [1, 2] { choose(tab, number, "Echo at the far end") }
  tab
}

test "echoes stay with their bands when a band between is removed" {
  tab = with_two_echoes()
  press_in_design(tab, ["Remove band 10"])
  expect tab.count(css("[data-kind]")) == 0 and outcomes(tab).size == 2
  expect figures(tab)[1] == "73 of 144 rows" and knots_of(tab, "Nila blue") == "76"
}

test "removing the band of one echo reopens that alone" {
  tab = with_two_echoes()
  press_in_design(tab, ["Remove band 11"])
  expect tab.is_visible(
    "The design has changed under 1 accepted departure, so decide again. Undo brings it back."
  )
  expect outcomes(tab) is [only] and only.starts_with("Echoed at the far end")
  expect tab.count(css("#finding-1.open")) == 0 and tab.count(css("#finding-2.open")) == 1
}
