// Whole jobs, done with the page's own controls. The first is README.md's example.
import test_tabs { BrowserTab, css, open_tab }
import ./page_helpers {
  add_as_charted, card_headings, card_titles, choose, figures, finished_length, flexible_repeats,
  go_to, knots_of, listed_swaps, move_band, next_place, notices, open_file, outcomes,
  press_for_band, press_in_design, stocks, swap, type_rows, unpick_rows, waiting_matches, weigh,
}
import ./rules/helpers { azilal, plain_row, recolored }
import ./rules/patterns { Pattern }

with test_tabs

const far_end = "Echo at the far end"

fn start_new_rug(tab: BrowserTab, pattern: Pattern) {
  for label in ["New rug", pattern.label, "Start weaving", "Replace it"] { tab.click(label) }
}

fn open_new_rug(pattern: Pattern) -> BrowserTab {
  tab = open_tab("/")
  start_new_rug(tab, pattern)
  tab
}

test "the sample is decided, totaled and woven to its end" {
  tab = open_tab("/")
  expect card_titles(tab) == [
    "A row repeated",
    "Motif varied in 28 knots",
    "A row left out",
    "Motif shifted 2 knots right",
  ]

  for number in [1, 3, 4] { choose(tab, number, "Keep") }
  choose(tab, 2, far_end)
  expect outcomes(tab)[1] == "Echoed at the far end. Carried into the chart: rows 124–132."
  expect figures(tab)[1] == "73 of 144 rows" and finished_length(tab) == "185.8 cm"
  go_to(tab, "Wool")
  expect tab.has_text(css(".total"), "The last 71 rows will take 581 g of wool.")
  expect knots_of(tab, "Madder") == "1,021" and knots_of(tab, "Nila blue") == "76"

  go_to(tab, "Weave")
  tab.type("Rows woven as charted", "71")
  tab.click("Add 71 rows as charted")
  expect tab.is_visible("The last row is woven. The rug is ready to cut from the loom.")
  expect card_titles(tab).size == 4 and tab.count(css(".finding.open")) == 0
}

test "both repeats of the lozenges are woven on madder, and the first is echoed" {
  tab = open_new_rug(:azilal)
  add_as_charted(tab, 12)
  type_rows(tab, recolored(azilal[12..38], :ivory, :madder))
  expect figures(tab)[1].starts_with("38 of")
  expect next_place(tab) == "River, row 1 of 3 in repeat 1 of 4"
  expect card_titles(tab) == List.filled(2, "Motif varied in 426 knots")

  choose(tab, 1, far_end)
  choose(tab, 2, "Keep")
  expect outcomes(tab)[0] == "Echoed at the far end. Carried into the chart: rows 131–143."
  expect figures(tab)[1] == "38 of 155 rows"
  expect knots_of(tab, "Madder") == "2,301" and knots_of(tab, "Ivory") == "1,220"
}

test "a flexible ground that's woven longer gets no card, and the others give way" {
  tab = open_new_rug(:beni_ourain)
  add_as_charted(tab, 4)
  type_rows(tab, List.filled(3, plain_row(:ivory, 51)))
  expect card_titles(tab).is_empty() and next_place(tab) == "Comb, row 1 of 3"
  expect flexible_repeats(tab) == "7 2 7 2 3" and figures(tab)[1] == "7 of 139 rows"
}

test "rows keep their places when the swap that explained them is removed" {
  tab = open_new_rug(:azilal)
  add_as_charted(tab, 9)
  type_rows(tab, recolored(azilal[9..12], :ivory, :madder))
  swap(tab, "Ivory", "Madder", 10)
  tab.click(css(".swaps button"))
  expect card_headings(tab)
    == List.filled_by(3, card => "Motif varied in 45 knots Ivory ground, row {10 + card}")
  expect next_place(tab) == "Lozenges, row 1 of 13 in repeat 1 of 2"
  expect figures(tab)[1] == "12 of 155 rows"
}

fn with_river_moved(places: Int) -> BrowserTab {
  tab = open_tab("/")
  for number in [1, 2] { choose(tab, number, far_end) }
  move_band(tab, 10, places)
  tab
}

test "a band that's moved past two others leaves their echoes" {
  tab = with_river_moved(2)
  expect outcomes(tab).size == 2 and notices(tab).is_empty()
  expect outcomes(tab)[1] == "Echoed at the far end. Carried into the chart: rows 118–126."
}

test "a band that changes places with its neighbor reopens that one's echo" {
  tab = with_river_moved(1)
  expect notices(tab)
    == ["The design has changed under 1 accepted departure, so decide again. Undo brings it back."]
  expect outcomes(tab) is [only] and only.starts_with("Echoed at the far end")
  expect tab.count(css("#finding-1.open")) == 0 and tab.count(css("#finding-2.open")) == 1
}

const madder_waits: List<Text> = ["8. Madder ground Waiting to match band 6 Release"]
const has_ended = "The match of band 8, Madder ground, has ended."

// The sample, with band 8 matched and then woven one row too long.
fn with_waiting_match() -> BrowserTab {
  tab = open_tab("/")
  press_for_band(tab, "Match", 8)
  add_as_charted(tab, 23)
  for label in ["Repeat the last row", "Add row 97"] { tab.click(label) }
  tab
}

test "a copy has its waiting match, its weighing and its swap, which all follow an unpicked row" {
  tab = with_waiting_match()
  weigh(tab, "Madder", "50")
  swap(tab, "Teal", "Olive", 98)
  tab.click("Save a copy")
  start_new_rug(tab, :azilal)
  open_file(tab, tab.downloads()[0].text())
  tab.click("Replace it")
  expect waiting_matches(tab) == madder_waits
  expect stocks(tab)[0].starts_with("Madder is 10 g short, and runs out in row 140.")

  unpick_rows(tab, 1)
  expect notices(tab).first() == "The match of band 8, Madder ground, is back."
  expect figures(tab)[1] == "96 of 145 rows"
  expect listed_swaps(tab) == ["Teal becomes olive from row 97."]
  expect stocks(tab)[0].contains("runs out in row 139.")
}

test "a waiting match ends once no row is left above its twin" {
  tab = with_waiting_match()
  go_to(tab, "Departures")
  choose(tab, 4, "Unpick to here")
  tab.click("Unpick")
  expect notices(tab).first() == "{has_ended} No row is woven above its twin."
  expect figures(tab)[1] == "64 of 144 rows"
}

test "a waiting match ends if its twin is removed, and waits again after Undo" {
  tab = with_waiting_match()
  press_in_design(tab, ["Remove band 6"])
  expect notices(tab).has("{has_ended} The design has changed. Undo brings it back.")
  press_in_design(tab, ["Undo"])
  expect waiting_matches(tab) == madder_waits and figures(tab)[1] == "97 of 146 rows"
}
