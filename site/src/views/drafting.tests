import test_tabs { BrowserTab, css, open_tab }
import ../page_helpers { drawn_rows, enter, finished_length, go_to, move_band, open_with }
import ../rules/helpers { diamond, ground, hem, rug_with, sampler, wave }
import ../rules/wool { Row }

with test_tabs

fn drafting(woven: [Row]) -> BrowserTab {
  tab = open_with(rug_with(woven))
  go_to(tab, "Design")
  tab
}

test "the rug follows the order, as far as its flexible bands let it" {
  tab = drafting([])
  enter(tab, "Ordered length (cm)", "30")
  expect finished_length(tab) == "39 cm"
  tab.click("Band 4 is flexible")
  expect finished_length(tab) == "41 cm"
  enter(tab, "Fewest repeats of band 3", "2")
  expect finished_length(tab) == "43 cm"
  tab.click("Band 2 is flexible")
  expect finished_length(tab) == "36 cm"

  // With another diamond and four more waves, the rug has 60 rows at its longest.
  enter(tab, "Ten rows as planned (cm)", "4")
  expect finished_length(tab) == "24 cm"
}

test "a number that makes no sense is refused, and its field is put back" {
  tab = drafting([])
  enter(tab, "Fewest repeats of band 3", "3")
  expect tab.is_visible("A band's repeats have to lie between its fewest and its most.")
  expect tab.value("Fewest repeats of band 3") == "1" and tab.is_disabled("Undo")
  enter(tab, "Ordered length (cm)", "0")
  expect tab.is_visible("Give a length from 0.1 to 2,000 cm.") and finished_length(tab) == "45 cm"
}

test "bands are added, changed and removed, and each change can be undone" {
  tab = drafting([])
  tab.click("Remove band 2")
  tab.click("Add a band")
  tab.type("Motif of band 7", "Wave")
  enter(tab, "Repeats of band 3", "8")
  tab.click("Weave band 1 upside down")
  changed = hem.reversed() + wave + wave + List.filled(8, ground) + sampler().rows()[24..] + wave
  expect drawn_rows(tab, "#design-rug") == changed
  for _ in 0..5 { tab.click("Undo") }
  expect drawn_rows(tab, "#design-rug") == sampler().rows() and tab.is_disabled("Undo")
  for _ in 0..5 { tab.click("Redo") }
  expect drawn_rows(tab, "#design-rug") == changed
}

test "bands are put in order with the keys" {
  tab = drafting([])
  move_band(tab, 1, 1)
  expect drawn_rows(tab, "#design-rug").starts_with(diamond + diamond + hem)
}

test "neither a new design nor Undo touches the woven rows" {
  tab = drafting(hem)
  tab.click("Remove band 1")
  expect drawn_rows(tab, "#loom-rug").starts_with(hem)
  go_to(tab, "Weave")
  tab.click(css("button.primary"))
  go_to(tab, "Design")
  tab.click("Undo")
  expect tab.texts(css(".progress dd"))[1].starts_with("4 of ")
}

test "the weaver is told when a change to the design reopens her choices" {
  tab = open_tab("/")
  tab.click(css("#finding-4 button", text: "Keep"))
  go_to(tab, "Design")
  tab.click("Remove band 7")
  expect tab.is_visible(
    "The design has changed under 1 accepted departure, so decide again. Undo brings it back."
  )
}

test "trying a band as flexible and undoing that leaves its echo in the chart" {
  tab = open_tab("/")
  tab.click(css("#finding-2 button", text: "Echo at the far end"))
  before = drawn_rows(tab, "#loom-rug")
  go_to(tab, "Design")
  tab.click("Band 11 is flexible")
  tab.click("Undo")
  expect drawn_rows(tab, "#loom-rug") == before
}

test "Undo doesn't take back another tab's changes" {
  first = drafting([])
  first.click("Add a band")
  second = open_tab("/")
  go_to(second, "Design")
  second.click("Add a band")
  expect first.is_disabled("Undo") and first.count(css(".band")) == 9
}
