import json
import test_tabs { css, open_tab }
import ../page_helpers { drawn_rows, figures, go_to, open_file, open_with }
import ../rules/helpers { blue_tip, diamond, hem, row, rug_with }
import ../rules/patterns { Pattern }

with test_tabs

const replace_button = "Replace it"

test "a new rug takes the loom only once the weaver agrees" {
  tab = open_tab("/")
  tab.click("New rug")
  tab.click("Beni Ourain, a dark lattice")
  tab.type("Knots in a row", "35")
  tab.type("Length of ten rows (cm)", "10")
  tab.click("Start weaving")
  tab.click("Cancel")
  expect figures(tab)[1] == "73 of 144 rows" and tab.value("Knots in a row") == "35"

  // The lattice has seven repeats of 17 rows, with 10 rows at each end.
  tab.click("Start weaving")
  tab.click(replace_button)
  expect figures(tab)
    == ["0 cm", "0 of 139 rows", "10.0 mm", "not measured yet", "139 cm", "just as ordered"]
  expect drawn_rows(tab, "#loom-rug") == Pattern.beni_ourain.design(35).rows()
  expect tab.is_visible("Add row 1") and not tab.is_visible("Start weaving")

  tab.click("New rug")
  tab.click("Use the half-woven sample")
  tab.click(replace_button)
  expect figures(tab)[1] == "73 of 144 rows"
}

test "a rug isn't replaced if another tab weaves on while the question is open" {
  first = open_with(rug_with(hem))
  first.click("New rug")
  first.click("Start weaving")
  second = open_tab("/")
  go_to(second, "Weave")
  second.click("Add row 4")
  first.click(replace_button)
  expect figures(second)[1] == "4 of 45 rows"
  expect first.is_visible("The rug has changed, so it wasn't replaced.")

  first.click("Start weaving")
  first.click(replace_button)
  expect figures(second)[1] == "0 of 155 rows"
}

test "Undo doesn't bring the last rug's design to a new one" {
  tab = open_tab("/")
  go_to(tab, "Design")
  for label in ["Add a band", "New rug", "Start weaving", replace_button] { tab.click(label) }
  go_to(tab, "Design")
  expect tab.is_disabled("Undo")
}

test "a new rug needs sensible numbers" {
  (field, text, message) = each(
    ("Knots in a row", "14", "A row can have from 15 to 160 knots."),
    ("Knots in a row", "", "A row can have from 15 to 160 knots."),
    ("Length of ten rows (cm)", "", "Give a length from 0.1 to 2,000 cm."),
    ("Length to weave (cm)", "0", "Give a length from 0.1 to 2,000 cm."),
  )

  tab = open_tab("/")
  tab.click("New rug")
  tab.type(field, text)
  tab.click("Start weaving")
  expect tab.is_visible(message) and not tab.is_visible(replace_button)
}

// A rug with one echo, as it's saved.
fn saved_copy() -> Text {
  tab = open_with(rug_with([row("7C N 7C")] + hem[1..]))
  tab.click("Echo at the far end")
  tab.click("Save a copy")
  [file] = tab.downloads() else panic("there should be one download")
  expect file.name == "Sampler.json"
  file.text()
}

test "a saved copy opens in another browser, with its choices" {
  saved = saved_copy()
  tab = open_tab("/", browser: "phone")
  open_file(tab, saved)
  tab.click(replace_button)
  expect figures(tab)[1] == "3 of 45 rows"
  expect drawn_rows(tab, "#loom-rug").last() == row("7C N 7C")
}

// The first release saved this, with two echoes in every repeat that meet in the diamond's tip.
const rug_without_reading: [u8] = embed "rug_without_reading.json"

test "a rug from the first release opens with its woven rows, and with both of its echoes" {
  tab = open_tab("/")
  tab.store(:unsent, "rug", rug_without_reading.utf8_lossy())
  rows = drawn_rows(tab, "#loom-rug")
  expect rows[..17] == hem + blue_tip + [row("2I O 4I C 7I")] + diamond[1..]
  expect rows[34] == row("2I O 4I N 7I") and rows[41] == rows[34]
  expect tab.count(css(".finding")) == 2 and tab.count(css(".finding.open")) == 0
}

test "a damaged file is refused" {
  (from, to) = each(
    ("CCCCCCCNCCCCCCC", "CCCCCCCNCCCCCC"),
    (`"band":0`, `"band":7`),
    (`"row":0`, `"row":3`),
    (`"band":6,"reach"`, `"band":7,"reach"`),
    (`"from_end":0`, `"from_end":1`),
    (`"row":2`, `"row":3`),
    (`"motif":3`, `"motif":4`),
    (`"woven"`, `woven`),
  )

  damaged = saved_copy().replace(from, to)
  tab = open_tab("/", browser: "phone")
  open_file(tab, damaged)
  expect tab.is_visible("“rug.json” isn't a rug that was saved here, or it has been damaged.")
  expect figures(tab)[1] == "73 of 144 rows"
}

test "the weaver is told if what the browser saved can't be read" {
  tab = open_tab("/")
  expect not tab.is_visible(css(".bench > .alert"))
  tab.store(:unsent, "rug", "not a rug")
  expect tab.has_text(css(".bench > .alert"), "couldn't be read")

  // She can then open her copy, as it says.
  open_file(tab, json.encode(rug_with(hem)))
  tab.click(replace_button)
  expect figures(tab)[1] == "3 of 45 rows" and not tab.is_visible(css(".bench > .alert"))
}

test "the rug can be woven and replaced while the browser can't save it" {
  tab = open_with(rug_with(hem))
  tab.set_storage_full(true)
  go_to(tab, "Weave")
  for label in ["Add row 4", "Add row 5"] { tab.click(label) }
  expect figures(tab)[1] == "5 of 45 rows"
  for label in ["New rug", "Start weaving", replace_button] { tab.click(label) }
  expect figures(tab)[1] == "0 of 155 rows"
}
