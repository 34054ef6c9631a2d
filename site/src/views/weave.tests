import test_tabs { BrowserTab, css }
import ../page_helpers { card_titles, drawn_rows, go_to, open_with }
import ../rules/helpers { diamond, hem, row, rug_with, sampler }
import ../rules/patterns { Pattern }
import ../rules/rug { Rug }

with test_tabs

fn at_loom(woven: [Row]) -> BrowserTab {
  tab = open_with(rug_with(woven))
  go_to(tab, "Weave")
  tab
}

fn reading_of(tab: BrowserTab) -> List<Text> { tab.texts(css(".reading > *")) }

test "the next row lies between the chart and what's woven" {
  tab = at_loom(hem + diamond[..1])
  expect tab.texts(css("[role=tabpanel] hgroup")) == ["Row 5 Diamond, row 2 of 7 in repeat 1 of 2"]
  expect drawn_rows(tab, "#chart-ahead") == diamond[1..]
  expect drawn_rows(tab, "#woven-below") == hem + diamond[..1]
  expect reading_of(tab) == ["As charted", "6I 1C 1M 1C 6I"]
  tab.click("Add row 5")
  expect drawn_rows(tab, "#woven-below") == hem + diamond[..2]
  expect card_titles(tab).is_empty()
}

test "knots are painted by dragging, and the next row starts afresh" {
  tab = at_loom(hem)
  tab.click("Teal")
  tab.point_at("Your row", 1.5, 0.5)
  tab.pointer_down()
  tab.point_at("Your row", 3.5, 0.5)
  tab.pointer_up()
  expect reading_of(tab) == ["3 knots changed", "1I 3T 3I 1C 7I"]
  expect tab.is_disabled("Add 7 rows as charted")
  tab.click("Add row 4")
  expect reading_of(tab) == ["As charted", "6I 1C 1M 1C 6I"]
  expect card_titles(tab) == ["Motif varied in 3 knots"]
}

test "a touch that's interrupted paints nothing" {
  tab = at_loom(hem)
  tab.finger_down("Your row", 1.5, 0.5)
  tab.cancel_touch()
  expect drawn_rows(tab, ".painter") == [diamond[0]]
}

test "knots can be typed, and a draft waits while another tab is looked at" {
  tab = at_loom(hem)
  for key in ["right", "s", "space", "x", "end", "r"] { tab.press_in("Your row", key) }
  go_to(tab, "Departures")
  go_to(tab, "Weave")
  expect drawn_rows(tab, ".painter") == [row("I 2S 4I C 6I R")]
  tab.click("Back to the chart")
  expect reading_of(tab)[0] == "As charted"
}

test "a draft for one rug isn't the first row of the next" {
  tab = at_loom([])
  tab.press_in("Your row", "t")
  tab.click("New rug")
  tab.type("Knots in a row", "15")
  for label in ["Start weaving", "Replace it"] { tab.click(label) }
  expect reading_of(tab)[0] == "As charted"
}

test "each usual slip is entered at one press, and then found" {
  (button, found) = each(
    ("Shift left", "Motif shifted 1 knot left"),
    ("Shift right", "Motif shifted 1 knot right"),
    ("Repeat the last row", "A row repeated"),
    ("Skip to the next", "A row left out"),
  )

  tab = at_loom(hem + diamond[..1])
  tab.click(button)
  tab.click("Add row 5")
  expect card_titles(tab) == [found]
}

test "rows are added as charted to the end of the motif, or as many as are asked for" {
  tab = at_loom(hem + diamond[..2])
  tab.click("Add 5 rows as charted")
  tab.type("Rows woven as charted", "36")
  expect tab.is_disabled("Choose 1 to 35 rows")
  tab.type("Rows woven as charted", "35")
  tab.click("Add 35 rows as charted")
  expect tab.is_visible("The last row is woven. The rug is ready to cut from the loom.")
  expect drawn_rows(tab, "#loom-rug") == sampler().rows()

  tab.click("Unpick the last row")
  tab.click("Unpick")
  expect tab.is_visible("Add row 45")
}

test "an empty loom has nothing to repeat or unpick" {
  tab = at_loom([])
  expect tab.is_disabled("Repeat the last row") and tab.is_disabled("Unpick the last row")
}

test "a plain band is counted, and added, as a whole" {
  tab = at_loom(sampler().rows()[..22])
  expect tab.is_visible("Ground, row 2 of 3") and tab.is_enabled("Add 2 rows as charted")
}

test "the keyboard's cursor stays in view on a rug that's wider than the screen" {
  tab = open_with(Rug(rug_with([]).order, Pattern.azilal.design(160)))
  go_to(tab, "Weave")
  tab.press_in("Your row", "end")
  expect tab.bounding_box(css(".cursor")).overlaps(tab.bounding_box(css(".easel")))
}
