import test_tabs { css, open_tab }
import ../page_helpers { choose, drawn_rows, open_with }
import ../rules/helpers { blue_tip, diamond, hem, row, rug_with, sampler }
import ../rules/wool { Row }

with test_tabs

test "the sample's departures are named, placed and offered what suits them" {
  tab = open_tab("/")
  expect tab.texts(css(".finding h2")) == [
    "A row repeated",
    "Motif varied in 28 knots",
    "A row left out",
    "Motif shifted 2 knots right",
  ]
  expect tab.texts(css(".finding header small")) == [
    "Saw teeth, row 3",
    "Lozenges, rows 16–24",
    "Barley seeds, before row 55",
    "The eye, rows 65–73",
  ]
  expect tab.texts(css("#finding-1 footer button"))
    == ["Keep", "Echo at the far end", "Echo in every repeat"]
  expect tab.texts(css("#finding-4 footer button")) == ["Keep"]
}

test "a card shows what was charted beside what was woven" {
  tab = open_with(rug_with(hem + blue_tip))
  expect drawn_rows(tab, "#finding-1 figure:first-child") == diamond[..3]
  expect drawn_rows(tab, "#finding-1 figure:last-child") == blue_tip[..3]
}

test "a shift's card shows its rows as they were woven, though one has a wrong knot too" {
  shifted = helpers.rows("9I C 5I / O 7I CMC 4I / 7I CMSMC 3I / 6I CMSSSMC 2I")
  tab = open_with(rug_with(hem + shifted))
  expect tab.texts(css("#finding-1 h2")) == ["Motif shifted 2 knots right"]
  expect drawn_rows(tab, "#finding-1 figure:last-child") == shifted
}

test "whatever else is in its motif, a card's woven rows are a piece of the rug" {
  blue = helpers.recolored(diamond, :madder, :nila)
  at = each(0, 2, 3, 4, 6)
  in_its_place = each(List<Row>(), [diamond[at], diamond[at]], [diamond[at], row("15O")])
  varied = [diamond[0], blue[1]] + diamond[2..5] + [blue[5], diamond[6]]
  woven = hem + varied[..at] + in_its_place + varied[at + 1..] + diamond[..3]
  tab = open_with(rug_with(woven))
  for is_kept in [false, true] {
    for number in 1..=tab.count(css(".finding")) {
      if is_kept { choose(tab, number, "Keep") }
      shown = drawn_rows(tab, "#finding-{number} figure:last-child")
      from_each_row =
        List.filled_by(woven.size, start => woven[start..].first_items(shown.size).list())
      expect from_each_row.has(shown)
    }
  }
}

test "an echo is drawn into the rug, and goes when it's reconsidered" {
  tab = open_with(rug_with(hem + blue_tip))
  before = drawn_rows(tab, "#loom-rug")
  expect before == hem + blue_tip + sampler().rows()[10..]
  choose(tab, 1, "Echo at the far end")
  expect tab.texts(css(".finding footer p"))
    == ["Echoed at the far end. Carried into the chart: row 42."]
  expect drawn_rows(tab, "#loom-rug") == before[..41] + [blue_tip[0]] + hem.reversed()
  expect tab.texts(css(".picture .echo text")) == ["1"]

  tab.reload()
  choose(tab, 1, "Reconsider")
  expect drawn_rows(tab, "#loom-rug") == before
  expect tab.count(css(".picture .echo")) == 0
}

test "keeping the shifted eye carries it to its top" {
  tab = open_tab("/")
  choose(tab, 4, "Keep")
  choose(tab, 3, "Keep")
  expect tab.texts(css(".finding footer p"))
    == ["Kept. Nothing ahead changes.", "Kept. Carried into the chart: rows 74–91."]
  rows = drawn_rows(tab, "#loom-rug")
  expect rows[64..91] == rows[64..91].reversed()
}

test "a departure is unpicked only once the weaver has said so" {
  tab = open_with(rug_with(hem + blue_tip))
  choose(tab, 1, "Unpick to here")
  expect tab.is_visible("Unpick 7 rows?")
  tab.click("Cancel")
  expect tab.count(css(".finding")) == 1

  choose(tab, 1, "Unpick to here")
  tab.click("Unpick")
  expect tab.is_visible("Every woven row follows the chart.") and tab.is_visible("3 of 45 rows")
}

test "nothing is unpicked if another tab changes the rows meanwhile" {
  first = open_tab("/")
  second = open_tab("/")
  choose(first, 2, "Unpick to here")
  choose(second, 4, "Unpick to here")
  second.click("Unpick")
  first.click("Unpick")
  expect first.is_visible("The rug has changed, so nothing was unpicked.")
  expect first.count(css(".finding")) == 3
}
