// Keep changes no row ahead, though the weaver has gone back over some rows at the top of the loom.
import json
import test_tabs { BrowserTab, css, open_tab }
import ./page_helpers { choose, drawn_rows, go_to, open_with }
import ./rules/helpers { azilal, azilal_rug, decide }
import ./rules/rug { Rug }
import ./rules/wool { Row }

with test_tabs

// Some rows of the Azilal, with a blue knot in the middle of each.
fn blue_rows(first: Int, end: Int) -> List<Row> {
  var rows = azilal[first..end].list()
  for edit row in rows { row.knots[25] = :nila }
  rows
}

// Row 28 has a blue knot. After row 29 she has gone back to row 27.
fn gone_back() -> Rug {
  azilal_rug(azilal[..27] + blue_rows(27, 28) + [azilal[28], azilal[26]])
}

// The next row's place and its knots.
fn next_row(tab: BrowserTab) -> List<Text> {
  go_to(tab, "Weave")
  told = tab.texts(css(".bench hgroup p, .reading code"))
  go_to(tab, "Departures")
  told
}

test "keeping a variation that was woven twice leaves the next row and all the rest" {
  tab = open_with(azilal_rug(azilal[..30] + blue_rows(30, 33) + blue_rows(30, 33)))
  expect tab.count(css(".finding")) == 2
  before = drawn_rows(tab, "#loom-rug")
  for number in each([1, 2], [2, 1]) {
    choose(tab, number, "Keep")
    expect next_row(tab) == [
      "Lozenges, row 9 of 13 in repeat 2 of 2",
      "1C 1M 1S 4I 1C 2M 1I 2M 1C 8I 1C 2M 1I 2M 1C 8I 1C 2M 1I 2M 1C 4I 1S 1M 1C",
    ]
    expect drawn_rows(tab, "#loom-rug") == before
  }
}

test "a wrong knot that's kept isn't charted for the rows that she's weaving again" {
  tab = open_with(gone_back())
  (before, next) = (drawn_rows(tab, "#loom-rug"), next_row(tab))
  expect before[30..].starts_with(azilal[27..38])
  choose(tab, 1, "Keep")
  tab.reload()
  expect drawn_rows(tab, "#loom-rug") == before and next_row(tab) == next
}

test "rows that a file says are left to weave again are ignored if they don't fit" {
  var rug = gone_back()
  decide(edit rug, :keep)
  field = each(`"finishing"`, `"reading"`)
  (sound, rest) = json.encode(rug).cut_text(field)
  tab = open_tab("/")
  tab.store(:unsent, "rug", sound + field + (rest else "").replace(`"band":`, `"band":9`))
  expect tab.count(css(".finding")) == 2 and next_row(tab)[0].starts_with("Lozenges")
}
