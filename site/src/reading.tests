// Helpers for the page tests, which read drawings back into rows.
import json
import test_tabs { BrowserTab, css, open_tab }
import ./rules/rug { Rug }
import ./rules/wool { Row, Wool }

// Opens the page with this rug on the loom.
pub fn open_with(rug: Rug) -> BrowserTab {
  tab = open_tab("/")
  tab.store(:unsent, "rug", json.encode(rug))
  tab
}

// Chooses a file with this text under Open.
pub fn open_file(tab: BrowserTab, text: Str) {
  tab.add_file("rug.json", "application/json", text.bytes)
  tab.type(css("input[type=file]"), "rug.json")
}

// The rows that are drawn inside the element that `selector` matches, from the bottom up.
pub fn drawn_rows(tab: BrowserTab, selector: Str) -> List<Row> {
  var knots = Map<(Int, Int), Wool>()
  for wool in Wool.all {
    path = css("{selector} path[data-wool={wool.name}]")
    if tab.count(path) == 0 { continue }
    for stroke in (tab.attribute(path, "d") else "").split('M') {
      [x, y, count] = stroke.replace(".5h", " ").words().list().map(it => number(it)) else continue
      for column in x..x + count { knots[(y, column)] = wool }
    }
  }

  (bottom, right) = knots.keys().max() else return []
  List.filled_by(bottom + 1, index => Row {
    knots: List.filled_by(right + 1, column => knots[(bottom - index, column)]),
  })
}

fn number(text: Str) -> Int { text.to_int() else panic("that isn't a number") }

// Goes to one of the bench's tabs, by the start of its label.
pub fn go_to(tab: BrowserTab, label: Str) { tab.click(css("[role=tab]", showing: label)) }
