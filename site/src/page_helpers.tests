// Helpers for the page tests, which work its controls and read back what it shows.
import json
import test_tabs { BrowserTab, css, open_tab }
import ./rules/notation
import ./rules/rug { Rug }
import ./rules/wool { Row, Wool }

// Opens the page with this rug on the loom.
pub fn open_with(rug: Rug) -> BrowserTab {
  tab = open_tab("/")
  tab.store(:unsent, "rug", json.encode(rug))
  tab
}

// Chooses a file with this text under Open.
pub fn open_file(tab: BrowserTab, text: Str) {
  tab.add_file("rug.json", "application/json", text.bytes)
  tab.type(css("input[type=file]"), "rug.json")
}

// Saves a copy of the rug, and opens that in another browser.
pub fn copy_to_phone(tab: BrowserTab) -> BrowserTab {
  tab.click("Save a copy")
  phone = open_tab("/", browser: "phone")
  open_file(phone, tab.downloads()[0].text())
  phone.click("Replace it")
  phone
}

// The rows that are drawn inside the element that `selector` matches, from the bottom up.
pub fn drawn_rows(tab: BrowserTab, selector: Str) -> List<Row> {
  var knots = Map<(Int, Int), Wool>()
  for wool in Wool.all {
    path = css("{selector} path[data-wool={wool.name}]")
    if tab.count(path) == 0 { continue }
    for stroke in (tab.attribute(path, "d") else "").split('M') {
      [x, y, count] = stroke.replace(".5h", " ").words().list().map(it => number(it)) else continue
      for column in x..x + count { knots[(y, column)] = wool }
    }
  }

  (bottom, right) = knots.keys().max() else return []
  List.filled_by(bottom + 1, index => Row {
    knots: List.filled_by(right + 1, column => knots[(bottom - index, column)]),
  })
}

fn number(text: Str) -> Int { text.to_int() else panic("that isn't a number") }

// Goes to one of the bench's tabs, by the start of its label.
pub fn go_to(tab: BrowserTab, label: Str) { tab.click(css("[role=tab]", showing: label)) }

// Presses a button on a departure's card.
pub fn choose(tab: BrowserTab, number: Int, label: Str) {
  tab.click(css("#finding-{number} button", text: label))
}

pub fn enter(tab: BrowserTab, field: Str, text: Str) {
  tab.type(field, text)
  tab.press("enter")
}

pub fn add_as_charted(tab: BrowserTab, count: Int) {
  go_to(tab, "Weave")
  enter(tab, "Rows woven as charted", "{count}")
}

pub fn type_rows(tab: BrowserTab, rows: [Row]) {
  go_to(tab, "Weave")
  tab.click("Type rows…")
  tab.paste(css("#typed-rows"), rows.map(row => notation.write(row)).join("\n"))
  tab.click("Add {rows.size.with_noun("row", "rows")}")
}

pub fn unpick_rows(tab: BrowserTab, count: Int) {
  go_to(tab, "Weave")
  for _ in 0..count {
    for label in ["Unpick the last row", "Unpick"] { tab.click(label) }
  }
}

pub fn press_in_design(tab: BrowserTab, labels: [Str]) {
  go_to(tab, "Design")
  for label in labels { tab.click(label) }
}

// Moves a band later in the rug, with the keys.
pub fn move_band(tab: BrowserTab, number: Int, places: Int) {
  go_to(tab, "Design")
  tab.focus(css("li:nth-child({number}) > button"))
  tab.press("space")
  for _ in 0..places { tab.press("down") }
  tab.press("space")
}

// A row of the finished rug as it's drawn, counted from 1.
pub fn written_row(tab: BrowserTab, number: Int) -> Text {
  notation.write(drawn_rows(tab, "#loom-rug")[number - 1])
}

// Which row of the pattern Weave asks for next.
pub fn next_place(tab: BrowserTab) -> Text {
  go_to(tab, "Weave")
  tab.texts(css("[role=tabpanel] hgroup p")).join(" ")
}

pub fn card_titles(tab: BrowserTab) -> List<Text> {
  go_to(tab, "Departures")
  tab.texts(css(".finding h2"))
}

// Each card's title, with its motif and its rows.
pub fn card_headings(tab: BrowserTab) -> List<Text> {
  go_to(tab, "Departures")
  tab.texts(css(".finding hgroup"))
}

// The title and the rows of each card that's open.
pub fn undecided(tab: BrowserTab) -> List<Text> {
  go_to(tab, "Departures")
  (titles, places) = (tab.texts(css(".finding.open h2")), tab.texts(css(".finding.open small")))
  List.filled_by(titles.size, card => "{titles[card]}: {places[card]}")
}

pub fn measure(tab: BrowserTab, length: Str) {
  tab.type("Measured length", length)
  tab.click("Record the length")
}

// What's woven, how high a row is and where the rug finishes, each with the line under it.
pub fn figures(tab: BrowserTab) -> List<Text> { tab.texts(css(".progress dd")) }

pub fn finished_length(tab: BrowserTab) -> Text { figures(tab)[4] }

// What each decided card says of its choice.
pub fn outcomes(tab: BrowserTab) -> List<Text> {
  go_to(tab, "Departures")
  tab.texts(css(".finding footer p"))
}

// The Wool tab's line for one wool, without its name.
pub fn wool_for(tab: BrowserTab, label: Str) -> Text? {
  go_to(tab, "Wool")
  lines = tab.texts(css("tbody tr"))
  go_to(tab, "Departures")
  lines.filter_map(line => line.strip_prefix("{label} ").map(rest => Text(rest))).first()
}

pub fn knots_of(tab: BrowserTab, label: Str) -> Text? {
  wool_for(tab, label).map(line => Text(line.cut(' ').0))
}

pub fn weigh(tab: BrowserTab, label: Str, grams: Str) {
  go_to(tab, "Wool")
  tab.type("Wool to weigh", label)
  enter(tab, "What you have now (g)", grams)
}

// What the Wool tab says of each wool that has been weighed.
pub fn stocks(tab: BrowserTab) -> List<Text> {
  go_to(tab, "Wool")
  tab.texts(css(".stocks li"))
}

pub fn swap(tab: BrowserTab, label: Str, stand_in: Str, number: Int) {
  go_to(tab, "Wool")
  tab.type("Wool to swap", label)
  tab.type("Its stand-in", stand_in)
  enter(tab, "Starting row", "{number}")
}

pub fn listed_swaps(tab: BrowserTab) -> List<Text> {
  go_to(tab, "Wool")
  tab.texts(css(".swaps li > div"))
}

// Presses Match or Release for a band.
pub fn press_for_band(tab: BrowserTab, verb: Str, number: Int) {
  go_to(tab, "Chart")
  tab.click("{verb} band {number}")
}

pub fn listed_matches(tab: BrowserTab) -> List<Text> {
  go_to(tab, "Chart")
  tab.texts(css(".twins div:has(.matched)"))
}

pub fn waiting_matches(tab: BrowserTab) -> List<Text> {
  go_to(tab, "Chart")
  tab.texts(css(".twins li:has(.waiting)"))
}

// What the table of flexible bands has under Now.
pub fn flexible_repeats(tab: BrowserTab) -> Text {
  go_to(tab, "Chart")
  tab.texts(css("tbody tr > :nth-child(3)")).join(" ")
}

pub fn notices(tab: BrowserTab) -> List<Text> {
  tab.texts(css("[data-kind]")).map(it => it.replace(" ×", ""))
}
