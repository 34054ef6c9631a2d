// No control takes a woven row off the loom, but those that ask to unpick or to replace the rug.
import json
import test_tabs { BrowserTab, css, open_tab }
import ./controls { Drafting, busy_rug }
import ./page_helpers {
  choose, enter, figures, go_to, measure, open_with, outcomes, press_for_band, swap, weigh,
}
import ./rules/rug { Rug }

with test_tabs

fn saved_rug(tab: BrowserTab) -> Rug {
  json.try_decode<Rug>(tab.stored(:unsent, "rug") else "") else panic("no rug is saved")
}

test "a new planned height leaves the rows, the choice and the measurement" {
  tab = open_tab("/")
  choose(tab, 4, "Keep")
  before = saved_rug(tab)
  go_to(tab, "Design")
  enter(tab, "Ten rows as planned (cm)", "13")
  go_to(tab, "Departures")
  expect figures(tab)[..4] == ["94.2 cm", "73 of 144 rows", "12.9 mm", "13.0 mm planned"]
  expect outcomes(tab) == ["Kept. Carried into the chart: rows 74–91."]
  expect tab.is_visible("Last: 94.2 cm at row 73") and saved_rug(tab).woven == before.woven
}

test "no field of the order changes anything else" {
  (page, field, text) = each(
    ("Design", "Name", "Runner"),
    ("Design", "Ordered length (cm)", "50"),
    ("Design", "Ten rows as planned (cm)", "13"),
    ("Wool", "Yarn in a knot (mm)", "70"),
    ("Wool", "Weight of 100 m (g)", "90"),
    ("Wool", "Spare (%)", "25"),
  )

  var rug = busy_rug()
  tab = open_with(rug)
  go_to(tab, page)
  enter(tab, field, text)
  expect saved_rug(tab).order != rug.order
  rug.order = saved_rug(tab).order
  expect saved_rug(tab) == rug
}

type Control =
  | tape
  | keep
  | echo
  | echo_anyway
  | reconsider
  | add_row
  | add_as_charted
  | type_rows
  | scales
  | swap
  | remove_swap
  | match_band
  | release

// Returns how many rows it adds.
fn Control.use(self, tab: BrowserTab) -> Int {
  if self is :add_row | :add_as_charted | :type_rows { go_to(tab, "Weave") }
  match self {
    :tape => measure(tab, "26")
    :keep => choose(tab, 4, "Keep")
    :echo => choose(tab, 4, "Echo in every repeat")
    :echo_anyway => {
      choose(tab, 4, "Echo at the far end")
      tab.click("Echo it")
    }
    :reconsider => choose(tab, 2, "Reconsider")
    :scales => weigh(tab, "Rose", "20")
    :swap => swap(tab, "Teal", "Henna", 23)
    :remove_swap => {
      swap(tab, "Teal", "Henna", 23)
      tab.click(css(".swaps button"))
    }
    :match_band => press_for_band(tab, "Match", 7)
    :release => {
      for number in [6, 7] { press_for_band(tab, "Match", number) }
      press_for_band(tab, "Release", 6)
    }
    :add_row => {
      for label in ["Shift left", "Add row 25"] { tab.click(label) }
      return 1
    }
    :add_as_charted => {
      enter(tab, "Rows woven as charted", "3")
      return 3
    }
    :type_rows => {
      tab.click("Type rows…")
      tab.paste(css("#typed-rows"), "15I\n15M")
      tab.click("Add 2 rows")
      return 2
    }
  }

  0
}

// Undo has two ways to go, depending on whether anything was done since the change.
test "working at the loom leaves the woven rows, and so do Undo and Redo after it" {
  before = busy_rug()
  tab = open_with(before)
  Drafting.add_band.carry_out(tab)
  go_to(tab, "Departures")
  drafted = saved_rug(tab)
  added = each(Control.all).use(tab)
  woven = saved_rug(tab).woven
  expect saved_rug(tab) != drafted
  expect woven.starts_with(before.woven) and woven.size == before.woven.size + added

  go_to(tab, "Design")
  for label in ["Undo", "Redo"] {
    tab.click(label)
    expect saved_rug(tab).woven == woven
  }
}

test "a change to the design leaves the woven rows, and so do its Undo and Redo" {
  before = busy_rug()
  tab = open_with(before)
  each(Drafting.all).carry_out(tab)
  expect saved_rug(tab).design != before.design and saved_rug(tab).woven == before.woven
  for label in ["Undo", "Redo"] {
    tab.click(label)
    expect saved_rug(tab).woven == before.woven
  }
}
