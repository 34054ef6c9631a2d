// What becomes of a measurement when its rows are unpicked.
import json
import test_tabs { BrowserTab, css, open_tab }
import ./page_helpers { choose, figures, go_to, measure, open_with, unpick_rows }
import ./rules/helpers { diamond, hem, rug_with }

with test_tabs

fn tape(tab: BrowserTab) -> Text { tab.texts(css(".progress form small"))[0] }

test "a measurement stays while any row does, and goes with the last" {
  tab = open_tab("/")
  choose(tab, 1, "Unpick to here")
  tab.click("Unpick")
  expect figures(tab)[1].starts_with("2 of") and figures(tab)[2] == "12.9 mm"
  expect tape(tab) == "Last: 94.2 cm at row 73, which has been unpicked"

  unpick_rows(tab, 2)
  expect figures(tab)
    == ["0 cm", "0 of 155 rows", "12.0 mm", "not measured yet", "186 cm", "just as ordered"]
  tab.click("Add row 1")
  expect figures(tab)[2..4] == ["12.0 mm", "not measured yet"]
  expect tape(tab) == "From the first row to row 1"
}

test "its row is said to be unpicked even once she has woven that far again" {
  tab = open_with(rug_with(hem + diamond))
  measure(tab, "11")
  go_to(tab, "Weave")
  tab.click("Add row 11")
  unpick_rows(tab, 1)
  expect tape(tab) == "Last: 11 cm at row 10"

  unpick_rows(tab, 1)
  for label in ["Add row 10", "Add row 11"] { tab.click(label) }
  tab.reload()
  expect tape(tab) == "Last: 11 cm at row 10, which has been unpicked"
  measure(tab, "12")
  expect tape(tab) == "Last: 12 cm at row 11"
}

test "the same goes for a rug that an earlier release saved after unpicking" {
  (rows, told) = each<(Int, Text)>(
    (0, "From the first row to row 1"),
    (2, "Last: 3.6 cm at row 3, which has been unpicked"),
  )

  saved = json.encode(rug_with(hem[..rows]))
  earlier = saved.replace(`"is_rewoven":false`, `"measured":{"rows":3,"length":36}`)
  expect earlier != saved
  tab = open_tab("/")
  tab.store(:unsent, "rug", earlier)
  go_to(tab, "Weave")
  tab.click("Add row {rows + 1}")
  expect tape(tab) == told
}
