import test_tabs { BrowserTab, css, role }
import ../page_helpers { drawn_rows, go_to, open_with }
import ../rules/helpers { diamond, hem, rug_with }

with test_tabs

const field = css("#typed-rows")

fn typing(text: Str) -> BrowserTab {
  tab = open_with(rug_with(hem))
  go_to(tab, "Weave")
  tab.click("Type rows…")
  tab.paste(field, text)
  tab
}

test "typed rows are previewed, and woven in the order of their lines" {
  tab = typing("7I C 7I\n\niiiiiicmciiiiii")
  expect drawn_rows(tab, ".preview") == diamond[..2]
  tab.click("Add 2 rows")
  expect drawn_rows(tab, "#woven-below") == hem + diamond[..2]
  tab.click("Type rows…")
  expect tab.value(field) == ""
}

test "one bad line stops them all, and says what's wrong" {
  (line, message) = each(
    ("14I", "Line 2 has 14 knots, and needs 15."),
    ("16I", "Line 2 has more than 15 knots."),
    ("14I Z", "Line 2 has “Z”, which isn't the letter of a wool."),
    ("14I 1", "Line 2 ends with a number that has no wool after it."),
  )

  tab = typing("15I\n{line}")
  expect tab.is_visible(message) and tab.is_disabled("Add 0 rows")
}

test "what was typed is still there after the dialog is closed" {
  tab = typing("15I")
  tab.press("escape")
  tab.click("Type rows…")
  expect tab.value(field) == "15I"
}

test "what was typed is still there after a reload" {
  tab = typing("15I\n15M")
  tab.reload()
  go_to(tab, "Weave")
  tab.click("Type rows…")
  expect tab.value(field) == "15I\n15M"
}
