import test_tabs { css }
import ../page_helpers { drawn_rows, go_to, open_with }
import ../rules/helpers { diamond, hem, row, rug_with }

with test_tabs

test "rows are aligned across a repeat, an omission and a variation, accepted or not" {
  varied = row("6I CNC 6I")
  tab = open_with(rug_with([hem[0]] + hem + [diamond[0], varied] + diamond[3..5]))
  if each(true, false) {
    for number in 1..=3 { tab.click(css("#finding-{number} button", text: "Keep")) }
  }

  go_to(tab, "Compare")
  expect tab.texts(css("li.pair"))
    == ["Diamond 8", "7", "left out", "6 differs", "5", "Hem 4", "3", "2 extra", "1"]
  expect drawn_rows(tab, "li:has(.dots) .designed") == [diamond[1]]
  expect drawn_rows(tab, "li:has(.dots) .woven") == [varied]
  expect tab.attribute(css(".dots.inner"), "d") == "M7.5 .5h0"
}

test "an empty loom has nothing to compare" {
  tab = open_with(rug_with([]))
  go_to(tab, "Compare")
  expect tab.count(css(".empty")) == 1 and tab.count(css(".pair")) == 0
}
