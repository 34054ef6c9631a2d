import test_tabs { BrowserTab, css, open_tab }
import ../page_helpers { choose, drawn_rows, enter, go_to, open_with, stocks, unpick_rows, weigh }
import ../rules/helpers { rug_with }

with test_tabs

const refusal = "Give a whole number of grams, from 0 to 99,999."

fn warnings(tab: BrowserTab) -> List<Text> {
  go_to(tab, "Weave")
  tab.texts(css(".shortages p"))
}

test "Wool says whether each weighed wool will last, and Weave warns of those that won't" {
  tab = open_tab("/")
  before = drawn_rows(tab, "#loom-rug")
  expect warnings(tab).is_empty()
  for (wool, grams) in [("Madder", "150"), ("Ivory", "200"), ("Teal", "28")] {
    weigh(tab, wool, grams)
  }

  tab.reload()
  expect stocks(tab) == [
    "There's enough ivory. 200 g, weighed at row 73",
    "Madder is 17 g short, and runs out in row 129. 150 g, weighed at row 73",
    "Teal is 1 g short, and runs out in row 108. 28 g, weighed at row 73",
  ]
  expect warnings(tab) == [
    "Madder is 17 g short, and runs out in row 129.",
    "Teal is 1 g short, and runs out in row 108.",
  ]

  weigh(tab, "Madder", "100")
  expect warnings(tab)[0] == "Madder is 67 g short, and runs out in row 92."
  weigh(tab, "Madder", "167")
  expect stocks(tab)[1] == "There's enough madder. 167 g, weighed at row 73"
  weigh(tab, "Teal", "")
  expect stocks(tab).size == 2 and warnings(tab).is_empty()
  expect drawn_rows(tab, "#loom-rug") == before
}

test "a weight is a whole number of grams, from 0 to 99,999" {
  tab = open_with(rug_with([]))
  weigh(tab, "Nila blue", "99999")
  weigh(tab, "Nila blue", each("12.5", "-1", "100000", "lots"))
  expect tab.is_visible(refusal)
  expect stocks(tab) == ["There's enough Nila blue. 99,999 g, weighed before row 1"]
  weigh(tab, "Nila blue", "0")
  expect not tab.is_visible(refusal)
  expect stocks(tab)
    == ["Nila blue is 10 g short, and runs out in row 18. 0 g, weighed before row 1"]
}

test "unpicked knots are lost, and the same weight can be recorded again" {
  tab = open_tab("/")
  choose(tab, 4, "Keep")
  weigh(tab, "Madder", "150")
  go_to(tab, "Weave")
  enter(tab, "Rows woven as charted", "10")
  expect warnings(tab) == ["Madder is 17 g short, and runs out in row 129."]
  unpick_rows(tab, 10)
  expect warnings(tab) == ["Madder is 62 g short, and runs out in row 93."]
  go_to(tab, "Wool")
  tab.type("Wool to weigh", "Madder")
  expect tab.value("What you have now (g)") == "150"
  for _ in 0..2 { tab.click("Record the weight") }
  expect warnings(tab) == ["Madder is 17 g short, and runs out in row 129."]
}
