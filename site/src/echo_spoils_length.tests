// An echo that would spoil the rug's length is still offered, but the page asks first.
import test_tabs { BrowserTab, css, open_tab }
import ./page_helpers { choose, finished_length, open_with, outcomes }
import ./rules/helpers { hem, row, rug_of, slipped_beni_ourain }

with test_tabs

const far_end = "Echo at the far end"

fn question(tab: BrowserTab) -> List<Text> { tab.texts(css("dialog[open] :is(h2, p)")) }

test "an echo that needs another repeat asks first, and a no changes nothing" {
  tab = open_with(slipped_beni_ourain())
  saved = tab.stored(:unsent, "rug")
  expect finished_length(tab) == "166.8 cm"
  choose(tab, 1, far_end)
  expect question(tab) == [
    "Echo it, and finish at 182.4 cm?",
    "That's 15.6 cm over the order. With Keep, the rug would come nearer to it.",
  ]

  tab.click("Cancel")
  expect tab.count(css(".finding.open")) == 1 and finished_length(tab) == "166.8 cm"
  expect tab.stored(:unsent, "rug") == saved

  choose(tab, 1, far_end)
  tab.click("Echo it")
  expect outcomes(tab) == ["Echoed at the far end. Carried into the chart: row 87."]
  expect finished_length(tab) == "182.4 cm"
}

test "on that rug, Keep and an echo in every repeat don't ask" {
  tab = open_with(slipped_beni_ourain())
  choose(tab, 1, each("Keep", "Echo in every repeat"))
  expect question(tab).is_empty() and outcomes(tab).size == 1 and finished_length(tab) == "166.8 cm"
}

test "no one echo on the sample asks" {
  tab = open_tab("/")
  number = each(1..=4)
  offers = tab.texts(css("#finding-{number} footer button"))
  for label in offers {
    choose(tab, number, label)
    expect question(tab).is_empty()
      and outcomes(tab).size == 1
      and finished_length(tab) == "185.8 cm"
    choose(tab, number, "Reconsider")
  }
}

test "an echo that clashes is refused without the question" {
  var rug = rug_of([(hem, 6, none)])
  rug.weave([hem[0], row("15N"), hem[2]] + [hem[0], hem[1], hem[1], hem[2]])
  tab = open_with(rug)
  choose(tab, 2, "Echo in every repeat")
  expect question(tab)[0] == "Echo it, and finish at 23 cm?"
  tab.click("Cancel")

  choose(tab, 1, "Echo in every repeat")
  choose(tab, 2, "Echo in every repeat")
  expect question(tab).is_empty() and outcomes(tab).size == 1
  expect tab.has_text(css("body"), "That echo clashes with departure 1")
}
