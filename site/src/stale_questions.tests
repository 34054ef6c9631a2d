// A question stays open in one tab while the weaver goes on in another. Her yes was for the rug as
// it was, so it mustn't cost her what she has done since.
import json
import test_tabs { BrowserTab, css, open_tab }
import ./page_helpers { go_to, open_file, open_with }
import ./rules/helpers { diamond, hem, row, rug_with, slipped_beni_ourain }

with test_tabs

table Question | yes: Str {
  unpick       | "Unpick"
  new_rug      | "Replace it"
  sample       | "Replace it"
  open_file    | "Replace it"
  echo         | "Echo it"
}

fn Question.ask(self, tab: BrowserTab) {
  match self {
    :unpick => tab.click("Unpick to here")
    :new_rug => for label in ["New rug", "Start weaving"] { tab.click(label) }
    :sample => for label in ["New rug", "Use the half-woven sample"] { tab.click(label) }
    :open_file => open_file(tab, json.encode(rug_with(hem)))
    :echo => tab.click("Echo at the far end")
  }
}

type Work = weave | choose | measure | draw | open_another

fn Work.carry_out(self, tab: BrowserTab) {
  match self {
    :weave => {
      go_to(tab, "Weave")
      tab.click(css("button", showing: "Add row "))
    }
    :choose => tab.click("Echo in every repeat")
    :measure => {
      tab.type("Measured length", "4")
      tab.click("Record the length")
    }
    :draw => {
      go_to(tab, "Design")
      tab.click("Add a band")
    }
    :open_another => {
      open_file(tab, json.encode(rug_with(hem + diamond)))
      tab.click("Replace it")
    }
  }
}

test "a yes changes nothing once the rug has changed in another tab" {
  (question, work) = (each(Question.all), each(Work.all))
  slipped = rug_with([row("7C N 7C")] + hem[1..])
  first = open_with(if question == :echo { slipped_beni_ourain() } else { slipped })
  question.ask(first)
  second = open_tab("/")
  work.carry_out(second)
  saved = second.stored(:unsent, "rug")
  first.click(question.yes)
  expect second.stored(:unsent, "rug") == saved
  expect first.has_text(css("body"), "The rug has changed, so")
}
