// What the weaver has begun to enter lasts until she adds it, and a painted row is for one place.
import test_tabs { BrowserTab, css, open_tab }
import ./page_helpers { drawn_rows, go_to, open_with, unpick_rows }
import ./rules/helpers { hem, rug_with }

with test_tabs

const field = css("#typed-rows")

table Event     | keeps_her_place: Bool {
  reload        | true
  reopen        | true
  change_design | true
  weave_there   | false
  unpick        | false
  new_rug       | false
}

// Gives the tab that she's in afterward.
fn Event.happen(self, tab: BrowserTab) -> BrowserTab {
  match self {
    :reload => tab.reload()
    :reopen => {
      tab.close()
      return open_tab("/")
    }
    :change_design => {
      go_to(tab, "Design")
      tab.click("Add a band")
    }
    :weave_there => {
      other = open_tab("/")
      go_to(other, "Weave")
      other.click(css("button.primary"))
    }
    :unpick => unpick_rows(tab, 1)
    :new_rug => {
      tab.click("New rug")
      tab.type("Knots in a row", "15")
      for label in ["Start weaving", "Replace it"] { tab.click(label) }
    }
  }

  tab
}

test "typed rows outlast everything, and a painted row lasts just as long as her place" {
  (woven, event) = (each(0, 2), each(Event.all))
  if woven == 0 and event == :unpick { return }
  first = open_with(rug_with(hem[..woven]))
  go_to(first, "Weave")
  first.press_in("Your row", "t")
  painted = drawn_rows(first, ".painter")
  first.click("Type rows…")
  first.paste(field, "15I\n3M")
  first.click("Close")

  tab = event.happen(first)
  go_to(tab, "Weave")
  charted = drawn_rows(tab, "#chart-ahead")[..1]
  expect drawn_rows(tab, ".painter") == if event.keeps_her_place { painted } else { charted.list() }
  tab.click("Type rows…")
  expect tab.value(field) == "15I\n3M"
}
