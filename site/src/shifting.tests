// What a shift does to the rows ahead, once it's kept or echoed.
import test_tabs { BrowserTab }
import ./page_helpers { card_titles, choose, drawn_rows, go_to, open_with, type_rows, written_row }
import ./rules/helpers { azilal, azilal_rug, beni_ourain_rug }
import ./rules/rug { Rug }
import ./rules/slides { Slide }

with test_tabs

// Presses "Shift right" once for each of the next rows, and makes a choice for their one card.
fn with_shift(rug: Rug, rows: Int, choice: Str) -> BrowserTab {
  tab = open_with(rug)
  go_to(tab, "Weave")
  for row in 1..=rows {
    tab.click("Shift right")
    tab.click("Add row {rug.woven.size + row}")
  }

  expect card_titles(tab) == ["Motif shifted 1 knot right"]
  choose(tab, 1, choice)
  tab
}

test "shifted seeds are finished where they lie, and their line stays inside the border" {
  choice = each("Keep", "Echo at the far end")
  tab = with_shift(azilal_rug(azilal[..52]), 3, choice)
  drawn = drawn_rows(tab, "#loom-rug")
  expect drawn[55..57] == drawn[52..54].reversed() and drawn[55] != azilal[55]
  for number in [59, 97] { expect written_row(tab, number) == "1C 1M 1S 45C 1S 1M 1C" }
  expect drawn[96..105] == if choice == "Keep" { azilal[96..105] } else { drawn[50..59].reversed() }
}

test "a shifted lattice stays inside its ivory edge" {
  tab = with_shift(beni_ourain_rug(10), 1, "Keep")
  expect written_row(tab, 13) == "3I 1C 11I 1C 4I 1C 11I 1C 4I 1C 11I 1C 1I"
  expect drawn_rows(tab, "#loom-rug").all(it => it.knots[0] == :ivory and it.knots[50] == :ivory)
}

test "flowers whose tips were shifted move whole" {
  tab = with_shift(azilal_rug(azilal[..64]), 3, "Keep")
  for number in [68, 88] {
    expect written_row(tab, number)
      == "1C 1M 1S 4M 1S 1I 1S 13M 1I 2C 1S 2C 1I 13M 1S 1I 1S 2M 1S 1M 1C"
  }
}

test "the eye keeps its point in the columns of flowers that stay" {
  tab = open_with(azilal_rug(azilal[..64]))
  type_rows(tab, azilal[64..70].map(it => Slide { from: 12, to: 39, by: 4 }.apply(it)))
  expect card_titles(tab) == ["Motif shifted 4 knots right"]
  choose(tab, 1, "Keep")
  expect written_row(tab, 78)
    == "1C 1M 1S 13M 1I 2C 2S 2N 2I 2M 1S 3C 1S 2M 2I 2N 2S 2C 1I 5M 1S 1M 1C"
  drawn = drawn_rows(tab, "#loom-rug")
  expect drawn[86..89] == drawn[66..69].reversed()
}
