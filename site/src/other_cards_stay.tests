// Deciding one departure leaves the other cards as they were, though they have the same slip.
import test_tabs { css }
import ./page_helpers { choose, drawn_rows, go_to, open_with, type_rows, undecided, wool_for }
import ./rules/helpers { azilal, azilal_rug, recolored }

with test_tabs

const olive_river = recolored(azilal[38..50], :teal, :olive)
const past_olive_river = azilal[..38] + olive_river + azilal[50..54]

const later_rivers: List<Text> = [
  "Motif varied in 90 knots: River, rows 42–44",
  "Motif varied in 90 knots: River, rows 45–47",
  "Motif varied in 90 knots: River, rows 48–50",
]

test "keeping one repeat of the olive River leaves the other three as they were" {
  tab = open_with(azilal_rug(past_olive_river))
  choose(tab, 1, "Keep")
  expect undecided(tab) == later_rivers
  go_to(tab, "Chart")
  expect tab.texts(css("tbody tr")).has("4. River (woven) 4 4 0")

  go_to(tab, "Departures")
  for number in 2..=4 { choose(tab, number, "Keep") }
  expect undecided(tab).is_empty()
  expect drawn_rows(tab, "#loom-rug") == past_olive_river + azilal[54..]
}

test "echoing each repeat of the olive River makes the far River olive" {
  label = each("Echo in every repeat", "Echo at the far end")
  tab = open_with(azilal_rug(past_olive_river))
  for number in 1..=4 { choose(tab, number, label) }
  expect undecided(tab).is_empty()
  expect drawn_rows(tab, "#loom-rug")
    == past_olive_river + azilal[54..105] + olive_river.reversed() + azilal[117..]
  expect wool_for(tab, "Olive") == "360 36 m 58 g" and wool_for(tab, "Teal") is none
}

test "a variation that's kept and then woven again is a variation of the next repeats" {
  tab = open_with(azilal_rug(past_olive_river[..41]))
  choose(tab, 1, "Keep")
  type_rows(tab, past_olive_river[41..])
  expect undecided(tab) == later_rivers
}

test "keeping one row of rose ground leaves the other five as they were" {
  tab = open_with(
    azilal_rug(azilal[..6] + recolored(azilal[6..12], :ivory, :rose) + azilal[12..16])
  )
  choose(tab, 1, "Keep")
  expect undecided(tab)
    == List.filled_by(5, index => "Motif varied in 45 knots: Ivory ground, row {8 + index}")
}
