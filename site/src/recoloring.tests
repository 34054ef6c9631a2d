// A motif that's woven on another of the rug's grounds is still that motif.
import test_tabs
import ./page_helpers { card_titles, figures, next_place, open_with, type_rows }
import ./rules/helpers { azilal, azilal_rug, recolored }

with test_tabs

test "lozenges on madder are one variation, whether their rows are typed singly or together" {
  tab = open_with(azilal_rug(azilal[..12]))
  for rows in recolored(azilal[12..25], :ivory, :madder).chunks(each(13, 1)) {
    type_rows(tab, rows)
  }

  expect card_titles(tab) == ["Motif varied in 426 knots"]
  expect next_place(tab) == "Lozenges, row 1 of 13 in repeat 2 of 2"
  expect figures(tab)[1] == "25 of 155 rows" and figures(tab)[4] == "186 cm"
}

test "the eye on ivory is one variation" {
  tab = open_with(azilal_rug(azilal[..64]))
  type_rows(tab, recolored(azilal[64..91], :madder, :ivory, from: 3, to: 48))
  expect card_titles(tab) == ["Motif varied in 858 knots"]
  expect next_place(tab) == "Madder ground, row 1 of 5" and figures(tab)[1] == "91 of 155 rows"
}
