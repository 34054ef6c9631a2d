// Echoes that meet in a row ahead are blended, or else the later is refused.
import test_tabs { BrowserTab }
import ./page_helpers {
  choose, drawn_rows, go_to, knots_of, open_with, outcomes, type_rows, undecided,
}
import ./rules/helpers { azilal, azilal_rug, recolored }
import ./rules/notation
import ./rules/slides { Slide }
import ./rules/wool { Row, Wool }

with test_tabs

const always = "Echo in every repeat"

// One repeat of the lozenges, with another wool for the madder of the left or the middle one.
fn left_in(wool: Wool) -> List<Row> { recolored(azilal[12..25], :madder, wool, from: 3, to: 18) }
fn middle_in(wool: Wool) -> List<Row> { recolored(azilal[12..25], :madder, wool, from: 18, to: 33) }

fn open_lozenges(first: [Row], second: [Row]) -> BrowserTab {
  open_with(azilal_rug(azilal[..12] + first + second + azilal[38..44]))
}

fn far_lozenges(tab: BrowserTab) -> List<Row> { drawn_rows(tab, "#loom-rug")[117..143].list() }

fn is_refused_for(tab: BrowserTab, number: Int) -> Bool {
  tab.is_visible(
    "That echo clashes with departure {number}, so nothing was changed. Keep this one, or reconsider that one."
  )
}

test "two echoes that change different knots are both in the chart" {
  tab = open_lozenges(middle_in(:nila), left_in(:olive))
  for number in each([1, 2], [2, 1]) { choose(tab, number, always) }
  for _ in 0..2 {
    expect outcomes(tab) == List.filled(
      2,
      "Echoed in every repeat. Carried into the chart: rows 120–128, rows 133–141.",
    )
    rows = drawn_rows(tab, "#loom-rug")
    expect rows[122] == rows[135]
      and notation.write(rows[122])
        == "1C 1M 1S 3I 1C 2O 1I 1S 1I 2O 1C 6I 1C 2N 1I 1S 1I 2N 1C 6I 1C 2M 1I 1S 1I 2M 1C 3I 1S 1M 1C"
    expect knots_of(tab, "Nila blue") == "116" and knots_of(tab, "Olive") == "56"
    expect knots_of(tab, "Madder") == "1,751"
    tab.reload()
  }

  choose(tab, 2, "Reconsider")
  expect knots_of(tab, "Nila blue") == "116" and knots_of(tab, "Olive") is none
  expect knots_of(tab, "Madder") == "1,807"
}

test "an echo that would give a knot a second wool is refused, and can still be kept" {
  tab = open_lozenges(middle_in(:nila), middle_in(:olive))
  for number in 1..=2 { choose(tab, number, always) }
  expect undecided(tab) == ["Motif varied in 28 knots: Lozenges, rows 28–36"]
  expect is_refused_for(tab, 1)
  expect knots_of(tab, "Nila blue") == "116" and knots_of(tab, "Olive") is none
  choose(tab, 2, "Keep")
  expect undecided(tab).is_empty() and far_lozenges(tab) == middle_in(:nila).repeat(2)
}

test "a refusal names the departure by its number, and ends when that one is reconsidered" {
  tab = open_lozenges(middle_in(:nila), middle_in(:olive))
  for number in [2, 1] { choose(tab, number, always) }
  expect is_refused_for(tab, 2)
  choose(tab, 2, "Reconsider")
  choose(tab, 1, always)
  expect far_lozenges(tab) == middle_in(:nila).repeat(2)
}

test "echoes at the far end of different repeats don't meet" {
  tab = open_lozenges(middle_in(:nila), middle_in(:olive))
  for number in 1..=2 { choose(tab, number, "Echo at the far end") }
  expect far_lozenges(tab) == middle_in(:olive) + middle_in(:nila)
}

test "an echoed shift isn't torn by a variation" {
  shifted = azilal[12..25].map(row => Slide { from: 3, to: 48, by: 1 }.apply(row))
  var varied = azilal[25..38].list()
  varied[6].knots[24..27].fill(:nila)
  tab = open_lozenges(shifted, varied)
  for number in 1..=2 { choose(tab, number, always) }
  expect far_lozenges(tab) == shifted.repeat(2)
  expect is_refused_for(tab, 1) and undecided(tab) == ["Motif varied in 3 knots: Lozenges, row 32"]
}

test "two echoes that repeat the same row count as one" {
  doubled = azilal[12..19] + azilal[18..25]
  tab = open_lozenges(doubled, doubled)
  for number in 1..=2 { choose(tab, number, always) }
  expect undecided(tab).is_empty()
  rows = drawn_rows(tab, "#loom-rug")
  first = rows.find_last(azilal[13]) else panic("the lozenges have gone")
  expect rows[first - 26..first + 2] == doubled.repeat(2)
  expect outcomes(tab).all(outcome => outcome == outcomes(tab)[0] and outcome.contains("rows"))
}

test "a departure that was woven on an echo has the last word" {
  tab = open_with(azilal_rug(azilal[..12] + middle_in(:nila)))
  choose(tab, 1, always)

  // She puts olive for the blue, except in the tip, which she puts back to madder.
  newer = azilal[12..15] + middle_in(:olive)[3..]
  type_rows(tab, newer + azilal[38..44])
  go_to(tab, "Departures")
  choose(tab, 2, always)
  expect far_lozenges(tab) == newer.reversed().repeat(2)
  choose(tab, 2, "Reconsider")
  expect far_lozenges(tab) == middle_in(:nila).repeat(2)
}

test "a card names a place once, however many repeats its echo leaves out there" {
  tab = open_with(azilal_rug(azilal[..59] + azilal[64..68]))
  choose(tab, 1, always)
  expect outcomes(tab) == ["Echoed in every repeat. Carried into the chart: before row 87."]
}
