import random
import test_tabs { BrowserTab, css, open_tab }
import ./rules/design { Band, Design, Leeway, Motif }
import ./rules/gauge { Gauge }
import ./rules/rug { Order, Rug }
import ./rules/wool { Row, Wool }
import ./page_helpers {
  drawn_rows, figures, go_to, listed_matches, listed_swaps, measure, open_with, press_for_band,
  stocks, swap, weigh,
}
import ./rules/helpers { diamond, ground, hem, rug_with, sampler, wave }

with test_tabs

test "a first visit shows the sample rug, which is running long" {
  tab = open_tab("/")
  expect figures(tab) == [
    "94.2 cm",
    "73 of 144 rows",
    "12.9 mm",
    "12.0 mm planned",
    "185.8 cm",
    "0.2 cm under the order",
  ]
  expect tab.texts(css(".picture .note")) == ["200 cm if not redrawn", "Ordered: 186 cm"]
}

test "a measurement redraws the rug, and is still there after a reload" {
  tab = open_with(rug_with(hem + diamond))
  expect figures(tab)
    == ["10 cm", "10 of 45 rows", "10.0 mm", "not measured yet", "45 cm", "just as ordered"]
  measure(tab, "11")
  tab.reload()
  expect figures(tab)
    == ["11 cm", "10 of 41 rows", "11.0 mm", "10.0 mm planned", "45.1 cm", "0.1 cm over the order"]
  half = hem + diamond + diamond + wave
  expect drawn_rows(tab, "#loom-rug") == half + [ground, ground, ground] + half.reversed()
  expect drawn_rows(tab, "#design-rug") == sampler().rows()
}

test "a rug that can't be brought to its length says how far off it will be" {
  tab = open_with(rug_with(hem + diamond))
  expect not tab.is_visible(css(".progress .alert"))
  measure(tab, "20")
  expect tab.has_text(css(".progress .alert"), "can't bring the rug any nearer")
  expect tab.texts(css(".progress dd.danger")) == ["33 cm over the order"]
}

test "a length that's blank or impossible is refused" {
  tab = open_tab("/")
  measure(tab, each("", "0", "-4", "2000.1"))
  expect tab.is_visible("Give a length from 0.1 to 2,000 cm.")
  expect figures(tab)[0] == "94.2 cm"
}

test "an empty loom can't be measured" {
  expect open_with(rug_with([])).is_disabled("Measured length")
}

test "every tab fits a phone" {
  tab = open_tab("/")
  weigh(tab, "Madder", "150")
  swap(tab, "Nila blue", "Charcoal", 80)
  press_for_band(tab, "Match", 8)
  tab.resize(390, 800)
  for label in ["Departures", "Weave", "Compare", "Chart", "Wool", "Design"] {
    go_to(tab, label)
    expect not tab.overflows_horizontally(css("html, [role=tablist]"))
  }
}

test "random use never breaks the page" {
  set_time_limit(3m)
  tab = open_tab("/")
  go_to(tab, each("Departures", "Weave", "Wool", "Design"))
  tab.run_random_steps(40)
}

// The widest and longest design, with 250 distinct rows, woven nearly to its end with many slips.
fn largest_rug(has_twins: Bool = false) -> Rug {
  var rng = random.new(1)
  motifs = List.filled_by(25, index => Motif {
    name: "Motif {index}",
    rows: List.filled_by(10, _ => Row { knots: List.filled_by(160, _ => Wool.all[rng.below(3)]) }),
  })

  leeway = Leeway { least: 1, most: 4 }
  bands = List.filled_by(25, id => Band {
    id,
    motif: if has_twins { min(id, 24 - id) } else { id },
    repeats: 3,
    leeway,
  })

  design = Design(160, motifs, bands) catch flaw { panic("{flaw.message}") }
  var rug =
    Rug(Order { name: "Large", length: 7500, planned: Gauge { rows: 1, length: 10 } }, design)
  var rows = design.rows()[..700].list()
  for index in 0..700 by 14 { rows[index].knots[rng.below(160)] = :teal }
  rug.weave(rows) catch refusal { panic("{refusal.message}") }
  rug
}

test "the largest rug can be worked on" {
  set_time_limit(3m)
  tab = open_with(largest_rug())
  expect tab.count(css(".finding")) == 50
  go_to(tab, "Weave")
  tab.click("Add row 701")
  tab.click("Add row 702")
  tab.click("Add row 703")
  expect figures(tab)[1] == "703 of 750 rows"
}

test "the largest rug can have its wool weighed and swapped" {
  set_time_limit(3m)
  tab = open_with(largest_rug())
  weigh(tab, "Olive", "0")
  swap(tab, "Ivory", "Olive", 702)
  expect stocks(tab)[0].contains("runs out in row 702")
  swap(tab, "Saffron", "Rose", 691)
  go_to(tab, "Weave")
  for label in ["Add row 701", "Add row 702"] { tab.click(label) }
  expect figures(tab)[1] == "702 of 750 rows" and listed_swaps(tab).size == 2
  go_to(tab, "Departures")
  expect tab.count(css(".finding")) == 51
}

test "the largest rug can have every band matched that has a lower twin" {
  set_time_limit(3m)
  var rug = largest_rug(has_twins: true)
  for id in 13..24 { rug.match_band(id) }
  tab = open_with(rug)
  press_for_band(tab, "Match", 25)
  go_to(tab, "Weave")
  for label in ["Add row 701", "Add row 702", "Unpick the last row", "Unpick"] { tab.click(label) }
  expect figures(tab)[1] == "701 of 750 rows" and listed_matches(tab).size == 12
}
