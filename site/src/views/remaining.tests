import test_tabs { BrowserTab, css, open_tab }
import ../page_helpers { drawn_rows, go_to, open_with }
import ../rules/helpers { diamond, ground, hem, row, rug_with, sampler, swap_from, wave }

with test_tabs

test "the table says what each flexible band gives up" {
  tab = open_with(rug_with(sampler().rows()[..22], ordered: 410))
  go_to(tab, "Chart")
  expect tab.texts(css("tbody tr"))
    == ["3. Wave (woven) 2 2 0", "4. Ground (woven) 3 1 −2", "5. Wave 2 1 −2"]
}

test "a repeat that's given up counts with the row that an echo added to it" {
  tab = open_with(rug_with(hem + diamond + diamond + wave + [row("15O")] + wave, ordered: 410))
  tab.click("Echo in every repeat")
  go_to(tab, "Chart")
  expect tab.texts(css("tbody tr"))[2] == "5. Wave 2 1 −3"
}

fn rows_to_go(tab: BrowserTab) -> Int {
  tab.texts(css(".lead"))[0].cut(' ').0.to_int() else panic("it should begin with a number")
}

test "the table's rows are what the chart has gained over bands that aren't flexible" {
  slipped = each(wave + [row("15O")], wave + [row("15O"), row("15W")], [row("5N 5S 5N"), wave[1]])
  woven = hem + diamond + diamond + wave + slipped + wave + [ground]
  tab = open_with(rug_with(woven, ordered: each(400, 480, 600)))
  tab.click(each("Keep", "Echo in every repeat"))
  go_to(tab, "Chart")
  redrawn = rows_to_go(tab)
  var gained = 0
  for text in tab.texts(css("tbody tr:not(:first-child) td:last-child")) {
    gained += text.replace("−", "-").to_int() else panic("that isn't a number")
  }

  go_to(tab, "Design")
  for band in [4, 5] { tab.click("Band {band} is flexible") }
  go_to(tab, "Chart")
  expect redrawn - rows_to_go(tab) == gained
}

test "each band ahead is drawn and written out, with its rows numbered" {
  tab = open_with(rug_with(hem + diamond + diamond + [wave[0]], ordered: 470))
  go_to(tab, "Chart")
  expect tab.texts(css("section h2")) == [
    "3. Wave rows 19–21",
    "4. Ground rows 22–24",
    "5. Wave rows 25–30",
    "6. Diamond rows 31–44",
    "7. Hem rows 45–47",
  ]
  expect drawn_rows(tab, "#band-3") == [wave[1]] + wave
  expect tab.texts(css("#band-3 text")) == ["19", "20", "21"]
  expect tab.texts(css("#band-4 li")) == ["22–24 15R"]
  expect tab.texts(css("#band-7 li")) == ["45 15M", "46 15S", "47 15C"]
}

test "an echo is written into the chart, which warns while it's undecided" {
  tab = open_with(rug_with([row("7C N 7C")] + hem[1..]))
  go_to(tab, "Chart")
  tab.click("Decide now")
  tab.click("Echo at the far end")
  go_to(tab, "Chart")
  expect not tab.is_visible("Decide now")
  expect tab.texts(css("#band-7 li")) == ["43 15M", "44 15S", "45 7C 1N 7C carried"]
}

test "a finished rug has no chart" {
  tab = open_with(rug_with(sampler().rows()))
  go_to(tab, "Chart")
  expect tab.is_visible("No rows remain.")
}

test "a printout has the chart without the controls" {
  tab = open_tab("/")
  go_to(tab, "Chart")
  expect tab.is_visible("Print") and tab.is_visible(css(".wall"))
  tab.set_printing(true)
  expect tab.is_visible(css("#band-7"))
  expect not tab.is_visible("Print") and not tab.is_visible(css(".wall"))
}

test "the chart marks where each swap starts, in print too" {
  var rug = rug_with(sampler().rows()[..20])
  swap_from(edit rug, 20, :olive, :walnut)
  swap_from(edit rug, 23, :rose, :henna)
  swap_from(edit rug, 24, :teal, :olive)
  tab = open_with(rug)
  go_to(tab, "Chart")
  tab.set_printing(each(false, true))
  expect tab.texts(css("#band-4 li")) == [
    "22 15R",
    "Rose becomes henna from row 23.",
    "23 15H",
    "Teal becomes olive from row 24.",
    "24 15H",
  ]
  expect drawn_rows(tab, "#band-4") == [ground, row("15H"), row("15H")]
  expect tab.count(css(".swap-start")) == 2
  expect tab.attribute(css("#band-4 .swap-start:last-of-type"), "d") == "M0 1h15.5"

  // One that began on the loom is named above the chart.
  expect tab.is_visible("Olive becomes walnut from row 20.") and tab.count(css(".swap")) == 3
  expect tab.is_visible("Rose becomes henna from row 23.")
}
