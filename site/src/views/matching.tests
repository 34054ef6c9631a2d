import test_tabs { BrowserTab, css, open_tab }
import ../page_helpers {
  add_as_charted, choose, copy_to_phone, drawn_rows, enter, figures, finished_length,
  flexible_repeats, go_to, knots_of, listed_matches, listed_swaps, measure, notices, open_with,
  press_for_band, press_in_design, stocks, swap, type_rows, unpick_rows, waiting_matches, weigh,
}
import ../rules/helpers {
  azilal, azilal_rug, beni_ourain_rug, hem, recolored, row, rug_of, rug_with, sampler,
}

with test_tabs

fn length(tab: BrowserTab) -> Text { "{figures(tab)[1]}, {finished_length(tab)}" }

fn cards(tab: BrowserTab) -> List<Text> {
  go_to(tab, "Departures")
  tab.texts(css(".finding"))
}

const madder_match: List<Text> = ["8. Madder ground Matched to band 6, with 5 repeats"]

test "a match centers the eye, is saved with the rug and in its copies, and can be released" {
  var tab = open_tab("/")
  (loom, drawn, found) = (drawn_rows(tab, "#loom-rug"), drawn_rows(tab, "#design-rug"), cards(tab))
  press_for_band(tab, "Match", 8)
  match each("as it is", "reloaded", "copied") {
    "reloaded" => tab.reload()
    "copied" => tab = copy_to_phone(tab)
    else => {}
  }

  expect listed_matches(tab) == madder_match and flexible_repeats(tab) == "6 4 5 5 2 2"
  expect length(tab) == "73 of 145 rows, 187.1 cm" and knots_of(tab, "Madder") == "1,186"
  expect drawn_rows(tab, "#loom-rug")[..97] == loom[..91] + loom[59..64] + [loom[93]]
  expect drawn_rows(tab, "#design-rug") == drawn and cards(tab) == found and found.size == 4

  press_for_band(tab, "Release", 8)
  expect listed_matches(tab).is_empty() and flexible_repeats(tab) == "6 4 5 2 2 4"
  expect length(tab) == "73 of 144 rows, 185.8 cm" and drawn_rows(tab, "#loom-rug") == loom
  expect drawn_rows(tab, "#design-rug") == drawn and notices(tab).is_empty()
}

test "several bands can be matched, however far that leaves the rug from its order" {
  tab = open_tab("/")
  for number in [8, 10, 12] { press_for_band(tab, "Match", number) }
  expect flexible_repeats(tab) == "6 4 5 5 4 6" and length(tab) == "73 of 155 rows, 200 cm"
  expect tab.has_text(css(".progress .alert"), "you can release a match")
  for number in [8, 12] { press_for_band(tab, "Release", number) }
  expect flexible_repeats(tab) == "6 4 5 1 4 2" and length(tab) == "73 of 147 rows, 189.7 cm"
  expect listed_matches(tab) == ["10. River Matched to band 4, with 4 repeats"]
}

test "a new measurement and a new order leave a band matched" {
  tab = open_tab("/")
  press_for_band(tab, "Match", 8)
  measure(tab, "82")
  expect flexible_repeats(tab) == "6 4 5 5 6 10" and length(tab) == "73 of 165 rows, 185.3 cm"
  go_to(tab, "Design")
  enter(tab, "Ordered length (cm)", "100")
  expect flexible_repeats(tab) == "6 4 5 5 2 2" and listed_matches(tab) == madder_match
}

test "a swap keeps its row of the pattern, and the wool follows a match" {
  tab = open_tab("/")
  weigh(tab, "Madder", "150")
  swap(tab, "Madder", "Henna", 122)
  press_for_band(tab, "Match", 8)
  expect listed_swaps(tab) == ["Madder becomes henna from row 125."]
  expect knots_of(tab, "Henna") == "171" and knots_of(tab, "Madder") == "1,015"
  expect stocks(tab)[0].starts_with("Madder is 12 g short, and runs out in row 117.")
}

const too_soon = "A band can't be matched until you've woven a row above its twin."

test "a match is refused until a row is woven above the twin" {
  var rug = beni_ourain_rug(4)
  rug.weave(rug.woven[..3].list())
  tab = open_with(rug)
  saved = tab.stored(:unsent, "rug")
  press_for_band(tab, "Match", 7)
  expect tab.is_visible(too_soon) and tab.stored(:unsent, "rug") == saved

  rug.weave(rug.design.rows_of(1)[..2])
  later = open_with(rug)
  press_for_band(later, "Match", 7)
  expect flexible_repeats(later) == "7 1 7 1 7" and length(later) == "9 of 141 rows, 169.2 cm"
  expect not later.is_visible(too_soon)
  press_for_band(later, "Match", 5)
  expect later.is_visible(too_soon)
  expect listed_matches(later) == ["7. Ivory ground Matched to band 1, with 7 repeats"]
}

test "Match is offered just for the bands whose twins are lower" {
  tab = open_with(rug_with([]))
  go_to(tab, "Chart")
  expect tab.texts(css(".twins li")) == [
    "5. Wave Its twin is band 3 Match",
    "6. Diamond Its twin is band 2 Match",
    "7. Hem Its twin is band 1 Match",
  ]

  lone = open_with(rug_of([(hem, 1, none)]))
  go_to(lone, "Chart")
  expect lone.count(css(".twins")) == 0
}

test "a printout marks the matched bands and names their twins, without the controls" {
  tab = open_tab("/")
  press_for_band(tab, "Match", 8)
  tab.set_printing(true)
  expect tab.texts(css("#band-8 .matched")) == ["Matched to band 6, with 5 repeats"]
  expect tab.is_visible(css("#band-8 .matched")) and tab.is_visible(css(".twins .matched"))
  expect not tab.is_visible("Release band 8") and not tab.is_visible("Its twin is band 4")
}

test "a band stays marked once it's woven, and on a finished rug" {
  var rug = rug_with(sampler().rows()[..each(30, 45)])
  rug.match_band(4)
  tab = open_with(rug)
  expect listed_matches(tab) == ["5. Wave Matched to band 3, with 2 repeats"]
  press_for_band(tab, "Release", 5)
  expect listed_matches(tab).is_empty()
}

const has_ended = "The match of band 8, Madder ground, has ended."

test "a match outlasts weaving and unpicking, until no row is left above its twin" {
  set_time_limit(3m)
  tab = open_with(azilal_rug(azilal[..59] + [azilal[59]].repeat(8) + azilal[64..72]))
  expect flexible_repeats(tab).starts_with("6 4 8 5")
  press_for_band(tab, "Match", 8)
  expect flexible_repeats(tab).starts_with("6 4 8 8") and figures(tab)[1] == "75 of 155 rows"
  expect knots_of(tab, "Madder") == "1,365"
  go_to(tab, "Weave")
  enter(tab, "Rows woven as charted", "80")
  expect figures(tab)[1] == "155 of 155 rows" and cards(tab).is_empty()

  unpick_rows(tab, 155 - 68)
  expect listed_matches(tab) == ["8. Madder ground Matched to band 6, with 8 repeats"]
  expect figures(tab)[1] == "68 of 155 rows" and notices(tab).is_empty()
  unpick_rows(tab, 2)
  expect notices(tab) == ["{has_ended} No row is woven above its twin."]
  expect listed_matches(tab).is_empty()
}

test "the page names each of the matches that end at once" {
  tab = open_tab("/")
  for number in 8..=13 { press_for_band(tab, "Match", number) }
  go_to(tab, "Departures")
  choose(tab, 1, "Unpick to here")
  tab.click("Unpick")
  expect notices(tab).size == 6 and listed_matches(tab).is_empty()
  expect tab.is_visible("{has_ended} No row is woven above its twin.")
}

test "a match outlasts a change to other bands, and its Undo" {
  tab = open_tab("/")
  press_for_band(tab, "Match", 8)
  press_in_design(tab, ["Remove band 11"])
  expect listed_matches(tab) == madder_match and length(tab) == "73 of 139 rows, 179.4 cm"
  press_in_design(tab, ["Undo"])
  expect listed_matches(tab) == madder_match and length(tab) == "73 of 145 rows, 187.1 cm"
  expect notices(tab).is_empty()
}

test "the page says when a change to the design ends a match, and whether Undo brings it back" {
  tab = open_tab("/")
  press_for_band(tab, "Match", 8)
  press_in_design(tab, [each("Remove band 8", "Remove band 6")])
  expect notices(tab) == ["{has_ended} The design has changed. Undo brings it back."]
  expect listed_matches(tab).is_empty()
  press_in_design(tab, ["Undo"])
  expect listed_matches(tab) == madder_match and notices(tab).size == 1

  press_in_design(tab, ["Redo"])
  expect listed_matches(tab).is_empty() and notices(tab).size == 2
  go_to(tab, "Weave")
  tab.click("Add row 74")
  press_in_design(tab, ["Undo"])
  expect listed_matches(tab).is_empty()
  expect tab.is_visible(
    "The match of band 8, Madder ground, didn't come back, since the rug has changed."
  )
}

test "the page says when an echo ends a match, and when rows leave it waiting" {
  rows = sampler().rows()
  var rug = rug_with(rows[..19] + [row("O 4N 5T 5N")] + rows[20..28])
  rug.match_band(4)
  tab = open_with(rug)
  is_woven = each(true, false)
  if is_woven {
    type_rows(tab, [row("5T 5N 5T"), row("5N 5T 5N")])
  } else {
    choose(tab, 1, "Echo at the far end")
    tab.click("Echo it")
  }

  news = if is_woven {
    "doesn't hold with these rows. It's waiting until it can."
  } else {
    "has ended. The band can no longer have its twin's repeats."
  }

  expect notices(tab) == ["The match of band 5, Wave, {news}"]
  expect listed_matches(tab).is_empty()
    and waiting_matches(tab).size == if is_woven { 1 } else { 0 }
}

const ivory_match: List<Text> = ["12. Ivory ground Matched to band 2, with 6 repeats"]

test "a match outlasts a change of wool that's recorded afterward" {
  tab = open_with(azilal_rug(azilal[..128]))
  press_for_band(tab, "Match", 12)
  type_rows(tab, recolored(azilal[128..131], :ivory, :saffron))
  swap(tab, "Ivory", "Saffron", 129)
  measure(tab, "161")
  expect listed_matches(tab) == ivory_match and length(tab) == "131 of 155 rows, 190.5 cm"
}

test "a match outlasts a stripe, whether or not the next row is entered with it" {
  tab = open_tab("/")
  press_for_band(tab, "Match", 12)
  add_as_charted(tab, 64)
  rows = recolored(azilal[6..7], :ivory, :saffron) + [azilal[6]]
  at_once = each(1, 2)
  for typed in rows.chunks(at_once) { type_rows(tab, typed) }
  expect notices(tab).has("The match of band 12, Ivory ground, is back.") == (at_once == 1)
  expect listed_matches(tab) == ivory_match and flexible_repeats(tab).ends_with(" 6")
}

const does_not_hold =
  "The match of band 8, Madder ground, doesn't hold with these rows. It's waiting until it can."

test "a match waits while a row too many is woven, unless it's released" {
  tab = open_tab("/")
  press_for_band(tab, "Match", 8)
  add_as_charted(tab, 23)
  for label in ["Repeat the last row", "Add row 97"] { tab.click(label) }
  expect notices(tab) == [does_not_hold] and listed_matches(tab).is_empty()
  tab.reload()
  expect waiting_matches(tab) == ["8. Madder ground Waiting to match band 6 Release"]

  is_released = each(false, true)
  if is_released { press_for_band(tab, "Release", 8) }
  unpick_rows(tab, 1)
  expect waiting_matches(tab).is_empty()
  if is_released {
    expect notices(tab).is_empty() and listed_matches(tab).is_empty()
  } else {
    expect notices(tab) == ["The match of band 8, Madder ground, is back."]
    expect listed_matches(tab) == madder_match
  }
}

test "two tabs share their matches" {
  (first, second) = (open_tab("/"), open_tab("/"))
  press_for_band(first, "Match", 8)
  press_for_band(second, "Match", 10)
  expect listed_matches(first).size == 2
  press_for_band(second, "Release", 8)
  expect listed_matches(first) == ["10. River Matched to band 4, with 4 repeats"]
}
