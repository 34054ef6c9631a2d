import test_tabs { BrowserTab, css, open_tab }
import ../page_helpers {
  add_as_charted, card_headings, choose, copy_to_phone, drawn_rows, figures, go_to, knots_of,
  listed_swaps, measure, next_place, open_with, outcomes, stocks, swap, type_rows, weigh,
}
import ../rules/helpers { azilal, azilal_rug, beni_ourain_rug, recolored, rug_with, sampler }
import ../rules/wool { Wool }

with test_tabs

fn knots(tab: BrowserTab, labels: [Str]) -> List<Text> {
  labels.map(label => knots_of(tab, label) else "none")
}

fn suggestion_for(tab: BrowserTab, label: Str) -> List<Text> {
  go_to(tab, "Wool")
  tab.type("Wool to swap", label)
  tab.texts(css(".suggestion"))
}

fn remove_swap(tab: BrowserTab) {
  go_to(tab, "Wool")
  tab.click(css(".swaps button"))
}

test "a short wool is swapped from the start of the repeat where it runs out" {
  tab = open_tab("/")
  (loom, design, found) =
    (drawn_rows(tab, "#loom-rug"), drawn_rows(tab, "#design-rug"), card_headings(tab))
  weigh(tab, "Madder", "150")
  expect tab.value("Wool to swap") == "madder" and tab.is_disabled("Swap from row 122")
  tab.type("Its stand-in", "Henna")
  tab.click("Swap from row 122")
  expect listed_swaps(tab) == ["Madder becomes henna from row 122."]
  expect stocks(tab) == ["There's enough madder. 150 g, weighed at row 73"]
  expect knots(tab, ["Madder", "Henna"]) == ["874", "175"]
  expect drawn_rows(tab, "#loom-rug") == loom[..121] + recolored(loom[121..], :madder, :henna)
  expect drawn_rows(tab, "#design-rug") == design
    and card_headings(tab) == found
    and found.size == 4
  expect figures(tab)[4] == "185.8 cm"

  measure(tab, "87.6")
  expect figures(tab)[1] == "73 of 155 rows"
  expect listed_swaps(tab) == ["Madder becomes henna from row 131."]
  expect knots(tab, ["Madder", "Henna"]) == ["1,027", "179"]
  expect stocks(tab)[0].starts_with("Madder is 14 g short, and runs out in row 122.")
}

test "the suggestion is where a wool runs out if that repeat is begun, or else the next row" {
  tab = open_tab("/")
  expect suggestion_for(tab, "Madder") == ["The suggested start is row 74, your next."]
  weigh(tab, "Madder", "150")
  expect suggestion_for(tab, "Madder")
    == ["The suggested start is row 122, the first of the repeat where it runs out."]
  weigh(tab, "Madder", "10")
  expect stocks(tab)[0].starts_with("Madder is 157 g short, and runs out in row 76.")
  expect suggestion_for(tab, "Madder") == ["The suggested start is row 76, where it runs out."]
  weigh(tab, "Madder", "167")
  expect suggestion_for(tab, "Madder") == ["The suggested start is row 74, your next."]
}

test "a finished rug has no suggestion, and can still be given a swap" {
  tab = open_with(rug_with(sampler().rows()))
  expect suggestion_for(tab, "Madder").is_empty() and tab.is_disabled("Swap")
  swap(tab, "Madder", "Henna", 43)
  expect card_headings(tab) == ["Motif varied in 15 knots Hem, row 43"]
}

test "swaps reach echoes and each other, and are saved with the rug and in its copies" {
  set_time_limit(3m)
  var tab = open_tab("/")
  for is_swap in each([true, false], [false, true]) {
    go_to(tab, "Departures")
    if is_swap { swap(tab, "Madder", "Henna", 122) } else { choose(tab, 2, "Echo at the far end") }
  }

  expect knots(tab, ["Nila blue", "Henna", "Madder"]) == ["76", "147", "874"]
  swap(tab, "Henna", "Rose", 139)
  swap(tab, "Nila blue", "Olive", 109)
  weigh(tab, "Rose", "5")
  match each("as it is", "reloaded", "copied") {
    "reloaded" => tab.reload()
    "copied" => tab = copy_to_phone(tab)
    else => {}
  }

  expect knots(tab, ["Nila blue", "Olive", "Henna", "Rose"]) == ["48", "28", "90", "57"]
  expect listed_swaps(tab) == [
    "Nila blue becomes olive from row 109.",
    "Madder becomes henna from row 122.",
    "Henna becomes rose from row 139.",
  ]
  expect stocks(tab) == ["Rose is 5 g short, and runs out in row 143. 5 g, weighed at row 73"]
}

test "a swap can start at a woven row, above the accepted departures" {
  tab = open_with(azilal_rug(azilal[..41] + recolored(azilal[41..47], :teal, :olive)))
  both = card_headings(tab)
  expect tab.texts(css(".finding hgroup small")) == ["River, rows 42–44", "River, rows 45–47"]
  swap(tab, "Teal", "Olive", 42)
  expect card_headings(tab).is_empty() and knots(tab, ["Olive", "Teal"]) == ["450", "none"]
  remove_swap(tab)
  expect card_headings(tab) == both

  choose(tab, 1, "Keep")
  swap(tab, "Teal", "Olive", 44)
  expect tab.is_visible("A swap has to start above every departure that you've accepted.")
  expect listed_swaps(tab).is_empty()
  swap(tab, "Teal", "Olive", 45)
  expect card_headings(tab) == both[..1]
  add_as_charted(tab, 108)
  expect card_headings(tab) == both[..1] and figures(tab)[1] == "155 of 155 rows"
}

test "an echo that's chosen under a swap outlasts it, without the stand-in" {
  tab = open_with(azilal_rug(azilal[..12]))
  swap(tab, "Madder", "Henna", 13)
  in_henna = recolored(azilal[12..44], :madder, :henna)
  rows = recolored(in_henna[..13], :henna, :nila, from: 18, to: 33) + in_henna[13..]
  go_to(tab, "Weave")
  expect tab.texts(css(".reading code")) == ["1C 1H 1S 45I 1S 1H 1C"]
  type_rows(tab, rows)
  expect card_headings(tab) == ["Motif varied in 28 knots Lozenges, rows 15–23"]
  choose(tab, 1, "Echo at the far end")
  echoed: List<Text> = ["Echoed at the far end. Carried into the chart: rows 133–141."]
  expect outcomes(tab) == echoed
  expect knots(tab, ["Nila blue", "Henna", "Madder"]) == ["88", "1,835", "none"]

  remove_swap(tab)
  expect knots(tab, ["Nila blue", "Henna", "Madder"]) == ["88", "none", "1,835"]
  expect drawn_rows(tab, "#loom-rug")[..44] == azilal[..12] + rows and outcomes(tab) == echoed
  expect tab.count(css(".finding.open")) == 4
}

test "Undo puts back a start that the change moved, and keeps the weighing" {
  tab = open_tab("/")
  weigh(tab, "Madder", "150")
  swap(tab, "Madder", "Henna", 122)
  go_to(tab, "Design")
  tab.click("Remove band 11")
  expect listed_swaps(tab) == ["Madder becomes henna from row 128."]
  go_to(tab, "Design")
  tab.click("Undo")
  expect listed_swaps(tab) == ["Madder becomes henna from row 122."]
  expect knots(tab, ["Henna"]) == ["175"]
  expect stocks(tab) == ["There's enough madder. 150 g, weighed at row 73"]
}

test "a swap whose repeat is given up starts with what followed, and bad ones are refused" {
  tab = open_with(beni_ourain_rug(40))
  swap(tab, "Walnut", "Henna", 120)
  expect knots(tab, ["Walnut", "Henna"]) == ["72", "101"]
  measure(tab, "54.5")
  expect figures(tab)[1] == "40 of 122 rows" and knots(tab, ["Walnut", "Henna"]) == ["72", "83"]

  (stand_in, number, message) = each(
    ("Henna", 0, "The rug doesn't have that row."),
    ("Henna", 123, "The rug doesn't have that row."),
    ("Walnut", 100, "A wool can't stand in for itself."),
  )

  swap(tab, "Walnut", stand_in, number)
  expect tab.is_visible(message) and listed_swaps(tab) == ["Walnut becomes henna from row 113."]
}

test "a swap that has no rows is still listed" {
  tab = open_with(rug_with([]))
  swap(tab, "Madder", "Henna", 43)
  go_to(tab, "Design")
  tab.click("Remove band 7")
  expect listed_swaps(tab) == ["Madder becomes henna, but no rows are left for it."]
}

test "a swap that's recorded after its rows are woven keeps her place" {
  (stand_in, end, place) = each<(Wool, Int, Text)>(
    (:madder, 12, "Lozenges, row 1 of 13 in repeat 1 of 2"),
    (:saffron, 18, "Lozenges, row 7 of 13 in repeat 1 of 2"),
  )

  tab = open_with(azilal_rug(azilal[..9]))
  type_rows(tab, recolored(azilal[9..end], :ivory, stand_in))
  swap(tab, "Ivory", stand_in.label, 10)
  expect card_headings(tab).is_empty() and next_place(tab) == place
  expect drawn_rows(tab, "#loom-rug") == azilal[..9] + recolored(azilal[9..], :ivory, stand_in)
}
