import ./amendments { Choice }
import ./helpers {
  azilal, azilal_rug, cards_of, decide, diamond, follow, hem, knots_left, recolored, row, rug_with,
  swap_from,
}
import ./slides { Slide }

test "an echo carries only what differs from the swapped chart, and doesn't keep the stand-in" {
  var rug = azilal_rug(azilal[..12])
  swap_from(edit rug, 13, :madder, :henna)
  ahead = Plan(rug).remaining_rows()
  rug.weave(recolored(ahead[..13], :henna, :nila, from: 18, to: 33) + ahead[13..32])
  expect cards_of(rug) == [(:varied, 14, 23)]
  decide(edit rug, :mirror)
  expect cards_of(rug).is_empty() and knots_left(rug, [:nila, :henna, :madder]) == [88, 1835, 0]

  rug.remove_swap(0)
  expect rug.accepted.size == 1 and knots_left(rug, [:nila, :henna, :madder]) == [88, 0, 1835]
  expect cards_of(rug)[0] == (:varied, 12, 25)
}

// A diamond with each kind of slip. The shift is still going on, and so are the rows woven again.
const slips: List<List<Row>> = [
  [diamond[0], row("6I CNC 6I"), diamond[2]],
  [diamond[0], row("5I MCMCM 5I"), diamond[2]],
  diamond[..3] + diamond[1..4],
  diamond[..4] + diamond[1..2],
  diamond[..2] + [row("3O 9M 3O")] + diamond[2..4],
  diamond[..2] + diamond[3..],
  diamond[..3].map(it => Slide { from: 0, to: 15, by: 2 }.apply(it)),
]

test "a choice under a swap is the one that she'd have made without it" {
  woven = hem + slips[each(0..slips.size)]
  choice = each(Choice.keep, :mirror, :always)
  var plain = rug_with(woven), swapped = rug_with([])
  swap_from(edit swapped, 1, :madder, :henna)
  swapped.weave(recolored(woven, :madder, :henna))
  expect cards_of(swapped) == cards_of(plain)

  decide(edit plain, choice)
  decide(edit swapped, choice)
  expect cards_of(swapped).is_empty()
  expect Plan(swapped).remaining_rows() == recolored(Plan(plain).remaining_rows(), :madder, :henna)
  swapped.remove_swap(0)
  expect Plan(swapped).remaining_rows() == Plan(plain).remaining_rows()
}

test "a stand-in that the motif has too stays where it was drawn, even in a shift" {
  woven = hem + slips[each(0, 2, 3, 6)]
  var plain = rug_with(woven), swapped = rug_with([])
  swap_from(edit swapped, 1, :madder, :saffron)
  swapped.weave(recolored(woven, :madder, :saffron))
  decide(edit plain, :always)
  decide(edit swapped, :always)
  swapped.remove_swap(0)
  expect Plan(swapped).remaining_rows() == Plan(plain).remaining_rows()
}

test "a stand-in is a wool like any other in a motif that has none of what it stands for" {
  var rug = rug_with([])
  swap_from(edit rug, 1, :teal, :olive)
  rug.weave(hem + [row("7I O 7I")])
  decide(edit rug, :mirror)
  rug.remove_swap(0)

  // One closes this diamond, and the last diamond has both.
  expect cards_of(rug).is_empty() and knots_left(rug, [:olive]) == [3]
}

test "knots in the wool that was swapped out can be kept, and their echo is swapped" {
  var rug = rug_with(hem)
  swap_from(edit rug, 4, :madder, :henna)
  rug.weave([row("M 6I C 7I"), diamond[1], row("5I CMSHC 5I")])
  expect cards_of(rug) == [(:varied, 3, 6)]
  decide(edit rug, :always)
  expect cards_of(rug).is_empty() and knots_left(rug, [:madder]) == [0]
  expect Plan(rug).remaining_rows()[4] == row("H 6I C 7I")
  follow(edit rug, 39)
  expect cards_of(rug).is_empty()
}

test "a choice that's reconsidered after its swap has gone leaves one card for its rows" {
  var rug = rug_with(hem)
  swap_from(edit rug, 4, :madder, :henna)
  rug.weave([diamond[0], row("6I NHC 6I")])
  decide(edit rug, :keep)
  rug.remove_swap(0)
  rug.reconsider(copy rug.accepted[0])
  expect departures.find(rug, Plan(rug)).map(it => it.charted[0].rows) == [[diamond[1]]]
}

test "rows that are woven again in the wool that was swapped out are settled by one Keep" {
  var rug = rug_with(hem + diamond[..4])
  swap_from(edit rug, 8, :charcoal, :walnut)
  rug.weave([row("5I WMSMW 5I"), diamond[3]])
  decide(edit rug, :keep)
  expect cards_of(rug).is_empty()
}
