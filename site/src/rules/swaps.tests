import ./helpers {
  azilal, azilal_rug, beni_ourain_rug, blue_tip, cards_of, decide, diamond, expect_to_hold_still,
  follow, from_to, ground, hem, knots_left, recolored, row, rug_of, rug_with, starts_of, swap_from,
}
import ./plan { Plan }
import ./rug { Refusal }
import ./sample

test "a swap changes its wool from its row to the end, and stays with that row of the pattern" {
  var rug = sample.half_woven()
  (before, cards) = (Plan(rug).remaining_rows(), cards_of(rug))
  swap_from(edit rug, 122, :madder, :henna)
  expect Plan(rug).remaining_rows() == before[..48] + recolored(before[48..], :madder, :henna)
  expect knots_left(rug, [:madder, :henna]) == [874, 175] and cards_of(rug) == cards

  rug.measure(876)
  expect Plan(rug).total_rows() == 155 and starts_of(rug) == [131]
  expect knots_left(rug, [:madder, :henna]) == [1027, 179]
}

test "a swap reaches echoes and stand-ins, whichever came first" {
  var rug = sample.half_woven()
  for is_swap in each([true, false], [false, true]) {
    if is_swap {
      swap_from(edit rug, 122, :madder, :henna)
    } else {
      decide(edit rug, :mirror, card: 1)
    }
  }

  expect knots_left(rug, [:nila, :henna, :madder]) == [76, 147, 874]
  swap_from(edit rug, 139, :henna, :rose)
  swap_from(edit rug, 109, :nila, :olive)
  expect knots_left(rug, [:nila, :olive, :henna, :rose]) == [48, 28, 90, 57]
}

test "swaps apply in the order of their starts, and at one row in the order they were made" {
  (second, last) = each((44, row("15H")), (45, row("15O")), (43, row("15H")))
  var rug = rug_of([([ground], 45, none)])
  swap_from(edit rug, second, :henna, :olive)
  swap_from(edit rug, 44, :rose, :henna)
  expect Plan(rug).remaining_rows()[42..] == [ground, row("15H"), last]
}

test "a swap whose repeat goes starts with what followed, until the repeat comes back" {
  var rug = beni_ourain_rug(40)
  swap_from(edit rug, 120, :walnut, :henna)
  expect knots_left(rug, [:walnut, :henna]) == [72, 101]
  rug.measure(545)
  expect Plan(rug).counts[3] == 6 and Plan(rug).total_rows() == 122 and starts_of(rug) == [113]
  expect knots_left(rug, [:walnut, :henna]) == [72, 83]
  rug.measure(480)
  expect starts_of(rug) == [120]
}

test "swaps that come to share a row apply as they were made, and can be followed" {
  var rug = rug_of([([ground], 3, from_to(1, 3)), ([row("7R C 7R")], 4, none)])
  swap_from(edit rug, 4, :henna, :olive)
  swap_from(edit rug, 3, :rose, :henna)
  expect Plan(rug).remaining_rows().last() == row("7O C 7O")
  rug.order.length = 60
  expect starts_of(rug) == [3, 3] and Plan(rug).remaining_rows().last() == row("7H C 7H")
  expect_to_hold_still(rug)
}

test "a swap has no rows if its own have gone and nothing followed" {
  var rug = rug_of([(hem, 1, none), ([ground], 3, from_to(1, 3))])
  swap_from(edit rug, 6, :rose, :henna)
  rug.order.length = 50
  expect starts_of(rug) == [6] and Plan(rug).remaining_rows() == hem + [ground, ground]
}

test "a swap needs two wools, a row of the rug, and no accepted departure in or above that" {
  var rug = rug_with(hem + blue_tip[..3])
  decide(edit rug, :keep)
  expect swap_from(edit rug, 10, :rose, :rose) fails Refusal.same_wool
  expect swap_from(edit rug, each(0, -1, 46), :rose, :henna) fails Refusal.no_such_row
  expect swap_from(edit rug, each(1, 4), :rose, :henna) fails Refusal.under_a_choice
  for number in [5, 45] { swap_from(edit rug, number, :rose, :henna) }
  expect starts_of(rug) == [5, 45]
}

test "a swap ahead doesn't explain a row that was woven in the stand-in before it" {
  var rug = rug_of([(hem, 1, none), ([ground], 4, from_to(1, 6)), (hem, 1, none)])
  rug.weave(hem + [ground, row("15H")])
  swap_from(edit rug, 6, :rose, :henna)
  expect cards_of(rug) == [(:varied, 4, 5)]
  expect Plan(rug).remaining_rows() == [row("15H"), row("15H")] + hem
  expect_to_hold_still(rug)
}

// The lozenges begin with a row of plain ground, so the ground's last row could be read as that.
test "no measurement reads a row that was woven as charted into a swap" {
  var rug = azilal_rug(azilal[..each(3, 12)])
  swap_from(edit rug, 13, :madder, :henna)
  follow(edit rug, 12 - rug.woven.size)
  rug.measure(each(120, 150, 170, 200))
  expect cards_of(rug).is_empty() and starts_of(rug)[0] > 12
}

test "a swap can start among rows that she's weaving again, and doesn't reach those below" {
  var rug = azilal_rug([azilal[0]] + azilal[..29] + [azilal[26]])
  if each(false, true) { decide(edit rug, :keep, card: each(0, 1)) }
  (before, cards) = (Plan(rug).remaining_rows(), cards_of(rug))
  swap_from(edit rug, 33, :madder, :henna)
  expect Plan(rug).remaining_rows() == before[..1] + recolored(before[1..], :madder, :henna)
  expect cards_of(rug) == cards and starts_of(rug) == [33]
  expect_to_hold_still(copy rug)
  follow(edit rug, 5)
  expect cards_of(rug).map(it => it.0) == cards.map(it => it.0)
}

test "a swap in a flexible band's far-end echo can be followed" {
  var rug = beni_ourain_rug(0)
  var woven = rug.design.rows()[..30].list()
  woven[22].knots[20] = :madder
  rug.weave(woven)
  decide(edit rug, :mirror)
  swap_from(edit rug, 121, :charcoal, :henna)
  follow(edit rug, 80)
  expect_to_hold_still(rug)
}

test "a swap stays with its row of the pattern when rows are unpicked" {
  var rug = rug_with([hem[0]] + hem)
  swap_from(edit rug, 6, :madder, :henna)
  follow(edit rug, 4)
  rug.unpick(1)
  expect starts_of(rug) == [5]
  follow(edit rug, 9)
  expect cards_of(rug).is_empty() and rug.woven == hem + recolored(diamond, :madder, :henna)
}

test "a swap at a woven row takes away the cards for the stand-in, until it's removed" {
  var rug = azilal_rug(azilal[..41] + recolored(azilal[41..47], :teal, :olive))
  expect cards_of(rug) == [(:varied, 41, 44), (:varied, 44, 47)]
  swap_from(edit rug, 42, :teal, :olive)
  expect cards_of(rug).is_empty() and knots_left(rug, [:olive, :teal]) == [450, 0]
  rug.remove_swap(0)
  expect cards_of(rug) == [(:varied, 41, 44), (:varied, 44, 47)]

  decide(edit rug, :keep)
  expect swap_from(edit rug, 44, :teal, :olive) fails Refusal.under_a_choice
  swap_from(edit rug, 45, :teal, :olive)
  expect cards_of(rug).is_empty()
  follow(edit rug, 108)
  expect cards_of(rug).is_empty() and rug.woven[41..] == recolored(azilal[41..], :teal, :olive)
}

test "a swap at a woven row reads afresh the rows that the stand-in had passed off as others" {
  ivory = row("15I")
  var rug = rug_of([(hem, 1, none), ([ground], 3, none), ([ivory], 3, none), (hem, 1, none)])

  // A choice holds the rows below the start in their places, so then the whole band is swapped.
  (in_rose, is_decided) = each((1, false), (0, true))
  rug.weave([hem[0]] + hem + List.filled(in_rose, ground) + List.filled(3 - in_rose, ivory))
  if is_decided { decide(edit rug, :keep) }
  expect Plan(rug).remaining_rows().size < 6
  swap_from(edit rug, 5 + in_rose, :rose, :ivory)
  expect Plan(rug).remaining_rows() == [ivory, ivory, ivory] + hem
  expect starts_of(rug) == [5 + in_rose]
  expect not cards_of(rug).any(it => it.1 > 1)

  // Without the swap they're still where she wove them.
  rug.remove_swap(0)
  expect cards_of(rug).ends_with([(:varied, 5, 6), (:varied, 6, 7)])
}

test "rows that were woven in the old wool get cards, if a swap starts below them" {
  var rug = rug_with(hem + diamond + diamond[..2])
  ahead = Plan(rug).remaining_rows()
  swap_from(edit rug, 3, :madder, :henna)
  expect cards_of(rug) == [(:varied, 2, 3), (:varied, 4, 9), (:varied, 11, 12)]
  expect Plan(rug).remaining_rows() == recolored(ahead, :madder, :henna)
}

test "a variation under a swap takes in the stand-in's knots once the swap is removed" {
  var rug = rug_with([hem[0]] + hem)
  swap_from(edit rug, 5, :madder, :henna)
  rug.weave([row("7I N 7I"), row("6I CHC 6I")])
  decide(edit rug, :keep)
  expect cards_of(rug) == [(:varied, 4, 5)]
  rug.remove_swap(0)
  expect cards_of(rug) == [(:varied, 4, 6)] and rug.accepted.size == 1
}
