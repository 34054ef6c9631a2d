// What becomes of the weaver's place, cards and choices when the design is changed under them.
import ./chart
import ./design { Band, Motif }
import ./editing { Edit }
import ./helpers {
  blue_tip, cards_of, decide, diamond, edit_design, from_to, ground, hem, knots_left, row, rug_of,
  rug_with, sampler, starts_of, swap_from, wave,
}
import ./plan { Plan }
import ./rug { Step }
import ./sample
import ./work { Work }

test "renaming a motif loses no echo" {
  var rug = rug_of([([ground], 1, none), (hem, 1, none), ([ground], 3, from_to(1, 4))])
  rug.weave([ground, ground] + hem + [ground, ground])
  decide(edit rug, :mirror)
  _ = edit_design(edit rug, :set_motif(1, Motif { name: "Selvedge", rows: hem }))
  expect Plan(rug).remaining_rows() == [ground, ground]
}

test "a kept variation isn't charted again when the last band is made flexible" {
  (ivory, olive) = (row("15I"), row("15O"))
  var rug = rug_of([([ivory, ivory, ground], 8, none), (wave, 1, none), (hem, 1, none)])
  rug.weave([ground])
  decide(edit rug, :always)
  rug.weave(List.filled(5, ground) + [olive])
  decide(edit rug, :keep)
  rug.reconsider(copy rug.accepted[0])
  _ = edit_design(edit rug, :set_band(editing.with_flexibility(rug.design.bands[2], true)))
  expect not Plan(rug).remaining_rows().has(olive) and rug.accepted.size == 1
}

test "a band that was left out comes back if it's the only one that's left" {
  var rug = rug_of([(hem, 1, none), (diamond, 1, none)])
  rug.weave(diamond)
  decide(edit rug, :keep)
  _ = edit_design(edit rug, :remove_band(1))
  expect rug.accepted.is_empty() and Plan(rug).total_rows() >= diamond.size
}

test "a design that's changed to suit the rows takes their card away, and leaves the choices" {
  var rug = rug_with([hem[0]] + hem + diamond.repeat(3) + [row("5N 5S 5N"), wave[1]])
  decide(edit rug, :mirror)
  decide(edit rug, :keep, card: 1)
  expect cards_of(rug) == [(:repeated, 11, 18)]
  _ = edit_design(edit rug, :set_band(editing.with_repeats(rug.design.bands[1], 3)))
  expect cards_of(rug).is_empty() and rug.accepted.size == 2
}

test "a choice in the last repeat of a band is reopened if another repeat is put after it" {
  var rug = rug_with(hem + blue_tip + sampler().rows()[10..35])
  decide(edit rug, :mirror)
  rug.weave([diamond[0], row("O 5I CMC 6I")])
  decide(edit rug, :keep)
  _ = edit_design(edit rug, :set_band(editing.with_repeats(rug.design.bands[5], 3)))
  expect cards_of(rug) == [(:varied, 36, 37)]
  expect Plan(rug).remaining_rows() == diamond[2..] + blue_tip.reversed() + hem.reversed()
}

test "a kept omission stands when a change below it is undone" {
  spotted = row("7R N 7R")
  var rug = rug_of([(wave, 1, none), ([row("15I")], 1, none), ([ground], 1, none), (hem, 1, none)])
  before = copy rug
  _ = edit_design(edit rug, :set_motif(0, Motif { name: "Wave", rows: wave + [spotted] }))
  rug.weave(wave + [spotted] + hem)
  decide(edit rug, :keep)
  rug.take_back(Step { before, design_left: rug.design, choices_left: [], matches_left: [] })
  expect rug.accepted.size == 1 and cards_of(rug) == [(:added, 2, 3), (:omitted, 3, 4)]
}

test "a swap whose band is removed starts with the next, until that's undone" {
  var rug = sample.half_woven()
  swap_from(edit rug, 122, :madder, :henna)
  step = edit_design(edit rug, :remove_band(10))
  expect starts_of(rug) == [128]
  expect Plan(rug).spots()[127].place == chart.Place { band: 10, repeat: 0, row: 0 }
  if each(false, true) { rug.weave(Plan(rug).remaining_rows()[..1]) }
  undone = Work.take_back(step).carry_out(edit rug)
  expect starts_of(rug) == [122] and knots_left(rug, [:henna]) == [175]
  rug.take_back(undone)
  expect starts_of(rug) == [128]
}

test "a swap goes with its row when bands are moved, or a motif gains or loses a row" {
  taller = Motif { name: "Diamond", rows: diamond + [ground] }
  shorter = Motif { name: "Diamond", rows: diamond[..6] }
  (before, change, after) = each<(Int, Edit, Int)>(
    (31, :remove_band(0), 28),
    (31, :order_bands([5]), 3),
    (6, :set_motif(1, taller), 6),
    (31, :set_motif(1, taller), 34),
    (31, :set_motif(1, shorter), 28),

    // These rows go, and the last has nothing after it.
    (10, :set_motif(1, shorter), 10),
    (29, :set_motif(1, shorter), 27),
    (12, :set_band(Band { id: 1, motif: 1, repeats: 1 }), 11),
    (44, :remove_band(6), 43),
  )

  var rug = rug_with([])
  swap_from(edit rug, before, :madder, :henna)
  _ = edit_design(edit rug, change)
  rug.order.length = 10 * rug.design.rows().size
  expect starts_of(rug) == [after]
}

test "a new band doesn't bring back a swap whose band had its id" {
  var rug = rug_with([])
  swap_from(edit rug, 44, :rose, :henna)
  for change in [Edit.remove_band(6), :add_band] { _ = edit_design(edit rug, change) }
  expect knots_left(rug, [:henna]) == [0] and rug.swaps.size == 1
}

test "Undo keeps a swap that was made since, and doesn't bring back one that was removed" {
  var rug = rug_with([row("7C N 7C")] + hem[1..])
  decide(edit rug, :mirror)
  swap_from(edit rug, 12, :madder, :henna)
  step = edit_design(edit rug, :remove_band(6))
  expect rug.accepted.is_empty()
  rug.remove_swap(0)
  swap_from(edit rug, 13, :madder, :henna)
  rug.take_back(step)
  expect rug.accepted.size == 1 and starts_of(rug) == [13]
}

test "Undo leaves the rows as they're read with the swaps that there are now" {
  ivory = row("15I")
  var rug = rug_of([(hem, 1, none), ([ground], 3, none), ([ivory], 3, none), (hem, 1, none)])
  rug.weave([hem[0]] + hem + [ivory, ivory, ivory])
  decide(edit rug, :keep)
  is_removed = each(false, true)
  if is_removed { swap_from(edit rug, 5, :rose, :ivory) }
  step = edit_design(edit rug, :add_band)
  if is_removed { rug.remove_swap(0) } else { swap_from(edit rug, 5, :rose, :ivory) }
  rug.take_back(step)
  expect Plan(rug).remaining_rows() == [ivory, ivory, ivory] + hem
}

test "moving a band reopens its own choices, and leaves those of the bands that it passes" {
  var rug = sample.half_woven()
  for _ in 0..2 { decide(edit rug, :mirror) }
  (ids, reopened) = each<(List<Int>, Int)>(
    ([0, 1, 2, 3, 4, 5, 6, 7, 8, 10, 11, 12, 9], 0),
    ([0, 1, 2, 3, 4, 5, 6, 10, 7, 8, 9, 11, 12], 1),
    ([0, 1, 2, 3, 4, 5, 6, 7, 8, 10, 9, 11, 12], 1),
  )

  expect edit_design(edit rug, :order_bands(ids)).reopened().size == reopened
  expect knots_left(rug, [:nila]) == [if reopened == 0 { 76 } else { 48 }]
}
