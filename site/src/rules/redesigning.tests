// What becomes of the weaver's place, cards and choices when the design is changed under them.
import ./amendments { Choice }
import ./choices { offered }
import ./departures
import ./design { Band, Motif }
import ./editing { Edit }
import ./helpers {
  cards_of, decide, diamond, from_to, ground, hem, row, rug_of, rug_with, sampler, wave,
}
import ./plan { Plan }
import ./rug { Rug, Step }

fn edit_design(edit rug: Rug, change: Edit) { rug.redesign(editing.apply(rug.design, change)) }

test "renaming a motif loses no echo" {
  var rug = rug_of([([ground], 1, none), (hem, 1, none), ([ground], 3, from_to(1, 4))])
  rug.weave([ground, ground] + hem + [ground, ground])
  decide(edit rug, :mirror)
  edit_design(edit rug, :set_motif(1, Motif { name: "Selvedge", rows: hem }))
  expect Plan(rug).remaining_rows() == [ground, ground]
}

test "a kept variation isn't charted again when the last band is made flexible" {
  (ivory, olive) = (row("15I"), row("15O"))
  var rug = rug_of([([ivory, ivory, ground], 8, none), (wave, 1, none), (hem, 1, none)])
  rug.weave([ground])
  decide(edit rug, :always)
  rug.weave(List.filled(5, ground) + [olive])
  decide(edit rug, :keep)
  rug.reconsider(copy rug.accepted[0])
  edit_design(edit rug, :set_band(editing.with_flexibility(rug.design.bands[2], true)))
  expect not Plan(rug).remaining_rows().has(olive) and rug.accepted.size == 1
}

test "a band that was left out comes back if it's the only one that's left" {
  var rug = rug_of([(hem, 1, none), (diamond, 1, none)])
  rug.weave(diamond)
  decide(edit rug, :keep)
  edit_design(edit rug, :remove_band(1))
  expect rug.accepted.is_empty() and Plan(rug).total_rows() >= diamond.size
}

test "a design that's changed to suit the rows takes their card away, and leaves the choices" {
  var rug = rug_with([hem[0]] + hem + diamond.repeat(3) + [row("5N 5S 5N"), wave[1]])
  decide(edit rug, :mirror)
  plan = Plan(rug)
  rug.accept(offered(rug, plan, departures.find(rug, plan)[1])[0])
  expect cards_of(rug) == [(:repeated, 11, 18)]
  edit_design(edit rug, :set_band(editing.with_repeats(rug.design.bands[1], 3)))
  expect cards_of(rug).is_empty() and rug.accepted.size == 2
}

test "a choice in the last repeat of a band is reopened if another repeat is put after it" {
  blue_tip = [row("7I N 7I")] + diamond[1..]
  var rug = rug_with(hem + blue_tip + sampler().rows()[10..35])
  decide(edit rug, :mirror)
  rug.weave([diamond[0], row("O 5I CMC 6I")])
  decide(edit rug, :keep)
  edit_design(edit rug, :set_band(editing.with_repeats(rug.design.bands[5], 3)))
  expect cards_of(rug) == [(:varied, 36, 37)]
  expect Plan(rug).remaining_rows() == diamond[2..] + blue_tip.reversed() + hem.reversed()
}

test "a kept omission stands when a change below it is undone" {
  spotted = row("7R N 7R")
  var rug = rug_of([(wave, 1, none), ([row("15I")], 1, none), ([ground], 1, none), (hem, 1, none)])
  before = copy rug
  edit_design(edit rug, :set_motif(0, Motif { name: "Wave", rows: wave + [spotted] }))
  rug.weave(wave + [spotted] + hem)
  decide(edit rug, :keep)
  rug.take_back(Step { before, left: [] })
  expect rug.accepted.size == 1 and cards_of(rug) == [(:added, 2, 3), (:omitted, 3, 4)]
}
