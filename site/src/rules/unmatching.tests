// How a match waits or ends without being released, and what Undo does with it.
import ./choices
import ./departures
import ./design { Band, Leeway }
import ./editing { Edit }
import ./helpers {
  azilal, azilal_rug, beni_ourain_rug, cards_of, edit_design, match_band, matches_of, row, rug_with,
  sampler,
}
import ./plan { Plan }
import ./rug { Rug, Step }
import ./sample
import ./work { Work }

fn matched(take rug: Rug, numbers: [Int]) -> Rug {
  for number in numbers { match_band(edit rug, number) }
  rug
}

fn undo(edit rug: Rug, step: Step) -> Step { Work.take_back(step).carry_out(edit rug) }

test "a match ends with the last row above its twin, and weaving doesn't bring it back" {
  var rug = matched(azilal_rug(azilal[..70]), [8, 10])
  rug.unpick(65)
  expect matches_of(rug) == [(8, 6, 5), (10, 4, 4)]
  rug.unpick(64)
  expect matches_of(rug) == [(10, 4, 4)]
  rug.weave(azilal[64..70])
  expect matches_of(rug) == [(10, 4, 4)]
  rug.unpick(0)
  expect rug.matches.is_empty()
}

test "a match lasts while one row is above its twin, though that row is shifted" {
  var rug = matched(sample.half_woven(), [8])
  rug.unpick(65)
  expect matches_of(rug) == [(8, 6, 5)]
}

test "a match ends even if the twin's last row could pass for the next band's first" {
  var rug = matched(azilal_rug(azilal[..20]), [12])
  rug.unpick(13)
  expect matches_of(rug) == [(12, 2, 6)]
  rug.unpick(12)
  expect rug.matches.is_empty()
}

test "a matched band that's woven longer or shorter waits, and is no departure" {
  var rug = matched(azilal_rug(azilal[..95]), [8, 10])
  (madder, barley) = (azilal[95], azilal[96])
  step = Work.weave(each([madder, madder].list(), [barley])).carry_out(edit rug)
  expect step.ended().is_empty() and matches_of(rug) == [(10, 4, 4)] and cards_of(rug).is_empty()
  rug.unpick(95)
  expect matches_of(rug) == [(8, 6, 5), (10, 4, 4)]
}

// Band 8 is matched, and has been woven one row longer than its twin.
fn waiting_rug() -> Rug {
  var rug = matched(azilal_rug(azilal[..96]), [8])
  _ = Work.weave([azilal[95]]).carry_out(edit rug) catch _ { panic("it fits") }
  rug
}

test "a waiting match comes back while one row is above its twin, and ends with that row" {
  var rug = waiting_rug()
  (kept, left) = each((65, [(8, 6, 5)].list()), (64, []))
  rug.unpick(kept)
  rug.weave(azilal[kept..70])
  expect matches_of(rug) == left
}

test "a waiting match ends only with a change that rules it out, and Undo leaves it waiting" {
  var rug = waiting_rug()
  band = rug.design.bands[7]
  (made, does_end) = each<(Edit, Bool)>(
    (:remove_band(10), false),
    (:set_band(editing.with_repeats(band, 6)), false),
    (:remove_band(5), true),
    (:set_band(Band { ..band, repeats: 6, leeway: none }), true),
  )

  step = edit_design(edit rug, made)
  expect rug.matches.is_empty() == does_end and matches_of(rug).is_empty()
  _ = undo(edit rug, step)
  expect rug == waiting_rug()
}

test "a match that a change brings back waits again after Undo" {
  var rug = waiting_rug()
  step = edit_design(edit rug, :set_band(Band {
    ..rug.design.bands[7],
    leeway: Leeway { least: 1, most: 5 },
  }))

  expect matches_of(rug) == [(8, 6, 5)]
  _ = undo(edit rug, step)
  expect rug == waiting_rug()
}

test "a waiting match outlasts an echo that leaves it room" {
  var rug = waiting_rug(), row = azilal[96]
  row.knots[20] = :olive
  rug.weave([row])
  offers = choices.offered(rug, Plan(rug), departures.find(rug, Plan(rug))[0])
  _ = Work.echo(offers[1], copy rug).carry_out(edit rug)
  rug.unpick(96)
  expect matches_of(rug) == [(8, 6, 5)]
}

test "an echo that needs a matched band longer is accepted, and ends the match" {
  (rows, slipped) = (sampler().rows(), row("O 4N 5T 5N"))
  (woven, repeats) = each((24, 2), (26, 3))
  var rug = matched(rug_with(rows[..19] + [slipped] + rows[20..woven]), [5])
  echo = choices.offered(rug, Plan(rug), departures.find(rug, Plan(rug))[0])
      .first_where(it => it.choice == :mirror)
    else panic("it should be offered")
  _ = Work.echo(echo, copy rug).carry_out(edit rug)
  expect Plan(rug).counts[4] == repeats and Plan(rug).remaining_rows().has(slipped)
  expect rug.matches.is_empty() == (repeats == 3)
}

const upper_madder = sample.half_woven().design.bands[7]

test "a change that parts the two ends the match, as does one that rules out its repeats" {
  var rug = matched(sample.half_woven(), [8, 10])
  before = copy rug
  step = edit_design(
    edit rug,
    each(
      Edit.remove_band(5),
      :remove_band(7),
      :set_band(Band { ..upper_madder, motif: 6 }),
      :order_bands([0, 1, 2, 3, 4, 7, 6, 5]),
      :set_band(Band { ..upper_madder, repeats: 3, leeway: none }),
      :set_band(Band { ..upper_madder, repeats: 6, leeway: Leeway { least: 6, most: 9 } }),
    ),
  )

  expect rug.matches == before.matches[1..]
  after = copy rug
  undone = undo(edit rug, step)
  expect rug == before
  _ = undo(edit rug, undone)
  expect rug == after
}

test "a match stays with its bands when others are removed" {
  var rug = matched(sample.half_woven(), [8])
  _ = edit_design(edit rug, :remove_band(0))
  expect matches_of(rug) == [(7, 5, 5)]
}

test "a match doesn't pass to a band's new twin, and Undo ends one that was made with that" {
  var rug = matched(beni_ourain_rug(20), [5])
  step = edit_design(edit rug, :remove_band(6))
  expect rug.matches.is_empty()
  match_band(edit rug, 5)
  expect matches_of(rug) == [(5, 1, 4)]
  undone = undo(edit rug, step)
  expect matches_of(rug) == [(5, 3, 3)] and undone.ended().size == 1
}

test "Undo keeps a match that was made since, and doesn't bring back one that was released" {
  var rug = matched(sample.half_woven(), [8, 10])
  step = edit_design(edit rug, :remove_band(7))
  rug.release(9)
  match_band(edit rug, 11)
  undone = undo(edit rug, step)
  expect matches_of(rug) == [(8, 6, 5), (12, 2, 6)]
  _ = undo(edit rug, undone)
  expect matches_of(rug) == [(11, 2, 6)]
}

test "once another row is woven, Undo takes back the design alone" {
  var rug = matched(sample.half_woven(), [8, 10])
  step = edit_design(edit rug, :remove_band(7))
  rug.weave(Plan(rug).remaining_rows()[..1])
  _ = undo(edit rug, step)
  expect matches_of(rug) == [(10, 4, 4)]
}
