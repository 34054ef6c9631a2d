import ./gauge { Gauge }
import ./helpers {
  diamond, expect_to_hold_still, from_to, ground, hem, rug_of, rug_with, sampler, wave,
}
import ./patterns { Pattern }
import ./rug { Order }

test "a rug that's on course goes on as it was designed" {
  plan = Plan(rug_with(hem + diamond[..3]))
  expect plan.remaining_rows() == sampler().rows()[6..]
  expect plan.next_stint().map(line => line.row) == diamond[3..]
}

test "rows that run long are made up for in the flexible bands" {
  var rug = rug_with(hem + diamond)

  // At 11 mm a row, 450 mm is 40.9 rows. Four have to go.
  rug.measure(110)
  plan = Plan(rug)
  expect plan.total_rows() == 41
  expect plan.counts == [1, 2, 1, 3, 1, 2, 1]
}

test "a flexible band that's already woven is left alone" {
  plan = Plan(rug_with(sampler().rows()[..22], ordered: 410))
  expect plan.counts == [1, 2, 2, 1, 1, 2, 1]
}

test "a repeat that has been begun is finished, however long the rug is" {
  plan = Plan(rug_with(hem + diamond + diamond + wave + wave + [wave[0]], ordered: 10))
  expect plan.remaining_rows()
    == [wave[1], ground] + wave.reversed() + diamond + diamond + hem.reversed()
}

test "a row that was woven twice counts toward the length" {
  plan = Plan(rug_with([hem[0]] + hem))
  expect plan.total_rows() == 45 and plan.counts == [1, 2, 2, 2, 2, 2, 1]
}

test "a finished rug has nothing remaining" {
  plan = Plan(rug_with(sampler().rows()))
  expect plan.remaining().is_empty() and plan.next_stint().is_empty()
}

// Its lozenges begin with a row of the ivory ground that comes before them.
test "the Azilal chart holds still while it's followed" {
  ordered = each(1500, 1700, 1860, 2100)
  planned = Gauge { rows: 10, length: 120 }
  expect_to_hold_still(Rug(Order { name: "", length: ordered, planned }, Pattern.azilal.design(21)))
}

test "the chart holds still through flexible neighbors that have the same motif" {
  expect_to_hold_still(rug_of([
    (wave, 3, from_to(1, 5)),
    (wave, 3, from_to(2, 5)),
    (wave, 1, none),
    (hem[..2].list(), 2, from_to(1, 4)),
  ]))
}

test "a long plain stretch comes to its ordered length, whichever band its rows are taken for" {
  var rug = rug_of([([ground], 5, from_to(1, 40)), ([ground], 30, none), (hem, 1, none)])
  rug.weave(List.filled(30, ground))
  expect Plan(rug).remaining_rows() == List.filled(5, ground) + hem
}
