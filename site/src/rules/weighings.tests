import ./editing
import ./helpers { decide, diamond, hem, row, rug_with }
import ./plan { Plan }
import ./rug { Rug }
import ./sample
import ./work { Work }

// The grams that a wool is short, and the number of the row where it runs out.
fn short_of(rug: Rug, wool: Wool) -> (Int, Int)? {
  weighing = rug.weighing_of(wool) else panic("it hasn't been weighed")
  short = try weighing.shortage(Plan(rug).remaining_rows(), rug.order.yarn)
  (short.grams, rug.woven.size + short.ahead + 1)
}

test "a wool is short if the knots still to tie take more than was weighed" {
  (wool, grams, expected) = each<(Wool, Grams, (Int, Int)?)>(
    (:madder, 150, (17, 129)),
    (:madder, 100, (67, 92)),
    (:madder, 167, none),
    (:ivory, 200, none),
    (:teal, 28, (1, 108)),
    (:olive, 0, none),
  )

  var rug = sample.half_woven()
  rug.weigh(wool, grams)
  expect short_of(rug, wool) == expected
}

test "knots that are unpicked aren't given back, until the wool is weighed again" {
  var rug = sample.half_woven()
  decide(edit rug, :keep, card: 3)
  rug.weigh(:madder, 150)
  rug.weave(Plan(rug).remaining_rows()[..10])
  expect rug.weighings == [Weighing { wool: :madder, grams: 150, woven: 73, tied: 278 }]
  expect short_of(rug, :madder) == some((17, 129))
  rug.unpick(73)
  expect short_of(rug, :madder) == some((62, 93))
  rug.weigh(:madder, 150)
  expect short_of(rug, :madder) == some((17, 129)) and rug.weighings.size == 1
}

test "knots count though they weren't charted, and a blank forgets just its own wool" {
  var rug = rug_with(hem)
  rug.weigh(:olive, 0)
  rug.weigh(:ivory, 5)
  rug.weave([row("7I 2O 6I")])
  expect rug.weighings.map(it => it.tied) == [2, 13]

  // She has used more than she weighed, but no remaining row needs it.
  expect short_of(rug, :olive) is none
  rug.weigh(:olive, none)
  expect rug.weighings.map(it => it.wool) == [:ivory]
}

test "a wool that she has already used up runs out in the next row that needs it" {
  var rug = rug_with([])
  rug.weigh(:saffron, 1)
  expect short_of(rug, :saffron) == some((7, 2))
  rug.weave(hem + [diamond[0]])
  expect short_of(rug, :saffron) == some((7, 6))
}

test "the shortfall and its row stay the same while the chart is followed up to there" {
  var rug = sample.half_woven()
  rug.weigh(:madder, 100)
  for next in Plan(rug).remaining_rows()[..91 - 73] {
    rug.weave([next])
    expect short_of(rug, :madder) == some((67, 92))
  }
}

test "a weighing doesn't change the chart" (wool: Wool, grams: Grams?) {
  var rug = rug_with([hem[0]] + hem + diamond)
  before = Plan(rug)
  rug.weigh(wool, grams)
  expect Plan(rug) == before
}

test "Undo loses no weighing, and takes back no knot" {
  var rug = rug_with(hem)
  step = Work.redesign(editing.apply(rug.design, :add_band)).carry_out(edit rug)
  rug.weigh(:ivory, 40)
  rug.weave(diamond)
  rug.unpick(3)
  rug.take_back(step)
  expect rug.weighings == [Weighing { wool: :ivory, grams: 40, woven: 3, tied: 80 }]
}
