import ./choices
import ./gauge { Millimeters }
import ./helpers { hem, rug_of }
import ./sample
import ./wool { Row }

test "the sample has one departure of each main kind" {
  rug = sample.half_woven()
  found = findings(rug, Plan(rug)).map(it => it.departure)
  expect found.map(it => (Int(it.band), Int(it.first), Int(it.end)))
    == [(0, 2, 3), (2, 15, 24), (4, 54, 55), (6, 64, 73)]
  expect found[..3].map(it => it.kind) == [:repeated, :varied, :omitted]
  expect found[3].kind is :shifted(slide) and slide.by == 2
}

// Its rows are 942 / 73 = 12.904 mm, so 144 of them come nearest to the order, and 155 to 200 cm.
test "the sample's lengths" {
  rug = sample.half_woven()
  expect lengths(rug, Plan(rug)) == Lengths { woven: 942, finished: 1858, unadjusted: 2000 }
}

test "a band's extent takes in its extra rows" {
  rug = sample.half_woven()
  found = extents(rug, Plan(rug))
  expect found[0]
    == Extent { designed: Rows { first: 0, end: 6 }, finished: Rows { first: 0, end: 7 } }
  expect found[12].designed.end == 155 and found[12].finished.end == 144
}

test "an accepted departure keeps its number, and knows where its echoes are" {
  var rug = sample.half_woven()
  plan = Plan(rug)
  rug.accept(choices.offered(rug, plan, findings(rug, plan)[3].departure)[0])
  found = findings(rug, Plan(rug))
  expect found.map(it => it.accepted?.choice) == [none, none, none, :keep]
  expect found[3].echoes == [Rows { first: 73, end: 91 }]
}

// Four fixed repeats of three 1 cm rows, the first with some more or fewer. Each echo does the same
// to the other three, so it ends three times as many rows from where Keep does.
test "an echo spoils the length if it's more than a row further from the order than Keep" {
  (first, ordered, spoiled) = each<(List<Row>, Millimeters, Int?)>(
    (hem + [hem[2]], 120, 160),
    (hem + [hem[2]], 139, 160),
    (hem + [hem[2]], 140, none),
    (hem + [hem[2]], 160, none),
    (hem + [hem[2]], 300, none),
    (hem + [hem[2]], 10, 160),
    ([hem[0], hem[2]], 120, 80),
    ([hem[0], hem[2]], 101, 80),
    ([hem[0], hem[2]], 100, none),
  )

  var rug = rug_of([(hem, 4, none)])
  rug.order.length = ordered
  rug.weave(first)
  plan = Plan(rug)
  offers = choices.offered(rug, plan, findings(rug, plan)[0].departure)
  expect offers.last()?.choice == :always
  expect spoiled_length(rug, offers[offers.size - 1], offers[0]) == spoiled
  expect spoiled_length(rug, offers[0], offers[0]) is none
}
