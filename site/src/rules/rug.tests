import ./helpers { diamond, ground, hem, plain_row, rug_with }
import ./patterns { Pattern }

test "rows are woven all together or not at all" {
  var rug = rug_with(hem)
  expect rug.weave([ground, plain_row(:rose, 16)]) fails Refusal.wrong_width
  expect rug.weave(List.filled(1498, ground)) fails Refusal.loom_is_full
  expect rug.woven == hem
  rug.weave(List.filled(1497, ground))
  expect rug.woven.size == 1500
}

test "a measurement still sets the gauge after rows are added or unpicked" {
  var rug = rug_with(hem + diamond)
  expect rug.gauge().length_of(10) == 100
  rug.measure(125)
  rug.weave(diamond)
  rug.unpick(4)
  expect rug.woven == hem + [diamond[0]]
  expect rug.gauge().length_of(4) == 50
}

test "an empty loom can't be measured" {
  var rug = rug_with([])
  rug.measure(125)
  expect rug.measurement() is none
}

test "a design of another width is refused" {
  var rug = rug_with(hem)
  expect rug.redesign(Pattern.blank.design(16)) fails Refusal.wrong_width
}

test "a saved rug reads back, unless a row has lost a knot" {
  rug = rug_with([helpers.row("15W")])
  saved = json.encode(rug)
  expect json.try_decode<Rug>(saved) == rug
  expect json.try_decode<Rug>(saved.replace("W".repeat(15), "W".repeat(14))) is none
}
