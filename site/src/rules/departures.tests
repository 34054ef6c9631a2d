import ./helpers { diamond, ground, hem, row, rows, rug_with, sampler, wave }
import ./patterns { Pattern }
import ./rug { Order }

fn found_in(woven: [Row]) -> List<Departure> {
  rug = rug_with(woven)
  find(rug, Plan(rug))
}

// The kind of each departure, and its woven rows.
fn summary_of(woven: [Row]) -> List<(Kind, Int, Int)> {
  found_in(woven).map(it => (it.kind, Int(it.first), Int(it.end)))
}

test "no part of the design departs from it" {
  expect found_in(sampler().rows()[..each(0..=45)]).is_empty()
}

test "a flexible band isn't a departure until it passes its leeway" {
  start = hem + diamond + diamond + wave
  expect summary_of(start + [ground] + wave.reversed()).is_empty()
  expect summary_of(start + List.filled(6, ground) + wave.reversed()).is_empty()
  expect summary_of(start + List.filled(7, ground) + wave.reversed()).map(it => it.0) == [:repeated]
  expect summary_of(hem + diamond + diamond + [ground, ground]) == [(:omitted, 17, 18)]
}

test "a repeat is found at its extra rows" {
  expect summary_of([hem[0], hem[1], hem[1], hem[2]]) == [(:repeated, 2, 3)]
  expect summary_of(hem + hem + diamond) == [(:repeated, 3, 6)]
}

test "a repeat that's under way takes in the rows that will finish it" {
  [departure] = found_in(hem + hem[..2]) else panic("there should be one")
  expect departure.changes == [Change { row: 2, rows: [hem[2]] + hem }]
}

test "rows that are left out together are one omission" {
  [departure] = found_in([hem[0]] + diamond) else panic("there should be one")
  expect departure.kind == :omitted and departure.first == 1
  expect departure.changes == [Change { row: 1, rows: [] }, Change { row: 2, rows: [] }]
}

test "a varied motif is one departure, with only its changed rows" {
  var varied = diamond
  (varied[1], varied[5]) = (row("6I CNC 6I"), row("6I CNC 6I"))
  [departure] = found_in(hem + diamond + varied) else panic("there should be one")
  expect (departure.kind, departure.band, departure.repeat) == (:varied, 1, 1)
  expect (departure.first, departure.end) == (11, 16)
  expect departure.changes.map(change => change.row) == [1, 5]
}

test "a shift is told from a variation in the same motif" {
  found = found_in(hem + rows("8I C 6I / 7I CMC 5I / 6I CMNMC 4I / 5I CMSSSMC 3I"))
  expect found.size == 2
  expect found[0].kind is :shifted(slide) and slide.by == 1
  expect found[1].kind == :varied and found[1].first == 5
}

test "a row that's nowhere in the motif is an addition" {
  expect summary_of(hem + [row("15O")] + diamond) == [(:added, 3, 4)]
}

fn azilal_with(woven: [Row]) -> Rug {
  var rug = Rug(Order { ..rug_with([]).order, length: 1550 }, Pattern.azilal.design(51))
  rug.weave(woven) catch refusal { panic("{refusal.message}") }
  rug
}

fn kinds_in_azilal(woven: [Row]) -> List<Kind> {
  rug = azilal_with(woven)
  find(rug, Plan(rug)).map(it => it.kind)
}

test "a wrong knot is found in any row of the Azilal pattern" {
  at = each(0..150)
  var woven = Pattern.azilal.design(51).rows()[..at + 5].list()
  woven[at].knots[20] = :olive
  expect kinds_in_azilal(woven) == [:varied]
}

// A slip in or beside a flexible band may only make that band longer or shorter.
test "a row that's repeated or left out is found anywhere inside the Azilal's fixed bands" {
  at = each(
    [1, 2, 3, 4, 5] + List.filled_by(25, row => 13 + row) + List.filled_by(27, row => 64 + row)
  )
  rows = Pattern.azilal.design(51).rows()[..at + 5].list()
  expect kinds_in_azilal(rows[..=at] + rows[at..]) == [:repeated]
  expect kinds_in_azilal(rows[..at] + rows[at + 1..]) == [:omitted]
}

test "a shift is found wherever in the Azilal's lozenges it begins" {
  at = each(13..33)
  var woven = Pattern.azilal.design(51).rows()[..at + 4].list()
  for edit shifted in woven[at..] {
    shifted = slides.Slide { from: 3, to: 48, by: -2 }.apply(shifted)
  }

  kinds = kinds_in_azilal(woven)
  expect not kinds.is_empty() and kinds.all(kind => kind is :shifted(slide) and slide.by == -2)
}
