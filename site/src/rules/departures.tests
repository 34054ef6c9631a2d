import ./helpers {
  azilal, azilal_rug, cards_of, diamond, ground, hem, row, rows, rug_with, sampler, wave,
}

fn found_in(woven: [Row]) -> List<Departure> {
  rug = rug_with(woven)
  find(rug, Plan(rug))
}

fn cards_in(woven: [Row]) -> List<(Kind, Int, Int)> { cards_of(rug_with(woven)) }

test "no part of the design departs from it" {
  expect found_in(sampler().rows()[..each(0..=45)]).is_empty()
}

test "a flexible band isn't a departure until it passes its leeway" {
  start = hem + diamond + diamond + wave
  expect cards_in(start + [ground] + wave.reversed()).is_empty()
  expect cards_in(start + List.filled(6, ground) + wave.reversed()).is_empty()
  expect cards_in(start + List.filled(7, ground) + wave.reversed()).map(it => it.0) == [:repeated]
  expect cards_in(hem + diamond + diamond + [ground, ground]) == [(:omitted, 17, 18)]
}

test "a repeat is found at its extra rows" {
  expect cards_in([hem[0], hem[1], hem[1], hem[2]]) == [(:repeated, 2, 3)]
  expect cards_in(hem + hem + diamond) == [(:repeated, 3, 6)]
}

test "a repeat that's under way takes in the rows that will finish it" {
  [departure] = found_in(hem + hem[..2]) else panic("there should be one")
  expect departure.changes == [Change { row: 2, rows: [hem[2]] + hem }]
}

test "rows that are left out together are one omission" {
  [departure] = found_in([hem[0]] + diamond) else panic("there should be one")
  expect departure.kind == :omitted and departure.first == 1
  expect departure.changes == [Change { row: 1, rows: [] }, Change { row: 2, rows: [] }]
}

test "a varied motif is one departure, with only its changed rows" {
  var varied = diamond
  (varied[1], varied[5]) = (row("6I CNC 6I"), row("6I CNC 6I"))
  [departure] = found_in(hem + diamond + varied) else panic("there should be one")
  expect (departure.kind, departure.band, departure.repeat) == (:varied, 1, 1)
  expect (departure.first, departure.end) == (11, 16)
  expect departure.changes.map(change => change.row) == [1, 5]
}

test "a shift is told from a variation in the same motif" {
  found = found_in(hem + rows("8I C 6I / 7I CMC 5I / 6I CMNMC 4I / 5I CMSSSMC 3I"))
  expect found.size == 2
  expect found[0].kind is :shifted(slide) and slide.by == 1
  expect found[1].kind == :varied and found[1].first == 5
}

test "a row that's nowhere in the motif is an addition" {
  expect cards_in(hem + [row("15O")] + diamond) == [(:added, 3, 4)]
}

fn kinds_in_azilal(woven: [Row]) -> List<Kind> { cards_of(azilal_rug(woven)).map(it => it.0) }

test "a wrong knot is found in any row of the Azilal pattern" {
  at = each(0..150)
  var woven = azilal[..at + 5].list()
  woven[at].knots[20] = :olive
  expect kinds_in_azilal(woven) == [:varied]
}

// A slip in or beside a flexible band may only make that band longer or shorter.
test "a row that's repeated or left out is found anywhere inside the Azilal's fixed bands" {
  at = each(
    [1, 2, 3, 4, 5] + List.filled_by(25, row => 13 + row) + List.filled_by(27, row => 64 + row)
  )
  rows = azilal[..at + 5].list()
  expect kinds_in_azilal(rows[..=at] + rows[at..]) == [:repeated]
  expect kinds_in_azilal(rows[..at] + rows[at + 1..]) == [:omitted]
}

test "a shift is found wherever in the Azilal's lozenges it begins" {
  at = each(13..33)
  var woven = azilal[..at + 4].list()
  for edit shifted in woven[at..] {
    shifted = slides.Slide { from: 3, to: 48, by: -2 }.apply(shifted)
  }

  kinds = kinds_in_azilal(woven)
  expect not kinds.is_empty() and kinds.all(kind => kind is :shifted(slide) and slide.by == -2)
}
