import json
import ./amendments { Accepted, Amendment, Change, Departure, Reach }
import ./helpers { diamond, ground, hem, rug_with, sampler, wave }
import ./rug { Clash }

// Accepts a departure in the first row, which puts `rows` in place of the first wave's first row.
fn amend_waves(edit rug: Rug, reach: Reach, rows: List<Row>) {
  departure = Departure {
    kind: :varied,
    band: 0,
    repeat: 0,
    first: 0,
    end: 1,
    charted: [Change { row: 0, rows: [ground] }],
    changes: [Change { row: 0, rows: [hem[0]] }],
  }

  amendment = Amendment { band: 2, reach, changes: [Change { row: 0, rows }], is_echo: true }
  rug.accept(Accepted { departure, choice: :mirror, amendments: [amendment] })
}

fn waves_of(rug: Rug, repeats: Int) -> List<Row> {
  lines = lines_of(lay_out(rug, [1, 2, repeats, 3, 2, 2, 1]))
  lines.filter(line => line.place.band == 2).map(line => line.row)
}

test "with nothing accepted, the chart is the design" {
  lines = lines_of(lay_out(rug_with([]), [1, 2, 2, 3, 2, 2, 1]))
  expect lines.map(line => line.row) == sampler().rows()
}

test "an amendment that's counted from the end stays there as its band grows" {
  var rug = rug_with(hem)
  amend_waves(edit rug, :from_end(0), [ground, ground])
  expect waves_of(rug, 1) == [ground, ground, wave[1]]
  expect waves_of(rug, 3) == wave + wave + [ground, ground, wave[1]]
  expect band_height(rug, 2, 3) == 7
}

test "an amendment that clashes with an earlier one is refused, if they share a repeat" {
  var rug = rug_with(hem)
  amend_waves(edit rug, :onward(1), [])
  expect amend_waves(edit rug, each(Reach.from_start(2), :from_end(0), :onward(0)), [
    ground,
  ]) fails Clash { .. }
  amend_waves(edit rug, :from_start(0), [ground])
  expect waves_of(rug, 3) == [ground, wave[1], wave[1], wave[1]]
}

test "of two amendments that were saved although they clash, the later has the last word" {
  var rug = rug_with(hem)
  amend_waves(edit rug, :onward(1), [])
  amend_waves(edit rug, :from_start(0), [ground])
  saved = json.encode(rug).replace(`{"from_start":0}`, `{"from_start":2}`)
  opened = json.try_decode<Rug>(saved) else panic("it should open")
  expect waves_of(opened, 4) == wave + [wave[1], ground, wave[1], wave[1]]
}

test "an amendment goes when its departure is unpicked" {
  var rug = rug_with(hem + diamond)
  amend_waves(edit rug, :onward(0), [])
  rug.unpick(1)
  expect waves_of(rug, 1) == [wave[1]]
  rug.unpick(0)
  expect waves_of(rug, 1) == wave
}

test "an amendment outlasts a new design, unless its own band has been redrawn" {
  var rug = rug_with(hem)
  amend_waves(edit rug, :onward(0), [])
  var motifs = sampler().motifs
  motifs[0].rows.reverse()
  rug.redesign(Design(15, motifs, sampler().bands))
  expect rug.accepted.size == 1
  motifs[2].rows.reverse()
  rug.redesign(Design(15, motifs, sampler().bands))
  expect rug.accepted.is_empty()
}

test "an amendment goes if its band loses room for repeats, but not if it gains some" {
  var rug = rug_with(hem)
  amend_waves(edit rug, :from_start(3), [])
  for (most, kept) in [(5, 1), (3, 0)] {
    var bands = sampler().bands
    bands[2].leeway = design.Leeway { least: 1, most }
    rug.redesign(Design(15, sampler().motifs, bands))
    expect rug.accepted.size == kept
  }
}
