import json
import ./amendments { Choice }
import ./design { Design }
import ./helpers { decide, diamond, from_to, ground, hem, row, rug_of, rug_with, sampler }
import ./slides { Slide }

// The hem's first row is doubled and kept, and the diamond is shifted and undecided.
fn half_decided() -> Rug {
  shifted = diamond.map(it => Slide { from: 0, to: 15, by: 1 }.apply(it))
  var rug = rug_with([hem[0]] + hem + shifted + diamond[..2])
  decide(edit rug, :keep)
  rug
}

test "a reading is saved with its rug" {
  rug = half_decided()
  expect rug.reading.pins.size == 11 and rug.reading.undecided.size == 1
  expect json.try_decode<Rug>(json.encode(rug)) == rug
}

test "a doubted top row is saved as it always was, and is doubted until a new design loosens it" {
  var rug = rug_with([hem[0]] + hem + [row("O 6I C 7I")])
  decide(edit rug, :keep)
  rug.weave([row("15O")])
  expect json.encode(rug).contains(`"is_loose":true}],"undecided"`)
  expect json.encode(rug).contains(`"woven":5,"finishing":[]`)
  for grip in [Grip.doubted, :loose] {
    expect rug.reading.pins[4].grip == grip and json.try_decode<Rug>(json.encode(rug)) == rug
    rug.redesign(Design(15, sampler().motifs, sampler().bands[..2].list()))
  }
}

test "a reading forgets the rows that are unpicked, and holds none for a design that's all new" {
  var rug = half_decided()
  rug.unpick(6)
  expect rug.reading.pins.size == 6 and rug.reading.undecided.is_empty() and rug.reading.woven == 6
  rug.redesign(Design(15, sampler().motifs, sampler().bands[1..].list()))
  expect rug.reading.pins.all(pin => pin.grip == :loose) and rug.reading.undecided.is_empty()
}

test "a damaged reading does no harm to the cards" {
  (from, to) = each(
    (`"place":{"band":1`, `"place":{"band":70`),
    (`"place":{"band":1,"repeat":0`, `"place":{"band":1,"repeat":70`),
    (`"to":`, `"to":70`),
    (`"by":1`, `"by":9007199254740991`),
  )

  saved = json.encode(half_decided())
  expect saved.contains(from)
  rug = json.try_decode<Rug>(saved.replace(from, to)) else panic("it should open")
  plan = Plan(rug)
  [departure] = departures.find(rug, plan) else panic("there should be one")
  expect departure.kind is :shifted(slide) and slide.fits(15)
  expect (departure.first, departure.end) == (4, 11)
}

type Step = decide | reconsider | measure_short | measure_long

// In a plain band, an echo that repeats or leaves out a row looks just like the design's own rows.
test "rows that were woven before an echo are never read as it, whatever is done next" {
  set_time_limit(2m)
  (near, far, choice) = (each(1, 3, 4), each(1..=4), each(Choice.mirror, :always))
  var rug = rug_of([([ground], 2, none), (hem, 1, none), ([ground], 5, from_to(1, 7))])
  varied_hem = [hem[0], row("7S N 7S"), hem[2]]
  rug.weave(List.filled(near, ground) + varied_hem + List.filled(far, ground))
  decide(edit rug, choice)
  for step in [each(Step.all), each(Step.all), each(Step.all)] {
    match step {
      :decide => if rug.accepted.size == 1 { decide(edit rug, :keep) }
      :reconsider => if rug.accepted.size == 2 { rug.reconsider(copy rug.accepted[1]) }
      :measure_short => rug.measure(6 * rug.woven.size)
      :measure_long => rug.measure(16 * rug.woven.size)
    }

    expect not departures.worked_cells(rug, Plan(rug)).any(it => it.cell.echoes(0))
  }
}
