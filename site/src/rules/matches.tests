import json
import ./design { Leeway }
import ./helpers {
  azilal, azilal_rug, beni_ourain_rug, cards_of, decide, diamond, follow, from_to, ground, hem,
  match_band, matches_of, row, rug_of, rug_with, sampler, wave,
}
import ./plan { Plan }
import ./rug { Refusal, Rug }
import ./sample

// The repeats of the Azilal's upper Madder ground, River and Ivory ground.
fn upper_repeats(rug: Rug) -> List<Int> {
  counts = Plan(rug).counts
  [counts[7], counts[9], counts[11]]
}

test "a matched band has its twin's repeats, and the others make up for it" {
  var rug = sample.half_woven()
  match_band(edit rug, 8)
  expect upper_repeats(rug) == [5, 2, 2] and Plan(rug).total_rows() == 145
  expect matches_of(rug) == [(8, 6, 5)] and cards_of(rug) == cards_of(sample.half_woven())
  rug.release(7)
  expect rug == sample.half_woven()
}

test "a measurement and an order move only the bands that aren't matched" {
  var rug = sample.half_woven()
  match_band(edit rug, 8)
  rug.measure(820)
  expect upper_repeats(rug) == [5, 6, 10]
  rug.order.length = 10
  expect upper_repeats(rug) == [5, 2, 2]
}

test "a band can't be matched until a row is woven above its twin" {
  var rug = azilal_rug(azilal[..each(0, 59, 64)])
  expect match_band(edit rug, 8) fails Refusal.twin_not_left
  follow(edit rug, 65 - rug.woven.size)
  match_band(edit rug, 8)
  expect match_band(edit rug, 8) fails Refusal.is_matched
}

test "only a band whose twin is lower can be matched" {
  var rug = azilal_rug(azilal)
  expect match_band(edit rug, each(6, 7)) fails Refusal.no_lower_twin
  expect rug.match_band(13) fails Refusal.not_in_design
}

// Its twin is woven three times.
fn with_upper_band(leeway: Leeway?) -> Rug {
  var rug = rug_of([(wave, 2, from_to(1, 4)), (hem, 1, none), (wave, leeway?.least else 2, leeway)])
  rug.weave(wave.repeat(3) + [hem[0]])
  rug
}

test "a match takes no band outside its limits, and changes none that isn't flexible" {
  var limited = with_upper_band(each(from_to(1, 2), from_to(4, 5))), fixed = with_upper_band(none)
  expect match_band(edit limited, 3) fails Refusal.outside_limits
  expect match_band(edit fixed, 3) fails Refusal.not_flexible
}

test "a band that isn't flexible can be matched if it has its twin's repeats already" {
  var rug = sample.half_woven()
  match_band(edit rug, 11)
  expect matches_of(rug) == [(11, 3, 2)]
  expect Plan(rug).remaining_rows() == Plan(sample.half_woven()).remaining_rows()
}

// The sampler, up to the start of its upper Wave.
const first_half = sampler().rows()[..24].list()

test "a band that's begun can be matched, unless it's been woven longer or left shorter" {
  upper = wave.reversed()
  var rug = rug_with(first_half + each(upper[..1].list(), upper.repeat(2) + diamond))
  match_band(edit rug, 5)
  expect matches_of(rug) == [(5, 3, 2)]

  rug = rug_with(first_half + each(upper.repeat(2) + upper[..1], upper + diamond))
  expect match_band(edit rug, 5) fails Refusal.woven_otherwise
}

test "a match is refused if it would leave an echo no room" {
  slipped = [row("5N 5T 4N O"), wave[1], row("O 4N 5T 5N"), wave[1]]
  var rug = rug_with(first_half[..17] + slipped + first_half[21..] + wave.reversed())
  decide(edit rug, :always)
  decide(edit rug, :mirror)
  rug.unpick(24)
  expect Plan(rug).spans[4].least == 3
  expect match_band(edit rug, 5) fails Refusal.no_room
}

test "a band can be matched though its last row was taken for the next band's first" {
  var rug = rug_of([
    ([ground], 4, from_to(1, 6)),
    (hem, 1, none),
    ([ground], 2, from_to(1, 6)),
    ([ground] + wave, 1, none),
  ])

  rug.order.length = 120
  rug.weave([ground].repeat(4) + hem + [ground].repeat(3))
  expect Plan(rug).reached()?.band == 3
  match_band(edit rug, 3)
  expect Plan(rug).remaining_rows() == [ground, ground] + wave
}

// The Lozenges begin with a row of the Ivory ground, so the top row could belong to either.
test "no order has the top row read back into the twin" {
  var rug = azilal_rug(azilal[..13])
  match_band(edit rug, 12)
  rug.order.length = each(10, 1700, 1872, 20_000)
  expect matches_of(rug) == [(12, 2, 6)] and Plan(rug).remaining_rows()[0] == azilal[13]
}

test "a match follows its twin, if later rows show that to be longer" {
  var rug = azilal_rug(azilal[..13])
  match_band(edit rug, 12)
  rug.weave(azilal[12..each(13, 20)])
  expect matches_of(rug) == [(12, 2, 7)] and cards_of(rug).is_empty()
}

test "matches are saved, and one from a damaged file is marked only if it holds" {
  var rug = sample.half_woven()
  match_band(edit rug, 8)
  saved = json.encode(rug)
  expect json.decode<Rug>(saved) == rug
  (written, shown) = each(
    (`"band":7,"twin":5,"repeats":-3,"above":72`, [(8, 6, 5)].list()),
    (`"band":7,"twin":5,"repeats":5,"above":-1`, [(8, 6, 5)]),
    (`"band":7,"twin":3,"repeats":5,"above":72`, []),
    (`"band":5,"twin":7,"repeats":5,"above":72`, []),
    (`"band":99,"twin":5,"repeats":5,"above":72`, []),
  )

  damaged = saved.replace(`"band":7,"twin":5,"repeats":5,"above":72`, written)
  expect damaged != saved and matches_of(json.decode<Rug>(damaged)) == shown
}

test "a match from an older rug waits and comes back too" {
  var rug = azilal_rug(azilal[..96])
  match_band(edit rug, 8)
  saved = json.encode(rug)
  var opened = json.decode<Rug>(saved.replace(`,"first_above":64`, ""))
  opened.weave([azilal[95]])
  expect opened.matches[0].first_above is none and matches_of(opened).is_empty()
  opened.unpick(65)
  expect matches_of(opened) == [(8, 6, 5)]
}
