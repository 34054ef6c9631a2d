// A whole repeat with one wool put for another is that repeat varied, and she keeps her place.
import random
import ./design { Design }
import ./helpers { azilal, azilal_rug, beni_ourain_rug, cards_of, recolored }
import ./plan { Plan }
import ./rug { Rug }
import ./sessions { Loom }
import ./wool { Wool }

// Whether the rows are exactly the chart's, but for at most one run that's left out or repeated.
fn is_one_run_away(rug: Rug) -> Bool {
  cards = cards_of(rug)
  cards is [(:repeated, _, _)] or cards.all(it => it.0 == :omitted and it.1 == cards[0].1)
}

// She weaves as charted up to one of the chart's repeats, puts one wool for another in that, and
// goes on as charted.
fn expect_place_to_be_kept(take rug: Rug, repeat: Int, was: Wool, now: Wool, is_inside: Bool) {
  repeats = Plan(rug).remaining().chunks_by(it => it.place.its_repeat())
  charted = Plan(rug).remaining_rows()
  first = repeats.first_items(repeat).sum(it => it.size)
  end = first + (repeats.get(repeat)?.size else return)
  border = if is_inside { rug.design.border() } else { 0 }
  rows = recolored(charted[first..end], was, now, from: border, to: rug.design.width - border)
  if rows == charted[first..end] { return }
  rug.weave(charted[..first] + rows)
  for more in [0, 1, 3] {
    rug.weave(charted[rug.woven.size..].first_items(more))
    if is_one_run_away(rug) { continue }
    expect cards_of(rug) is [(:varied, from, to)] and first <= from and to <= end
    expect Plan(rug).remaining_rows() == charted[rug.woven.size..]
  }
}

test "any repeat of the patterns keeps her place, with any wool for any other" {
  set_time_limit(6m)
  is_azilal = each(true, false)
  rug = if is_azilal { azilal_rug([]) } else { beni_ourain_rug(0) }
  grounds = if is_azilal {
    [Wool.ivory, :madder, :saffron, :charcoal, :teal][..]
  } else {
    [Wool.ivory, :charcoal, :walnut][..]
  }

  repeat = each(0..rug.design.bands.sum(it => it.repeats))
  expect_place_to_be_kept(
    rug,
    repeat,
    each(grounds),
    each(grounds),
    is_azilal and each(false, true),
  )
}

test "any repeat of a drawn design keeps her place, with any wool for any other" {
  set_time_limit(6m)
  var rng = random.new(each(0..3000))
  rug = Loom.drawn.rug(rng.below(1_000_000))
  knots = rug.design.rows().flat_map(it => it.knots)
  (was, now) = (knots[rng.below(knots.size)], knots[rng.below(knots.size)])
  expect_place_to_be_kept(rug, rng.below(rug.design.bands.sum(it => it.repeats)), was, now, false)
}

test "each of a band's repeats can be recolored, in one wool or in several" {
  lozenges = azilal[12..25]
  var rug = azilal_rug(azilal[..12] + recolored(lozenges, :ivory, :madder))
  rug.weave(recolored(lozenges, :ivory, each(Wool.madder, :saffron)) + azilal[38..41])
  expect cards_of(rug) == [(:varied, 12, 25), (:varied, 25, 38)]

  // These five rows of ivory and the next two could be the far end, with two runs left out.
  rug = azilal_rug(azilal[..91] + recolored(azilal[91..96], :madder, :ivory, from: 3, to: 48))
  rug.weave(azilal[96..98])
  expect cards_of(rug).size == 5 and Plan(rug).remaining_rows() == azilal[98..]
}

test "a stripe of the next motif's ground isn't taken for the start of that motif" {
  var rug = azilal_rug([])
  rug.redesign(Design(51, rug.design.motifs, [rug.design.bands[1], rug.design.bands[6]]))
  rug.order.length = 12 * 33
  rug.weave(azilal[6..9] + [azilal[59]])
  expect Plan(rug).remaining_rows() == azilal[10..12] + azilal[64..91]
}

test "a motif that's begun in another wool isn't taken for more of the ground" {
  var rug = beni_ourain_rug(4)
  rug.weave(recolored(Plan(rug).remaining_rows()[..1], :walnut, :charcoal))
  expect Plan(rug).remaining_rows() == rug.design.rows()[5..]
}

test "a stripe that's added just before a plain band doesn't cut the motif short" {
  stripe = recolored([azilal[6]], :ivory, :olive)
  expect cards_of(azilal_rug(azilal[..5] + stripe)) == [(:added, 5, 6)]
}
