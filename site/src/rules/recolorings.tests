// A whole repeat with one wool put for another is that repeat varied, and she keeps her place.
import random
import ./helpers { azilal_rug, beni_ourain_rug, cards_of, recolored }
import ./painting
import ./plan { Plan }
import ./rug { Rug }
import ./sessions { Loom }
import ./wool { Wool }

// Whether the rows are exactly the chart's, but for at most one run that's left out or repeated.
fn is_one_run_away(rug: Rug) -> Bool {
  cards = cards_of(rug)
  cards is [(:repeated, _, _)] or cards.all(it => it.0 == :omitted and it.1 == cards[0].1)
}

// She weaves as charted up to one of the chart's repeats, puts one wool for another in that, and
// goes on as charted.
fn expect_place_to_be_kept(take rug: Rug, repeat: Int, was: Wool, now: Wool, is_inside: Bool) {
  repeats = Plan(rug).remaining().chunks_by(it => (it.place.band, it.place.repeat))
  charted = Plan(rug).remaining_rows()
  first = repeats.first_items(repeat).sum(it => it.size)
  end = first + (repeats.get(repeat)?.size else return)
  border = if is_inside { painting.border_of(rug.design) } else { 0 }
  rows = recolored(charted[first..end], was, now, from: border, to: rug.design.width - border)
  if rows == charted[first..end] { return }
  rug.weave(charted[..first] + rows)
  for more in [0, 1, 3] {
    rug.weave(charted[rug.woven.size..].first_items(more))
    if is_one_run_away(rug) { continue }
    expect cards_of(rug) is [(:varied, from, to)] and first <= from and to <= end
    expect Plan(rug).remaining_rows() == charted[rug.woven.size..]
  }
}

test "any repeat of the patterns keeps her place, with any wool for any other" {
  set_time_limit(6m)
  is_azilal = each(true, false)
  rug = if is_azilal { azilal_rug([]) } else { beni_ourain_rug(0) }
  grounds = if is_azilal {
    [Wool.ivory, :madder, :saffron, :charcoal, :teal][..]
  } else {
    [Wool.ivory, :charcoal, :walnut][..]
  }

  repeat = each(0..rug.design.bands.sum(it => it.repeats))
  expect_place_to_be_kept(
    rug,
    repeat,
    each(grounds),
    each(grounds),
    is_azilal and each(false, true),
  )
}

test "any repeat of a drawn design keeps her place, with any wool for any other" {
  set_time_limit(6m)
  var rng = random.new(each(0..3000))
  rug = Loom.drawn.rug(rng.below(1_000_000))
  knots = rug.design.rows().flat_map(it => it.knots)
  (was, now) = (knots[rng.below(knots.size)], knots[rng.below(knots.size)])
  expect_place_to_be_kept(rug, rng.below(rug.design.bands.sum(it => it.repeats)), was, now, false)
}
