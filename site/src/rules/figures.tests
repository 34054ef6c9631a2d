// A shift moves whole figures, and leaves the border.
import json
import random
import ./amendments { Choice }
import ./choices
import ./departures
import ./design { Band, Design, Motif, Width }
import ./helpers { azilal, azilal_rug, cards_of, decide, row, rows, rug_for, rug_of }
import ./painting
import ./patterns { Pattern }
import ./plan { Plan }
import ./rug { Rug }
import ./slides { Slide }
import ./wool { Row, Wool }

fn finished_rows(rug: Rug) -> List<Row> { rug.woven + Plan(rug).remaining_rows() }

test "rows that were shifted inside the border are carried and echoed inside it, in any pattern" {
  set_time_limit(6m)
  (pattern, knots) = each<(Pattern, Width)>((:azilal, 51), (:azilal, 30), (:beni_ourain, 51))
  design = pattern.design(knots)
  (designed, border) = (design.rows(), pattern.border.size)
  (first, count, by) = (each(0..80), each(1, 3), each(-4, 1))
  var rug = rug_for(design)
  rug.weave(
    designed[..first] + designed[first..][..count].map(it => painting.nudge(it, by, border))
  )
  if not (cards_of(rug) is [(:shifted(_), _, _)]) { return }
  plan = Plan(rug)
  card = departures.find(rug, plan)[0]
  rug.accept(each(choices.offered(rug, plan, card)))
  for row in finished_rows(rug) {
    expect row.knots[..border] == pattern.border and row.knots.ends_with(pattern.border.reversed())
  }

  // At this width, only the eye has figures that she may not have begun.
  if knots != 51 { return }
  for line in Plan(rug).remaining().filter(it => card.its_repeat().has(it.place)) {
    if design.motif_of(line.place.band).name == "The eye" { break }
    expect line.row == painting.nudge(design.row_of(line.place.band, line.place.row), by, border)
  }
}

fn remaining_after_keep(take rug: Rug) -> List<Row> {
  expect cards_of(rug) is [(:shifted(_), _, _)]
  decide(edit rug, :keep)
  Plan(rug).remaining_rows()
}

test "a figure with no room comes in at the other side, and passes behind one that stays" {
  motif = rows("M 5I N 5I C I M / M 4I 3N 3I 3C M / M 5I N 5I C I M")
  (tips, middle) =
    each(("M 5I N 6I C M", "M C 3I 3N 4I 2C M"), ("M 5I N I C 5I M", "M 4I 3N 2C 4I M"))

  var rug = rug_of([(motif, 1, none)])
  rug.weave([row(tips)])
  expect remaining_after_keep(rug) == [row(middle), row(tips)]
}

test "a border that she has moved herself goes on being moved" {
  shifted = azilal[12..25].map(it => Slide { from: 0, to: 51, by: 1 }.apply(it))
  expect remaining_after_keep(azilal_rug(azilal[..12] + shifted[..4]))
    == shifted[4..] + azilal[25..]
}

test "the flowers can be shifted on both sides of an eye that stays" {
  var shifted = azilal
  for number in [67, 68, 69, 87, 88, 89] {
    for from in [5, 41] {
      shifted[number - 1] = Slide { from, to: from + 5, by: 1 }.apply(shifted[number - 1])
    }
  }

  expect remaining_after_keep(azilal_rug(shifted[..67])) == shifted[67..]
}

test "a shift that was saved with its border torn stays so, until it's reconsidered" {
  torn = Slide { from: 4, to: 49, by: 1 }
  var rug = azilal_rug(azilal[..52] + azilal[52..55].map(it => torn.apply(it)))
  var offer = copy choices.offered(rug, Plan(rug), departures.find(rug, Plan(rug))[0])[0]
  offer.departure.kind = :shifted(torn)
  offer.amendments[1].changes[3].rows = [torn.apply(azilal[58])]
  rug.accept(offer)

  var opened = json.decode<Rug>(json.encode(rug))
  expect finished_rows(opened)[58] == torn.apply(azilal[58])
    and torn.apply(azilal[58]) != azilal[58]
  opened.reconsider(offer)
  expect remaining_after_keep(opened)[3] == azilal[58]
}

const width = 40
const height = 12

// A diamond, which may be hollow and have a knot in its middle. `by` is how far she shifts it.
data Diamond { column: Int, row: Int, size: Int, wool: Wool, is_hollow: Bool, by: Int }

fn Diamond.distance(self, column: Int, row: Int) -> Int {
  (column - @column).abs() + (row - @row).abs()
}

// Whether one could touch the other, whichever of them is shifted.
fn Diamond.is_near(self, other: Diamond, by: Int) -> Bool {
  (@column - other.column).abs() + (@row - other.row).abs() <= @size + other.size + by.abs() + 2
}

// These share columns as they happen to, but each has room to be shifted.
fn scattered(seed: Int, border: Int, by: Int) -> List<Diamond> {
  var rng = random.new(seed), diamonds = List<Diamond>()
  for _ in 0..30 {
    size = 1 + rng.below(5)
    margin = border + size + by.abs()
    diamond = Diamond {
      column: margin + rng.below(width - 2 * margin),
      row: size + rng.below(height - 2 * size),
      size,
      wool: [Wool.charcoal, :nila][rng.below(2)],
      is_hollow: size > 2 and rng.below(2) == 0,
      by: if rng.below(3) == 0 { 0 } else { by },
    }

    if not diamonds.any(it => it.is_near(diamond, by)) { diamonds.push(diamond) }
  }

  diamonds
}

// The motif, under a line of saffron, with each diamond shifted as far as it says.
fn drawing(diamonds: [Diamond], border: Int) -> List<Row> {
  List.filled_by(height + 1, row => Row {
    knots: List.filled_by(width, column => {
      if not (border <= column < width - border) { return :madder }
      if row == height { return :saffron }
      it = diamonds.first_where(it => it.distance(column - it.by, row) <= it.size)
        else return :ivory
      if it.is_hollow and 0 < it.distance(column - it.by, row) < it.size { :ivory } else { it.wool }
    }),
  })
}

test "a figure that she has begun to shift moves whole, and one that she left stays put" {
  set_time_limit(6m)
  var rng = random.new(each(0..2000))
  (border, by) = (rng.below(3), [-4, -3, -2, -1, 1, 2, 3, 4][rng.below(8)])
  diamonds = scattered(rng.below(1_000_000), border, by)
  motif = Motif {
    name: "Diamonds",
    rows: drawing(diamonds.map(it => Diamond { ..it, by: 0 }), border),
  }

  bands = [
    Band { id: 0, motif: 0, repeats: 1 },
    Band { id: 1, motif: 0, repeats: 1, is_flipped: true },
  ]
  var rug = rug_for(Design(width, [motif], bands))

  // She stops partway through a diamond that she has shifted.
  last = diamonds.first_where(it => it.by != 0) else return
  rug.weave(drawing(diamonds, border)[..=last.row - last.size + rng.below(2 * last.size)])

  // A shifted row that's exactly another of the chart's is more simply read as that one.
  for at, row in rug.woven {
    if row != motif.rows[at] and motif.rows.has(row) { return }
  }

  expect cards_of(rug) is [(:shifted(slide), _, _)] and slide.by == by
  choice = [Choice.keep, :mirror, :always][rng.below(3)]
  decide(edit rug, choice)

  // One that she hasn't begun may be in either place, so long as it's whole.
  finished = finished_rows(rug)
  expected = drawing(
    diamonds.map(it => {
      if it.row - it.size < rug.woven.size { return it }
      Diamond {
        ..it,
        by: if finished[it.row - it.size].knots[it.column] == :ivory { by } else { 0 },
      }
    }),
    border,
  )

  expect finished == expected + (if choice == :keep { motif.rows } else { expected }).reversed()
}
