// A shift is carried to the top of its motif, and echoed whole, whatever else happened in its rows.
import ./amendments { Choice }
import ./chart { Repeat }
import ./choices { offered }
import ./departures
import ./helpers { azilal, azilal_rug, cards_of, decide, plain_row }
import ./plan { Plan }
import ./rug { Rug }
import ./slides { Slide }
import ./wool { Row }

// The Azilal's eye is this band, and these rows. It has a small cross in each corner.
const eye_band = 6
const eye = azilal[64..91].list()

table Figure | slide: Slide                      | first: Int {
  eye        | Slide { from: 11, to: 42, by: 2 } | 0
  cross      | Slide { from: 4, to: 12, by: -1 } | 2
}

type Slip = nothing | wrong_knot | other_wool | added

// What's woven in place of a row.
fn with_slip(take row: Row, slip: Slip) -> List<Row> {
  match slip {
    :nothing => [row]
    :wrong_knot => {
      row.knots[46] = :olive
      [row]
    }
    :other_wool => helpers.recolored([row], :ivory, :rose)
    :added => [row, plain_row(:walnut, 51)]
  }
}

test "a figure is finished where its last woven part lies, in whatever order its cards are kept" {
  set_time_limit(2m)
  (figure, slip) = (each(Figure.all), each(Slip.all))

  // She shifts some rows of the figure, and may then weave some as they were designed. It takes two
  // beside the slip to be named a shift, since that has to explain most of the rows that differ.
  (shifted, back) = each((3, 0), (5, 0), (9, 0), (2, 1), (2, 3), (3, 1), (3, 3), (5, 2))
  var rows = eye[..figure.first + shifted + back].list()
  for edit row in rows[figure.first..][..shifted] { row = figure.slide.apply(row) }
  last =
    eye[..rows.size].find_last_where(it => it != figure.slide.apply(it)) else panic("it's bare")
  is_still_shifted = rows[last] != eye[last]
  top = rows.pop() else panic("there are rows")
  var rug = azilal_rug(azilal[..64] + rows + with_slip(top, slip))

  is_top_down = each(false, true)
  loop {
    plan = Plan(rug)
    found = departures.find(rug, plan)
    departure = (if is_top_down { found.last() } else { found.first() }) else break
    rug.accept(offered(rug, plan, departure)[0])
  }

  for line in Plan(rug).remaining().filter(it => it.place.band == eye_band) {
    designed = eye[line.place.row]
    expect line.row == if is_still_shifted { figure.slide.apply(designed) } else { designed }
  }
}

// Makes a choice for the shift, or for whatever other departures there are.
fn decide_each(edit rug: Rug, choice: Choice, is_shift: Bool) {
  for card in cards_of(rug).filter(it => (it.0 is :shifted(_)) == is_shift) {
    decide(edit rug, choice, card: cards_of(rug).find(card) else panic("its card has changed"))
  }
}

test "an echoed shift is the whole figure shifted, with another slip only if that's echoed too" {
  set_time_limit(2m)
  shifted = azilal[12..25].map(it => Slide { from: 3, to: 48, by: 1 }.apply(it))
  at = each(2, 4, 6, 9)
  in_its_place = each(Slip.all.map(slip => with_slip(shifted[at], slip)) + [List<Row>()])
  woven = shifted[..at] + in_its_place + shifted[at + 1..]
  var rug = azilal_rug(azilal[..12] + woven + azilal[25..28])

  (echo, is_slip_echoed) = (each(Choice.mirror, :always), each(false, true))
  is_slip_first = is_slip_echoed or each(false, true)
  if is_slip_first {
    decide_each(edit rug, if is_slip_echoed { echo } else { :keep }, is_shift: false)
  }

  decide_each(edit rug, echo, is_shift: true)
  decide_each(edit rug, :keep, is_shift: false)

  far = Plan(rug).remaining().filter(it => Repeat { band: 10, index: 1 }.has(it.place))
  expect far.map(it => it.row).reversed() == if is_slip_echoed { woven } else { shifted }
}
