// Whether a shift is carried to the top of its motif, whatever else happened in its rows.
import ./choices { offered }
import ./departures
import ./helpers { azilal, azilal_rug }
import ./plan { Plan }
import ./slides { Slide }
import ./wool { Row }

// The Azilal's eye is this band, and these rows. It has a small cross in each corner.
const eye_band = 6
const eye = azilal[64..91].list()

table Figure | slide: Slide                      | first: Int {
  eye        | Slide { from: 11, to: 42, by: 2 } | 0
  cross      | Slide { from: 4, to: 12, by: -1 } | 2
}

type Slip = nothing | wrong_knot | other_wool | added

// What's woven for the top row.
fn with_slip(take row: Row, slip: Slip) -> List<Row> {
  match slip {
    :nothing => [row]
    :wrong_knot => {
      row.knots[46] = :olive
      [row]
    }
    :other_wool => helpers.recolored([row], :ivory, :rose)
    :added => [row, Row.plain(:walnut, 51)]
  }
}

test "a figure is finished where its last woven part lies, in whatever order its cards are kept" {
  set_time_limit(2m)
  (figure, slip) = (each(Figure.all), each(Slip.all))

  // She shifts some rows of the figure, and may then weave some as they were designed. It takes two
  // beside the slip to be named a shift, since that has to explain most of the rows that differ.
  (shifted, back) = each((3, 0), (5, 0), (9, 0), (2, 1), (2, 3), (3, 1), (3, 3), (5, 2))
  var rows = eye[..figure.first + shifted + back].list()
  for edit row in rows[figure.first..][..shifted] { row = figure.slide.apply(row) }
  last =
    eye[..rows.size].find_last_where(it => it != figure.slide.apply(it)) else panic("it's bare")
  is_still_shifted = rows[last] != eye[last]
  top = rows.pop() else panic("there are rows")
  var rug = azilal_rug(azilal[..64] + rows + with_slip(top, slip))

  is_top_down = each(false, true)
  loop {
    plan = Plan(rug)
    found = departures.find(rug, plan)
    departure = (if is_top_down { found.last() } else { found.first() }) else break
    rug.accept(offered(rug, plan, departure)[0])
  }

  for line in Plan(rug).remaining().filter(it => it.place.band == eye_band) {
    designed = eye[line.place.row]
    expect line.row == if is_still_shifted { figure.slide.apply(designed) } else { designed }
  }
}
