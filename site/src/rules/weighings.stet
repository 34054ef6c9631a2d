// What the weaver had of a wool when she weighed it, and whether that will last.
import ./wool { Row, Wool }
import ./yarn { Yarn }

pub type Grams = Int where 0 <= it <= 99_999, "Give a whole number of grams, from 0 to 99,999."

// `woven` is how many rows the loom had then, and `tied` how many knots of it she has tied since.
pub data Weighing { wool: Wool, grams: Grams, woven: Size, tied: u32 = 0 }

// `ahead` is how many of the remaining rows come before the one where the wool runs out.
pub data Shortage { grams: Int, ahead: Size }

pub fn Weighing.after_tying(self, rows: [Row]) -> Weighing {
  claim result.tied == @tied + yarn.knots_of(rows, @wool)
  claim result == Weighing { ..self, tied: result.tied }

  Weighing { ..self, tied: @tied + u32(yarn.count_knots(rows, @wool)) }
}

// How many grams more than she weighed she'll have used, once these rows are tied too.
spec fn Weighing.excess(self, rows: [Row], settings: Yarn) -> Int {
  yarn.grams_of(@tied + yarn.knots_of(rows, @wool), settings) - @grams
}

// Whether this row has knots of the wool, and she doesn't have enough to get to the end of it.
spec fn Weighing.is_over_in(self, remaining: [Row], row: Int, settings: Yarn) -> Bool {
  0 <= row < remaining.size
    and remaining[row].knots.count(knot => knot == @wool) > 0
    and @excess(remaining[..row + 1], settings) > 0
}

// This is none if there's enough.
pub fn Weighing.shortage(self, remaining: [Row], settings: Yarn) -> Shortage? {
  claim (result is none)
    == (yarn.knots_of(remaining, @wool) == 0 or @excess(remaining, settings) <= 0)
  claim if result is some(short) {
    short.grams == @excess(remaining, settings)
      and @is_over_in(remaining, short.ahead, settings)
      and every row in 0..short.ahead { not @is_over_in(remaining, row, settings) }
  }

  // She's never told that there's enough, and then left without it in some row.
  claim if result is none {
    every row in 0..remaining.size { not @is_over_in(remaining, row, settings) }
  }

  var knots = Int(@tied)
  for ahead, row in remaining {
    in_row = row.knots.count(knot => knot == @wool)
    knots += in_row
    if in_row > 0 and yarn.need_for(@wool, knots, settings).grams > @grams {
      in_all = yarn.need_for(@wool, @tied + yarn.count_knots(remaining, @wool), settings)
      return Shortage { grams: in_all.grams - @grams, ahead }
    }
  }

  none
}

// Weaving the next rows as charted changes neither the shortfall nor its row, until she's past
// that.
pub proof fn holds_still(weighing: Weighing, remaining: [Row], settings: Yarn, woven: Size) {
  require woven <= remaining.size

  claim if weighing.shortage(remaining, settings) returns now
      and weighing.after_tying(remaining[..woven]) returns used
      and used.shortage(remaining[woven..], settings) returns later {
    match now {
      none => later is none
      some(short) if woven <= short.ahead => {
        later?.grams == short.grams and later?.ahead == short.ahead - woven
      }
      some(short) => later is none or later?.grams == short.grams
    }
  }
}
