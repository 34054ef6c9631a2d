// Totals the wool that some rows will take.
import ./wool { Row, Wool }

pub type KnotLength = Int where 1 <= it <= 500, "A knot can take from 1 to 500 mm of yarn."
pub type Weight = Int where 1 <= it <= 2000, "100 m of yarn can weigh from 1 to 2,000 g."
pub type Percent = Int where 0 <= it <= 100, "The spare can be from 0 to 100%."

// The millimeters in one knot, the grams in 100 meters, and how much to add in case of waste.
pub data Yarn { knot_length: KnotLength = 90, weight: Weight = 160, spare: Percent = 10 }

pub data Need { wool: Wool, knots: Int, meters: Int, grams: Int }

// The wools that these rows use, in the order of the shelf.
pub fn needs(rows: [Row], yarn: Yarn) -> List<Need> {
  claim every need in result { need.knots == knots_of(rows, need.wool) }
  claim result.map(need => need.wool) == Wool.all.filter(wool => knots_of(rows, wool) > 0)

  // Rounding never leaves the weaver short, and adds less than a meter and less than a gram.
  claim every need in result {
    0 <= need.meters * 100_000 - need.knots * yarn.knot_length * (100 + yarn.spare) < 100_000
      and 0 <= need.grams * 100 - need.meters * yarn.weight < 100
  }

  used = Wool.all.filter(wool => count_knots(rows, wool) > 0)
  used.map(wool => need_for(wool, count_knots(rows, wool), yarn))
}

pub fn need_for(wool: Wool, knots: Int, yarn: Yarn) -> Need {
  claim if knots >= 0 { result.grams == grams_of(knots, yarn) }

  meters = (knots * yarn.knot_length * (100 + yarn.spare)).ceil_div(100_000)
  Need { wool, knots, meters, grams: (meters * yarn.weight).ceil_div(100) }
}

// The yarn is rounded up to a whole meter, and then its weight to a whole gram.
pub spec fn grams_of(knots: Int, yarn: Yarn) -> Int {
  meters = (knots * yarn.knot_length * (100 + yarn.spare) + 99_999) / 100_000
  (meters * yarn.weight + 99) / 100
}

pub fn count_knots(rows: [Row], wool: Wool) -> Int {
  claim result == knots_of(rows, wool)

  var knots = 0
  for row in rows { knots += row.knots.count(knot => knot == wool) }
  knots
}

pub spec fn knots_of(rows: [Row], wool: Wool) -> Int {
  rows.sum(row => row.knots.count(knot => knot == wool))
}

test "wool is totaled by color, with the spare, and rounded up" {
  rows = List.filled(100, Row { knots: [:nila, :ivory, :nila] })

  // 100 knots of 90 mm are 9 m, or 9.9 m with the spare.
  expect needs(rows, Yarn { weight: 155 }) == [
    Need { wool: :ivory, knots: 100, meters: 10, grams: 16 },
    Need { wool: :nila, knots: 200, meters: 20, grams: 31 },
  ]
}

expect needs([], Yarn {}).is_empty()
