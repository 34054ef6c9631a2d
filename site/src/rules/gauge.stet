// Lengths, and how many rows they take.

pub type Millimeters = Int where 1 <= it <= 20_000, "A length can be from 0.1 to 2,000 cm."
pub type RowCount = Int where 1 <= it <= 10_000

// So many rows come to this length. Keeping both numbers means that nothing is rounded until a
// length is shown.
pub data Gauge { rows: RowCount, length: Millimeters }

// The length of some rows, to the nearest millimeter.
pub fn Gauge.length_of(self, rows: Size) -> Int {
  claim 2 * (result * @rows - rows * @length).abs() <= @rows

  (2 * rows * @length + @rows) / (2 * @rows)
}

pub fn Gauge.row_height(self) -> F64 { F64(@length) / F64(@rows) }

expect Gauge { rows: 3, length: 40 }.length_of(2) == 27
expect Gauge { rows: 3, length: 40 }.length_of(1) == 13
