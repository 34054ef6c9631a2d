// The rug that a first visit finds on the loom. It has one departure of each main kind, and its
// rows are running long.
import ./gauge { Gauge }
import ./patterns { Pattern }
import ./rug { Order, Rug }
import ./slides { Slide }
import ./wool { Row }

pub fn half_woven() -> Rug {
  order = Order { name: "Azilal runner", length: 1860, planned: Gauge { rows: 10, length: 120 } }
  var sample = Rug(order, Pattern.azilal.design(51))
  var rows = sample.design.rows()[..73].list()

  // The eye has drifted to the right, and the middle lozenge of the first three has turned blue.
  for edit row in rows[64..] { row = Slide { from: 12, to: 41, by: 2 }.apply(row) }
  for edit row in rows[12..25] { recolor(edit row, 18, 33) }

  // A row of the barley seeds was left out, and a row of the saw teeth was woven twice.
  rows.remove(53)
  rows.insert(1, copy rows[1])

  sample.weave(rows) catch refusal { panic("{refusal.message}") }
  sample.measure(942)
  sample
}

fn recolor(edit row: Row, from: Int, to: Int) {
  for edit knot in row.knots[from..to] {
    if knot == :madder { knot = :nila }
  }
}
