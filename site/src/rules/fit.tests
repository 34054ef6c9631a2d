const centimeter_rows = Gauge { rows: 1, length: 10 }

// A band of 1 to 5 repeats, which was designed to have 3.
fn band_of(height: Int) -> List<Option> {
  [1, 2, 3, 4, 5].map(repeats => Option {
    repeats,
    rows: repeats * height,
    strain: height * (repeats - 3) * (repeats - 3),
  })
}

fn repeats_for(heights: [Int], ordered: Millimeters, extra_rows: Int = 0) -> List<Int> {
  nearest(heights.map(band_of), extra_rows, centimeter_rows, ordered).map(pick => pick.repeats)
}

test "a rug that's on course is left as it was designed" {
  expect repeats_for([4, 1, 4], 270) == [3, 3, 3]
}

test "a change is shared between the bands" {
  expect repeats_for([2, 2], 80) == [2, 2]
  expect repeats_for([2, 2], 120, extra_rows: -4) == [4, 4]
}

test "one band can shrink so that another can grow" { expect repeats_for([5, 3], 250) == [2, 5] }

test "a length that's out of reach takes the bands to their limits" {
  expect repeats_for([4, 1], 1) == [1, 1]
  expect repeats_for([4, 1], 20_000) == [5, 5]
}
