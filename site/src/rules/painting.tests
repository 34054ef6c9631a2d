import ./helpers { row, rows }

fn dabbed(spread: Spread) -> List<Row> {
  paint(rows("15I / 15I"), [Spot { column: 2, row: 1 }], :nila, spread)
}

test "a dab can be mirrored and repeated, within the border" {
  expect dabbed(Spread {}) == rows("15I / 2I N 12I")
  expect dabbed(Spread { is_mirrored: true }) == rows("15I / 2I N 9I N 2I")
  expect dabbed(Spread { period: 4, border: 1 }) == rows("15I / 2I N 3I N 3I N 4I")
}

test "a line has no gaps" {
  spots = line(Spot { column: 4, row: 0 }, Spot { column: 1, row: 1 })
  expect spots.map(spot => (spot.column, spot.row)) == [(3, 0), (2, 1), (1, 1)]
}

test "a nudge leaves the border alone" { expect nudge(row("C N 12I C"), -1, 1) == row("C 12I N C") }
