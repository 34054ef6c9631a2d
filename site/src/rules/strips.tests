import ./helpers { diamond, row, rows }

test "the tip of a diamond is enough to carry the whole of it" {
  slide = find(diamond, [Pair { charted: diamond[0], woven: row("5I C 9I") }]) else panic("none")
  expect slide.by == -2
  expect slide.apply(diamond[3]) == row("2I CMSSSMC 6I")
}

test "one figure can shift while its neighbor stays" {
  motif = rows("3I N 6I N 4I / 2I 3N 4I 3N 3I")
  slide = find(motif, [Pair { charted: motif[0], woven: row("3I N 7I N 3I") }]) else panic("none")
  expect slide.apply(motif[1]) == row("2I 3N 5I 3N 2I")
}

test "a change of wool isn't a shift" {
  expect find(diamond, [Pair { charted: diamond[1], woven: row("6I CNC 6I") }]) is none
}

test "a strip has moved if a row is nearer to that, and a plain row shows nothing" {
  strip = Slide { from: 0, to: 15, by: 1 }
  (woven, expected) = each<(Str, Bool?)>(("O 7I C 6I", true), ("O 6I C 7I", false), ("15I", none))
  expect has_moved(strip, Pair { charted: diamond[0], woven: row(woven) }) == expected
}
