import ./helpers { row }

test "a slide wraps within its window, and leaves the rest alone" {
  expect Slide { from: 1, to: 5, by: 1 }.apply(row("C M S N T 10I")) == row("C T M S N 10I")
  expect Slide { from: 1, to: 5, by: -1 }.apply(row("C M S N T 10I")) == row("C S N T M 10I")
}
