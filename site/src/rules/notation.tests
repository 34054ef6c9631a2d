test "counts are optional, and so are capitals, spaces and commas" {
  row = Row { knots: [:madder, :madder, :madder, :ivory, :saffron] }
  expect read_rows("3M I S\n\nmmmis\n3 m, 1 i, 1 s", 5) == [row, row, row]
  expect write(row) == "3M 1I 1S"
}

test "a row that's written down reads back the same" (row: Row) {
  if row.knots.is_empty() { return }
  expect read_rows(write(row), row.knots.size) == [row]
}

test "a bad line is refused, with its number and its fault" {
  expect read_rows("5M\n\n4M", 5) fails BadLine { line: 3, problem: :too_few(4) }
  expect read_rows("5M I", 5) fails BadLine { line: 1, problem: :too_many }
  expect read_rows("99999999999999999999999M", 5) fails BadLine { line: 1, problem: :too_many }
  expect read_rows("4M X", 5) fails BadLine { line: 1, problem: :unknown_letter('X') }
  expect read_rows("4M 1", 5) fails BadLine { line: 1, problem: :count_without_wool }
}
