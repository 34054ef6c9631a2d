// Rows as a weaver writes them down: "3M 2I S" is three knots of madder, two of ivory and one of
// saffron.
import ./wool { Row, Wool }

pub type Problem = unknown_letter(Char) | count_without_wool | too_many | too_few(knots: Int)

// `line` counts from 1, and includes blank lines.
pub data BadLine { line: Int, problem: Problem }

pub fn write(row: Row) -> Text {
  row.runs().map(run => "{run.count}{run.wool.letter}").join(" ")
}

// Reads a row from each line that isn't blank.
pub fn read_rows(text: Str, width: Size) -> List<Row> {
  claim if succeeds { wool.all_have_width(result, width) }

  var rows = List<Row>()
  for index, line in text.lines() {
    if line.is_blank() { continue }
    row = read_row(line, width) catch problem { fail BadLine { line: index + 1, problem } }
    rows.push(row)
  }

  rows
}

fn read_row(line: Str, width: Size) -> Row {
  claim if succeeds { result.knots.size == width }

  var knots = List<Wool>()
  var count: Int? = none
  for symbol in line.chars {
    if symbol.is_space() or symbol == ',' { continue }
    if symbol.to_digit(10) is some(digit) {
      count = (count else 0) * 10 + Int(digit)
    } else {
      named = wool.with_letter(symbol) else fail Problem.unknown_letter(symbol)
      knots.grow_by(count.take() else 1, named)
    }

    // Stopping here keeps a huge count from overflowing or from filling the memory.
    if knots.size + (count else 0) > width { fail Problem.too_many }
  }

  if count is not none { fail Problem.count_without_wool }
  if knots.size < width { fail Problem.too_few(knots.size) }
  Row { knots }
}
