// How far a woven row is from each line of the track, in the wools that were swapped by then.
import ./costs { borrowing, impossible, shifting, varying, varying_every_knot }
import ./recolorings { Likeness, Recoloring }
import ./slides { widest_shift }
import ./swaps { Known }
import ./track { Track }
import ./wool { Row }

// A row that a line could be taken for, by its number among the distinct ones, and what that costs.
data Version { number: Int, cost: Int, is_own: Bool }

// How a woven row differs from each of the distinct ones.
data Comparison { costs: List<Int>, changes: List<Recoloring?> }

// A rug has few distinct rows, so each pair of them is only compared once.
pub type Mismatches {
  distinct: List<Row>,

  // The numbers of those that some line has for its own.
  own: Set<Int>,

  // For each line: its own row under the swaps, the row without the latest swap, and those that its
  // band has at the same place in some repeat.
  versions: List<List<Version>>,
  border: Int,
  known: Map<Row, Comparison> = Map(),
}

// These are for the woven row at `position`, and for those above it until another swap was made.
pub fn Mismatches.new(track: Track, position: Int) -> Mismatches {
  swaps = Known(track.swaps, position)
  var numbers = Map<Row, Int>(), own = List<List<Int>>(), near = List<Int?>()
  for step, line in track.lines {
    var charted = swaps.versions(line.row, track.lowest_place(step), line.place)
    if track.as_tied[step] is some(tied) { charted.push(copy tied) }
    own.push(charted.map(row => number_of(edit numbers, row)))
    near.push(swaps.without_latest(line.row, line.place).map(row => number_of(edit numbers, row)))
  }

  var in_any_repeat = Map<(Size, Size), List<Int>>(), first = 0
  for cell in track.lines.chunks_by(line => line.place) {
    if cell is [only] {
      edit found = in_any_repeat.get_or_insert((only.place.band, only.place.row), [])
      for number in own[first] { found.push_unique(number) }
    }

    first += cell.size
  }

  versions = List.filled_by(track.lines.size, step => {
    place = track.lines[step].place
    var borrowed = (in_any_repeat.get((place.band, place.row)) else []).list()
    if near[step] is some(number) { borrowed.push(number) }

    // Of two readings that would tie, one mustn't put a swap under a row that was woven before it.
    cost = if swaps.is_too_far(track.lowest_place(step)) { borrowing } else { 0 }
    own[step].map(number => Version { number, cost, is_own: true })
      + borrowed
        .filter(it => not own[step].has(it))
        .map(number => Version { number, cost: cost + borrowing, is_own: false })
  })

  Mismatches {
    distinct: numbers.keys(),
    own: Set.of(own.flatten()),
    versions,
    border: track.border,
  }
}

fn number_of(edit numbers: Map<Row, Int>, row: Row) -> Int {
  next = numbers.size
  numbers.get_or_insert(row, next)
}

// Goes on to the woven row at `position`, from the one below it.
pub fn Mismatches.move_to(edit self, track: Track, position: Int) {
  if position > 0 and track.swaps.any(it => it.woven == position) {
    self = Mismatches(track, position)
  }
}

fn Mismatches.compare(edit self, row: Row) {
  if @known.has(row) { return }
  changes = @distinct.map(charted => recolorings.between(charted, row, @border))
  least = recolorings.least_mismatch(is_recolored: @own.any(number => changes[number] is not none))
  costs =
    @distinct.map(charted => if charted == row { 0 } else { max(mismatch(row, charted), least) })
  @known[row] = Comparison { costs, changes }
}

// What it costs to take this row for each line of the track.
pub fn Mismatches.costs_of(edit self, row: Row) -> List<Int> {
  @compare(row)
  costs = @known[row].costs
  @versions.map(versions => {
    var least = impossible
    for it in versions { least = min(least, costs[it.number] + it.cost) }
    least
  })
}

// There's one for each of the line's own rows that this row is, just as it's charted or recolored.
pub fn Mismatches.likenesses(edit self, row: Row, line: Int) -> List<Likeness> {
  @compare(row)
  Comparison { costs, changes } = @known[row]
  @versions[line].filter_map(it => {
    change = changes[it.number]
    is_like = it.is_own and (costs[it.number] == 0 or change is not none)
    if is_like { Likeness { change, cost: it.cost } } else { none }
  })
}

// Both wools and outlines count, so a motif in new colors is still nearer to its own rows than to
// plain ground.
fn mismatch(woven: Row, charted: Row) -> Int {
  columns = woven.differences(charted)
  if columns.is_empty() { return 0 }
  for by in -widest_shift..=widest_shift {
    if looks_shifted(woven, charted, columns, by) { return shifting }
  }

  var unlike = columns.size
  for column in 1..woven.knots.size {
    if woven.changes_wool_at(column) != charted.changes_wool_at(column) { unlike += 1 }
  }

  varying + (varying_every_knot * unlike).ceil_div(2 * woven.knots.size)
}

// The knots that come in behind a shift could be of any wool, so those are left out.
fn looks_shifted(woven: Row, charted: Row, columns: [Int], by: Int) -> Bool {
  from = columns[0] + max(by, 0)
  to = columns[columns.size - 1] + 1 + min(by, 0)
  if by == 0 or columns.size < 2 or to - from < by.abs() { return false }
  for column in from..to {
    if woven.knots[column] != charted.knots[column - by] { return false }
  }

  true
}
