// Finds which line of the chart each woven row stands for. Of all the paths along the track, it
// takes those that explain the rows with the fewest and the smallest departures.
import ./recolorings { Recoloring }
import ./slides { widest_shift }
import ./swaps { Known }
import ./track { Shortcut, Track, Window }
import ./wool { Row }

// What each kind of departure costs. A row that's exactly a nearby line of the chart is likelier to
// be a repeat or to follow an omission than to be a variation, so those two are the cheapest.
const going_back = 55
const skipping = 60
const each_line_jumped = 5
const shifting = 75
const varying = 80
const varying_every_knot = 120
const adding = 150
const unpinning = 100_000
const impossible = 1_000_000_000

// A row that the chart has at the same place in another repeat of the band costs next to nothing.
// Otherwise it would be cheaper to go back to that repeat than to go on, once a choice has made the
// repeats differ.
const borrowing = 1

// A whole repeat with one wool put for another is one departure, and costs less than any two. With
// another slip it still costs more than an added row, so a stripe doesn't draw her to a plain band.
// Doing the same in the band's next repeat costs little more.
const recoloring = 91
const recoloring_again = 2

// The cheapest way to come to a line, and the line that the row before stood for. Where neighboring
// bands share rows, several ways cost the same. The one that strains the bands least is kept, as in
// `fit`, or else the chart could move while the weaver follows it.
data Lead { cost: Int = impossible, strain: Int = 0, from: Int = -1 }

fn Lead.plus(self, cost: Int) -> Lead { Lead { ..self, cost: @cost + cost } }
fn Lead.strained(self, strain: Int) -> Lead { Lead { ..self, strain: @strain + strain } }

fn cheaper(first: Lead, second: Lead) -> Lead {
  is_gentler = second.cost == first.cost and second.strain < first.strain
  if second.cost < first.cost or is_gentler { second } else { first }
}

// Rows that have gone straight on from the start of a repeat to `line`, each as charted or with one
// `change`. `lead` is what they come to if the repeat is finished that way.
data Run { line: Int, lead: Lead, rows: Int = 0, change: Recoloring? = none }

// Each path has a line of the track for each woven row. There are several if the rows fit equally
// well in several ways, as when a plain band is followed by a motif that starts with a plain row.
pub fn best_paths(track: Track, woven: [Row]) -> List<List<Int>> {
  claim every path in result {
    path.size == if track.lines.is_empty() { 0 } else { woven.size }
  }

  if woven.is_empty() or track.lines.is_empty() { return [[]] }

  var mismatches = Mismatches(track, 0)
  barred = barred_restarts(track)
  var onward = List.filled_by(track.lines.size, line => Lead { from: line })
  var sources = List<List<Int>>(), least = 0

  // Where a row is best read as the end of a run, this has that run's rows, by the row and its
  // line.
  var runs = List<Run>(), run_lengths = Map<(Int, Int), Int>()
  offsets = offsets_of(track)
  for index, row in woven {
    if index > 0 and track.swaps.any(it => it.woven == index) {
      mismatches = Mismatches(track, index)
    }

    var leads = leads_forward(track, onward, is_first: index == 0)
    runs =
      next_runs(track, offsets, runs, leads, least).filter_map(run => mismatches.extend(run, row))
    add_leads_back(track, onward, barred, edit leads)
    for line, mismatch in mismatches.of(row) {
      leads[line] = cheaper(leads[line].plus(mismatch), onward[line].plus(adding))
    }

    window = track.windows.get(index) else Window { first: 0, end: leads.size }
    for run in replace(edit runs, []) {
      counts = run.counts(woven[..=index], offsets, track.border)
      if counts and cheaper(leads[run.line], run.lead) != leads[run.line] {
        leads[run.line] = run.lead
        run_lengths[(index, run.line)] = run.rows
      }

      may_go_on = counts or not ends_repeat(offsets, run.line)
      if may_go_on and window.first <= run.line < window.end { runs.push(run) }
    }

    least = Int.max_value()
    for line, lead in leads {
      cost = if window.first <= line < window.end { lead.cost } else { lead.cost + unpinning }
      onward[line] = Lead { cost, strain: lead.strain, from: line }
      least = min(least, cost)
    }

    sources.push(leads.map(lead => lead.from))
  }

  onward.filter(lead => lead.cost == least).map(end => trace_back(sources, run_lengths, end.from))
}

// For each line, how many come before it in its repeat.
fn offsets_of(track: Track) -> List<Int> {
  repeats = track.lines.chunks_by(line => (line.place.band, line.place.repeat))
  repeats.flat_map(repeat => List.filled_by(repeat.size, offset => offset))
}

fn ends_repeat(offsets: [Int], line: Int) -> Bool { (offsets.get(line + 1) else 0) == 0 }

// Takes each run to its next line in the same band. A new one begins only at a repeat that's
// charted next, whose lead comes `forward` at the `least` cost so far. If one could begin anywhere,
// finishing it could move the chart while she follows that.
fn next_runs(track: Track, offsets: [Int], runs: [Run], forward: [Lead], least: Int) -> List<Run> {
  var next = runs.filter_map(run => {
    line = run.line + 1
    if try offsets.get(line) > 0 { return Run { ..run, line } }
    if track.lines[line].place.band != track.lines[run.line].place.band { return none }
    Run { ..run, line, lead: run.lead.plus(recoloring_again) }
  })

  for line, lead in forward {
    if lead.cost == least and offsets[line] == 0 {
      next.push(Run { line, lead: lead.plus(recoloring) })
    }
  }

  next
}

// Whether it's a whole repeat recolored, up to the last of these rows. A repeat's first row counts
// too, or it would be taken for more of a plain band below.
fn Run.counts(self, woven: [Row], offsets: [Int], border: Int) -> Bool {
  change = @change else return false
  (offsets[@line] == 0 or ends_repeat(offsets, @line))
    and not change.is_partial(woven.last_items(offsets[@line] + 1), border)
}

// Comes to each line from an earlier one: straight on, by a shortcut, or by leaving lines out.
// `onward` has the lead that goes on from each line, if the row before stood for that.
fn leads_forward(track: Track, onward: [Lead], is_first: Bool) -> List<Lead> {
  var leads = List.filled(onward.size, Lead {})
  var direct = if is_first { Lead { cost: 0 } } else { Lead {} }, skipped = Lead {}

  // The best leads that have taken a shortcut to the line `exit`. Of two that tie, the later is
  // kept. That leaves the bands before it shorter, which is how `fit` breaks a tie.
  var exit = 0, direct_exit = Lead {}, skipped_exit = Lead {}
  for line, shortcut in track.shortcuts {
    if line == exit {
      direct = cheaper(direct, replace(edit direct_exit, Lead {}))
      skipped = cheaper(skipped, replace(edit skipped_exit, Lead {}))
    }

    if shortcut is some(Shortcut { to, strain }) {
      exit = to
      direct_exit = cheaper(direct.strained(strain), direct_exit)
      skipped_exit = cheaper(skipped.strained(strain), skipped_exit)
    }

    leads[line] = cheaper(direct, skipped)
    skipped = cheaper(direct.plus(skipping), skipped).plus(each_line_jumped)
    direct = onward[line]
  }

  leads
}

// Comes to each line from itself or a later one in the same repeat of its motif.
fn add_leads_back(track: Track, onward: [Lead], barred: [Int?], edit leads: List<Lead>) {
  var back = Lead {}
  for line in reverse 0..onward.size {
    // To go back over an added row is to add it again, which is no likelier for its being accepted.
    jump = if track.is_added[line] { adding } else { each_line_jumped }
    back = cheaper(onward[line].plus(going_back), back).plus(jump)
    if barred[line] != back.from { leads[line] = cheaper(leads[line], back) }
    if line > 0 and not track.lines[line - 1].place.is_with(track.lines[line].place) {
      back = Lead {}
    }
  }
}

// For each line, the one from which there's no going back to it. A weaver who finishes a repeat and
// weaves the same again is in the next one, even if a choice has given that one other rows.
fn barred_restarts(track: Track) -> List<Int?> {
  var barred = List<Int?>.filled(track.lines.size, none), first = 0
  repeats = track.lines.chunks_by(line => (line.place.band, line.place.repeat))
  for index, repeat in repeats {
    if repeats.get(index + 1) is some(next)
        and next[0].place.band == repeat[0].place.band
        and next.map(line => line.row) != repeat.map(line => line.row) {
      barred[first] = first + repeat.size - 1
    }

    first += repeat.size
  }

  barred
}

// For the last row of a run, `sources` has the line of the row before its first.
fn trace_back(sources: [List<Int>], run_lengths: Map<(Int, Int), Int>, end: Int) -> List<Int> {
  claim result.size == max(sources.size, 1)

  var path: List<Int> = [end], left = 0, from = 0
  for row in reverse 1..sources.size {
    line = path[path.size - 1]
    if left == 0 {
      (left, from) = (run_lengths.get((row, line)) else 1, sources[row][line])
    }

    left -= 1
    path.push(if left > 0 { line - 1 } else { from })
  }

  path.reversed()
}

// A row that a line could be taken for, by its number among the distinct ones, and what that costs.
data Version { number: Int, cost: Int, is_own: Bool }

// How a woven row differs from each of the distinct ones.
data Comparison { costs: List<Int>, changes: List<Recoloring?> }

// A rug has few distinct rows, so each pair of them is only compared once.
type Mismatches {
  distinct: List<Row>,

  // The numbers of those that some line has for its own.
  own: Set<Int>,

  // For each line: its own row under the swaps, the row without the latest swap, and those that its
  // band has at the same place in some repeat.
  versions: List<List<Version>>,
  border: Int,
  known: Map<Row, Comparison> = Map(),
}

// These are for the woven row at `position`, and for those above it until another swap was made.
fn Mismatches.new(track: Track, position: Int) -> Mismatches {
  swaps = Known(track.swaps, position)
  var numbers = Map<Row, Int>(), own = List<List<Int>>(), near = List<Int?>()
  for step, line in track.lines {
    var charted = swaps.versions(line.row, track.lowest_place(step), line.place)
    if track.as_tied[step] is some(tied) { charted.push(copy tied) }
    own.push(charted.map(row => number_of(edit numbers, row)))
    near.push(swaps.without_latest(line.row, line.place).map(row => number_of(edit numbers, row)))
  }

  var in_any_repeat = Map<(Size, Size), List<Int>>(), first = 0
  for cell in track.lines.chunks_by(line => line.place) {
    if cell is [only] {
      edit found = in_any_repeat.get_or_insert((only.place.band, only.place.row), [])
      for number in own[first] { found.push_unique(number) }
    }

    first += cell.size
  }

  versions = List.filled_by(track.lines.size, step => {
    place = track.lines[step].place
    var borrowed = (in_any_repeat.get((place.band, place.row)) else []).list()
    if near[step] is some(number) { borrowed.push(number) }

    // Of two readings that would tie, one mustn't put a swap under a row that was woven before it.
    cost = if swaps.is_too_far(track.lowest_place(step)) { borrowing } else { 0 }
    own[step].map(number => Version { number, cost, is_own: true })
      + borrowed
        .filter(it => not own[step].has(it))
        .map(number => Version { number, cost: cost + borrowing, is_own: false })
  })

  Mismatches {
    distinct: numbers.keys(),
    own: Set.of(own.flatten()),
    versions,
    border: track.border,
  }
}

fn number_of(edit numbers: Map<Row, Int>, row: Row) -> Int {
  next = numbers.size
  numbers.get_or_insert(row, next)
}

// A row that's one of the chart's recolored is no nearer to any other. Otherwise a motif that's
// nearly alike could take the place of a whole repeat.
fn Mismatches.compare(edit self, row: Row) {
  if @known.has(row) { return }
  changes = @distinct.map(charted => recolorings.between(charted, row, @border))
  least = if @own.any(number => changes[number] is not none) { recoloring } else { 0 }
  costs =
    @distinct.map(charted => if charted == row { 0 } else { max(mismatch(row, charted), least) })
  @known[row] = Comparison { costs, changes }
}

// What it costs to take this row for each line of the track.
fn Mismatches.of(edit self, row: Row) -> List<Int> {
  @compare(row)
  costs = @known[row].costs
  @versions.map(versions => {
    var least = impossible
    for it in versions { least = min(least, costs[it.number] + it.cost) }
    least
  })
}

// The run with one more row, if that's its line's own or has the run's change.
fn Mismatches.extend(edit self, run: Run, row: Row) -> Run? {
  @compare(row)
  Comparison { costs, changes } = @known[row]
  own = @versions[run.line].filter(it => it.is_own)
  version = try (own.first_where(it => costs[it.number] == 0) else own.first_where(it => {
    changes[it.number] is some(change) and change == (run.change else change)
  }))

  change = changes[version.number] else run.change
  Run { ..run, lead: run.lead.plus(version.cost), rows: run.rows + 1, change }
}

// Both wools and outlines count, so a motif in new colors is still nearer to its own rows than to
// plain ground.
fn mismatch(woven: Row, charted: Row) -> Int {
  columns = woven.differences(charted)
  if columns.is_empty() { return 0 }
  for by in -widest_shift..=widest_shift {
    if looks_shifted(woven, charted, columns, by) { return shifting }
  }

  var unlike = columns.size
  for column in 1..woven.knots.size {
    if woven.changes_wool_at(column) != charted.changes_wool_at(column) { unlike += 1 }
  }

  varying + (varying_every_knot * unlike).ceil_div(2 * woven.knots.size)
}

// The knots that come in behind a shift could be of any wool, so those are left out.
fn looks_shifted(woven: Row, charted: Row, columns: [Int], by: Int) -> Bool {
  from = columns[0] + max(by, 0)
  to = columns[columns.size - 1] + 1 + min(by, 0)
  if by == 0 or columns.size < 2 or to - from < by.abs() { return false }
  for column in from..to {
    if woven.knots[column] != charted.knots[column - by] { return false }
  }

  true
}
