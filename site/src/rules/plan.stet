// Works out where the weaver has got to, and redraws the rest of the chart from there.
import ./align
import ./chart { Cell, Line, Place, Repeat }
import ./clashes
import ./echoes
import ./fit { Option }
import ./gauge { Gauge }
import ./heights
import ./matches { Twins }
import ./rug { Rug }
import ./shortening
import ./swaps { Placed, Spot, Swap }
import ./track { Span, Track }
import ./wool { Row }

part proofs/plan

pub type Plan {
  // For each band, how often it's repeated, how often it still could be, and how many of its last
  // repeats are counted from its end.
  pub readonly counts: List<Int>,
  pub readonly spans: List<Span>,
  pub readonly tails: List<Int>,

  // The whole chart, both woven and not, before any wool is swapped.
  pub readonly cells: List<Cell>,
  pub readonly lines: List<Line>,

  // The line that each woven row stands for.
  pub readonly steps: List<Int>,

  // What's left of the rows that she went back to weave again, as it was charted before her latest
  // choice. These come before the next line.
  pub readonly owed: List<Line>,

  // The rug's swaps, in the order that they apply.
  pub readonly swaps: List<Placed>,

  // Those of the rug's matches that hold. Only these are marked.
  pub readonly matched: List<Twins>,
}
  claim @lines == chart.lines_in(@cells) and chart.is_ascending(@lines)
  claim every step in @steps { 0 <= step < @lines.size }
  claim @owed.is_empty() or not @steps.is_empty()
  claim @spans.size == @counts.size
    and every band, span in @spans { span.least <= @counts[band] <= span.most }

// One of the ways to read the woven rows, and the options that it leaves open for each band.
data Opening { path: List<Int>, spans: List<Span>, open: List<List<Option>>, extra_rows: Int }

// An opening, with the best that can be made of the rest.
data Candidate { opening: Opening, picks: List<Option>, distance: Int, strain: Int }

pub fn Plan.new(rug: Rug) -> Plan {
  // Length is adjusted only in flexible bands, and only within their leeway.
  claim result.counts.size == rug.design.bands.size
  claim every index, band in rug.design.bands {
    match band.leeway {
      none => result.counts[index] == band.repeats
      some(leeway) => leeway.least <= result.counts[index] <= leeway.most
    }
  }

  // No motif is cut short, and its rows are changed just where accepted departures say.
  claim chart.is_whole(result.cells, rug.design, result.counts)
  claim every cell in result.cells {
    cell.place.band < result.counts.size
      and chart.is_faithful(cell, rug, result.counts[cell.place.band])
  }

  // No accepted echo is lost, unless the rug was saved with two that clash.
  claim if clashes.are_compatible(rug.design, rug.accepted) {
    every cell in result.cells { echoes.are_all_in(cell, rug, result.counts[cell.place.band]) }
  }

  claim heights.are_placed(result.lines, rug, result.counts)
  claim result.lines.size == heights.of_bands(rug, result.counts, result.counts.size)

  // Every row keeps the same number of knots.
  claim every line in result.lines { line.row.knots.size == rug.design.width }
  claim every line in result.owed { line.row.knots.size == rug.design.width }

  // Each woven row keeps the very line that the alignment gave it, though the bands have been
  // shortened since. So the remaining rows begin just after the top one's.
  spec on_track = Track(rug)
  spec readings = align.best_paths(on_track, rug.woven)
  claim any path in readings { result.follows(rug, on_track, path) }

  // However the woven rows are read, no repeats that are still open and that keep the matches bring
  // the rug nearer to its ordered length.
  claim every path in readings {
    is_nearest(result.total_rows(), rug, on_track, result.matched, path)
  }

  claim result.steps.size == rug.woven.size or on_track.lines.is_empty()

  // It has each of the rug's swaps, and no other.
  claim is_permutation(result.swaps.map(it => it.swap), rug.swaps)

  // A band is marked only if she has matched it and woven above its twin, and it has as many
  // repeats.
  claim every it in result.matched {
    it.is_for(rug.design, rug.matches)
      and result.counts[it.band] == result.counts[it.twin] == it.repeats
      and any step in result.steps { result.lines[step].place.band > it.twin }
  }

  // None is left out if there's any way to keep them all.
  claim every path in readings { matches.loses_none(result.matched, rug, on_track, path) }

  track = Track(rug)
  options = List.filled_by(rug.design.bands.size, band => options_for(rug, band))
  paths = align.best_paths(track, rug.woven)
  matched = matches.holding(rug, track, paths)
  best = best_keeping(rug, track, options, matched, paths)
  counts = best.picks.map(pick => pick.repeats)
  dropped = dropped_rows(options, best.picks)
  proof picks_are_open(rug, track, options, matched, best.opening, best.picks, dropped)
  cells = chart.lay_out(rug, counts)
  proof keeps_every_echo(rug, track, best.opening.path, counts, cells)
  proof heights.lines_are_placed(cells, rug, counts)
  lines = chart.lines_of(cells)
  proof heights.are_in_order(lines, rug, counts)
  steps = steps_in(rug, track, best.opening.path, counts, dropped, lines)

  proof comes_to_its_picks(rug, track, matched, best, counts, lines, steps)

  tails = track.stretches.map(stretch => stretch.tail)
  placed = swaps.placed(rug.swaps, spots_of(lines, steps, track.owed.size))
  Plan {
    counts,
    spans: best.opening.spans,
    tails,
    cells,
    lines,
    steps,
    owed: track.owed,
    swaps: placed,
    matched,
  }
}

// A row that goes back over earlier lines belongs to the furthest place that had been reached.
fn spots_of(lines: [Line], steps: [Int], owed: Size) -> List<Spot> {
  next = (steps.last() else -1) + 1
  ahead = List.filled(owed, next - 1) + List.filled_by(lines.size - next, it => next + it)
  var spots = List<Spot>()
  for step in steps + ahead {
    place = lines[step].place
    spots.push(match spots.last() {
      some(below) if place <= below.place => Spot { ..below, line: below.line + 1 }
      else => Spot { place, line: 0 }
    })
  }

  spots
}

// Where each row of the finished rug is in the pattern.
pub fn Plan.spots(self) -> List<Spot> { spots_of(@lines, @steps, @owed.size) }

// The same chart under one more swap.
pub fn Plan.with_swap(self, swap: Swap) -> Plan {
  Plan { ..self, swaps: swaps.placed(@swaps.map(it => it.swap) + [swap], @spots()) }
}

// Whether its counts are among those that this reading of the woven rows leaves open, and each of
// those rows stands for the line that it did on the track.
pub spec fn Plan.follows(self, rug: Rug, track: Track, path: [Int]) -> Bool {
  shortening.are_open(rug, track, path, @counts)
    and are_steps_for(@steps, @lines, rug, track, path, @counts)
}

// Whether no counts that this reading and the matches leave open come nearer to the order than
// `rows` rows do.
spec fn is_nearest(rows: Int, rug: Rug, track: Track, matched: [Twins], path: [Int]) -> Bool {
  every counts: List<Int> {
    if shortening.are_open(rug, track, path, counts)
        and matches.are_kept(matched, track, path, counts) {
      fit.miss(rows, rug.gauge(), rug.order.length) <= fit.miss(
        shortening.finished_rows(rug, track, path, counts),
        rug.gauge(),
        rug.order.length,
      )
    }
  }
}

spec fn are_steps_for(
  steps: [Int],
  lines: [Line],
  rug: Rug,
  track: Track,
  path: [Int],
  counts: [Int],
) -> Bool {
  steps.size == path.size and every row, step in steps {
    0 <= step < lines.size
      and step == shortening.line_of(rug, track, counts, path[row])
      and lines[step].place.parts() == shortening.place_of(track, counts, path[row])
  }
}

fn steps_in(
  rug: Rug,
  track: Track,
  path: [Int],
  counts: [Int],
  dropped: [Int],
  lines: [Line],
) -> List<Int> {
  proved require track.is_for(rug) and every step in path { 0 <= step < track.lines.size }
  proved require shortening.are_open(rug, track, path, counts)
    and shortening.are_dropped(dropped, rug, counts)
  proved require heights.are_placed(lines, rug, counts)
    and lines.size == heights.of_bands(rug, counts, counts.size)
  claim are_steps_for(result, lines, rug, track, path, counts)

  steps = path.map(step => track.shorten(step, dropped))
  prove every row, step in steps {
    0 <= step < lines.size
      and step == shortening.line_of(rug, track, counts, path[row])
      and lines[step].place.parts() == shortening.place_of(track, counts, path[row])
  } by {
    shortening.keeps_its_line(rug, track, path, counts, dropped, path[row])
    heights.has_place(lines, rug, counts, step, shortening.place_of(track, counts, path[row]))
  }

  steps
}

fn options_for(rug: Rug, index: Size) -> List<Option> {
  claim are_options(result, rug, index)

  band = rug.design.bands[index]
  List.filled_by(band.most() - band.least() + 1, above_least => {
    repeats = band.least() + above_least
    strain = rug.design.strain_of(index, repeats)
    Option { repeats, rows: chart.band_height(rug, index, repeats), strain }
  })
}

fn opening_after(
  rug: Rug,
  track: Track,
  options: [List<Option>],
  matched: [Twins],
  path: List<Int>,
) -> Opening {
  proved require track.is_for(rug) and are_all_options(options, rug)
  claim result.path == path and result.is_for(rug, track, matched)

  spans = track.spans(path)
  open = List.filled_by(options.size, band => {
    options[band].filter(option => {
      spans[band].least <= option.repeats <= spans[band].most
        and matches.allow(matched, band, option.repeats)
    })
  })

  prove every band, choices in open {
    every repeats: Int {
      if shortening.is_open(rug, track, path, band, repeats)
          and matches.allow(matched, band, repeats) {
        choices.has(options[band][repeats - rug.design.bands[band].least()])
      }
    }
  }

  // The bands behind the weaver have only one option each, so any picks will do to find her line.
  picks = open.map(choices => choices[0])
  dropped = dropped_rows(options, picks)
  lines_done = if path.last() is some(step) { track.shorten(step, dropped) + 1 } else { 0 }
  opening = Opening { path, spans, open, extra_rows: path.size + track.owed.size - lines_done }
  spec shortest = picks.map(pick => pick.repeats)
  proof picks_are_open(rug, track, options, matched, opening, picks, dropped)
  prove lines_done == shortening.lines_done(rug, track, path, shortest) by {
    if path.last() is some(top) {
      shortening.keeps_its_line(rug, track, path, shortest, dropped, top)
    }
  }

  prove every counts: List<Int> {
    if shortening.are_open(rug, track, path, counts) {
      lines_done == shortening.lines_done(rug, track, path, counts)
    }
  } by {
    shortening.leaves_the_past(rug, track, path, shortest, counts)
  }

  opening
}

// The best that can be made of the readings that keep these matches.
fn best_keeping(
  rug: Rug,
  track: Track,
  options: [List<Option>],
  matched: [Twins],
  paths: [List<Int>],
) -> Candidate {
  proved require track.is_for(rug) and are_all_options(options, rug)
  proved require every it in matched { it.twin < it.band < options.size }
  spec counts = result.picks.map(pick => pick.repeats)
  spec rows = result.opening.extra_rows + result.picks.sum(pick => pick.rows)
  claim paths.has(result.opening.path)
    and result.opening.is_for(rug, track, matched)
    and result.is_sound(rug)
  claim every band, span in result.opening.spans { span.least <= counts[band] <= span.most }
  claim matches.are_kept(matched, track, result.opening.path, counts)
  claim every path in paths { is_nearest(rows, rug, track, matched, path) }

  fitting = paths.filter(path => matches.can_hold(matched, track, path))
  openings = fitting.map(path => opening_after(rug, track, options, matched, path))
  best = best_of(rug, openings)
  spec total = best.opening.extra_rows + best.picks.sum(pick => pick.rows)
  prove every at, path in fitting { is_nearest(total, rug, track, matched, path) } by {
    all_were_tried(rug, track, matched, openings[at], total)
  }

  best
}

// A long stretch of identical rows can be read in hundreds of ways. So the likeliest are tried
// first, and those that can't come as near are skipped. Once one is within half a row of the order,
// so are those that must strain more.
fn best_of(rug: Rug, openings: [Opening]) -> Candidate {
  claim openings.has(result.opening) and result.is_sound(rug)
  claim every opening in openings { opening.is_no_nearer(rug, result.distance) }

  var best: Candidate? = none
  likeliest_first = openings.sorted_by(it => (it.least_distance(rug), it.least_strain()))
  for index, opening in likeliest_first {
    invariant (best is none) == (index == 0)
    invariant if best is some(so_far) {
      openings.has(so_far.opening)
        and so_far.is_sound(rug)
        and every tried in likeliest_first[..index] { tried.is_no_nearer(rug, so_far.distance) }
    }

    if best is some(known) and known.distance < opening.least_distance(rug) { continue }
    if best is some(known)
        and 2 * known.distance <= rug.gauge().length
        and known.strain < opening.least_strain() {
      proof half_a_row_is_nearest(rug, known, opening)
      continue
    }

    candidate = finish(rug, opening)
    if best is some(known) and known.rank() <= candidate.rank() { continue }
    best = candidate
  }

  best else panic("the rows have no alignment")
}

// How far the order is beyond the shortest or the longest that the rug could be.
fn Opening.least_distance(self, rug: Rug) -> Int {
  claim @is_no_nearer(rug, result)

  fewest = @open.map(options => options.map(option => option.rows).min() else 0)
  most = @open.map(options => options.map(option => option.rows).max() else 0)
  prove every picks: List<Option> {
    if fit.is_choice(picks, @open) { fewest.sum() <= picks.sum(pick => pick.rows) <= most.sum() }
  } by {
    lies_between(picks, fewest, most, picks.size)
  }

  Gauge { rows, length } = rug.gauge()
  ordered = rug.order.length * rows
  over = (@extra_rows + fewest.sum()) * length - ordered
  under = ordered - (@extra_rows + most.sum()) * length
  max(max(over, under), 0)
}

fn Opening.least_strain(self) -> Int {
  @open.sum(options => options.map(option => option.strain).min() else 0)
}

fn finish(rug: Rug, opening: Opening) -> Candidate {
  claim result.opening == opening
    and result.is_sound(rug)
    and opening.is_no_nearer(rug, result.distance)

  picks = fit.nearest(opening.open, opening.extra_rows, rug.gauge(), rug.order.length)
  rows = opening.extra_rows + picks.sum(pick => pick.rows)
  distance = fit.distance_of(rows, rug.gauge(), rug.order.length)
  Candidate { opening, picks, distance, strain: picks.sum(pick => pick.strain) }
}

// How many rows shorter each band is than it is on the track.
fn dropped_rows(options: [List<Option>], picks: [Option]) -> List<Int> {
  List.filled_by(picks.size, band => options[band][options[band].size - 1].rows - picks[band].rows)
}

// Readings are ranked as `fit` ranks its choices. Otherwise a weaver who left a plain band when the
// chart told her to could be taken to be still in it, and be asked for the same row again.
fn Candidate.rank(self) -> (Int, Int, List<Int>, Int) {
  (@distance, @strain, @picks.map(pick => pick.repeats), @opening.path.last() else 0)
}

// How many repeats follow this one, if it's among those that are counted from the end of their
// band.
pub fn Plan.from_end(self, repeat: Repeat) -> Size? {
  after = @counts[repeat.band] - 1 - repeat.index
  if after < @tails[repeat.band] { after } else { none }
}

// The repeats of a band that are begun or amended from its start, and those counted from its end.
pub fn Plan.repeats_in_use(self, rug: Rug, band: Int) -> Int {
  var head = 0
  for place in @steps.map(step => @lines[step].place) {
    if place.band == band and @from_end(place.its_repeat()) is none {
      head = max(head, place.repeat + 1)
    }
  }

  for accepted in rug.accepted {
    for amendment in accepted.amendments {
      if amendment.band == band and amendment.reach is :from_start(index) {
        head = max(head, index + 1)
      }
    }
  }

  head + @tails[band]
}

// The position of the next line to weave.
pub fn Plan.next(self) -> Int { (@steps.last() else -1) + 1 }

// The remaining lines, before any wool is swapped.
pub fn Plan.unswapped(self) -> List<Line> { @owed + @lines[@next()..] }

pub fn Plan.remaining(self) -> List<Line> {
  var lines = @unswapped()
  if @swaps.is_empty() { return lines }
  for ahead, edit line in lines {
    line.row = swaps.row_at(@swaps, @steps.size + ahead, line.row)
  }

  lines
}

// These are the rows that the weaver is told to weave, and that the wool is totaled for.
pub fn Plan.remaining_rows(self) -> List<Row> {
  spec rest = @owed + @lines[(@steps.last() else -1) + 1..]
  claim result.size == rest.size and every ahead, line in rest {
    swaps.is_swapped(result[ahead], line.row, @swaps, @steps.size + ahead)
  }

  @remaining().map(line => line.row)
}

pub fn Plan.total_rows(self) -> Int { @steps.size + @owed.size + @lines.size - @next() }

// The furthest place that has been woven. The weaver may since have gone back a few rows.
pub fn Plan.reached(self) -> Place? {
  claim (result is none) == @steps.is_empty()
  claim if result is some(place) {
    every step in @steps { @lines[step].place <= place }
  }

  @lines[try @steps.max()].place
}

// The lines from the next one to the end of its motif, or to the end of its band if that's plain.
pub fn Plan.next_stint(self) -> List<Line> {
  lines = @remaining()
  first = lines.first()?.place else return lines
  is_plain = @cells.all(cell => cell.place.band != first.band or cell.place.row == 0)
  end = lines.find_where(line => {
    if is_plain { line.place.band != first.band } else { not line.place.is_with(first) }
  })

  lines[..end else lines.size]
}
