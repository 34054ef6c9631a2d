// Which lengths are still open to each band, and where a line of the track is once the bands have
// those lengths. This is only for claims, which hold `track` and `plan` to it.
import ./chart { Line, Place }
import ./heights
import ./room
import ./rug { Rug }
import ./track { Track }

pub spec fn longest(rug: Rug) -> [Int] { rug.design.bands.map(band => Int(band.most())) }

// Whether a band could have this many repeats. That's so if they're within its leeway, with room
// for its amendments and for every repeat that the woven rows in `path` have begun.
pub spec fn is_possible(rug: Rug, track: Track, path: [Int], band: Int, repeats: Int) -> Bool {
  designed = rug.design.bands.get(band) else return false
  tail = track.stretches.get(band)?.tail else return false
  designed.least() <= repeats <= designed.most()
    and room.has_room(rug, band, repeats, tail)
    and every step in path {
      if track.lines.get(step) is some(line) and line.place.band == band {
        line.place.repeat < repeats - tail or line.place.repeat >= designed.most() - tail
      }
    }
}

// Once the weaver has left a band, or come to the repeats that are counted from its end, it has
// just those that she has woven or must.
pub spec fn is_open(rug: Rug, track: Track, path: [Int], band: Int, repeats: Int) -> Bool {
  is_settled = path.last() is some(step) and track.is_past(step, band)
  is_possible(rug, track, path, band, repeats)
    and not (is_settled and any fewer in 0..repeats { is_possible(rug, track, path, band, fewer) })
}

pub spec fn are_open(rug: Rug, track: Track, path: [Int], counts: [Int]) -> Bool {
  counts.size == rug.design.bands.size
    and every band, repeats in counts { is_open(rug, track, path, band, repeats) }
}

// The band, repeat and row that a line of the track has in a chart with these counts.
pub spec fn place_of(track: Track, counts: [Int], step: Int) -> (Int, Int, Int) {
  Place { band, repeat, row } = track.lines.get(step)?.place else return (0, 0, 0)
  lost = (track.stretches.get(band)?.most else 0) - (counts.get(band) else 0)
  (band, if track.is_past(step, band) { repeat - lost } else { repeat }, row)
}

// Its position there. Where several rows are woven at one place, it's the same one of them.
pub spec fn line_of(rug: Rug, track: Track, counts: [Int], step: Int) -> Int {
  Place { band, repeat, row } = track.lines.get(step)?.place else return 0
  within = step - heights.before(rug, longest(rug), band, repeat, row)
  heights.before(rug, counts, band, place_of(track, counts, step).1, row) + within
}

// How many rows the rug would end up with: those that are woven or owed, and the chart's from the
// line after the top one's.
pub spec fn finished_rows(rug: Rug, track: Track, path: [Int], counts: [Int]) -> Int {
  path.size
    + track.owed.size
    + heights.of_bands(rug, counts, counts.size)
    - lines_done(rug, track, path, counts)
}

pub spec fn lines_done(rug: Rug, track: Track, path: [Int], counts: [Int]) -> Int {
  top = path.last() else return 0
  line_of(rug, track, counts, top) + 1
}

// How many lines the bands before `bands` have lost below a step.
pub spec fn lost_below(track: Track, step: Int, dropped: [Int], bands: Int) -> Int {
  if bands <= 0 { return 0 }
  lost = if track.is_past(step, bands - 1) { dropped.get(bands - 1) else 0 } else { 0 }
  lost_below(track, step, dropped, bands - 1) + lost
}

// Whether `dropped` has how many lines each band has lost.
pub spec fn are_dropped(dropped: [Int], rug: Rug, counts: [Int]) -> Bool {
  dropped.size == counts.size == rug.design.bands.size and every band, repeats in counts {
    most = rug.design.bands[band].most()
    dropped[band]
      == heights.of_repeats(rug, band, most, most) - heights.of_repeats(rug, band, repeats, repeats)
  }
}

// Taking away the lines that are lost below a step leads to the very row that it stood for.
pub proof fn keeps_its_line(
  rug: Rug,
  track: Track,
  path: [Int],
  counts: [Int],
  dropped: [Int],
  step: Int,
) {
  require track.is_for(rug)
    and are_open(rug, track, path, counts)
    and are_dropped(dropped, rug, counts)
  require path.has(step) and 0 <= step < track.lines.size

  spec place = place_of(track, counts, step)
  claim step - lost_below(track, step, dropped, counts.size) == line_of(rug, track, counts, step)
  claim heights.is_at(rug, counts, line_of(rug, track, counts, step), place.0, place.1, place.2)

  Place { band, repeat, row } = track.lines[step].place
  (repeats, most, tail) = (counts[band], rug.design.bands[band].most(), track.stretches[band].tail)
  loses_whole_bands(rug, track, counts, dropped, step, counts.size)
  same_rows(rug, band, place.1, row, repeats, tail)
  same_rows(rug, band, place.1, row + 1, repeats, tail)
  if track.is_past(step, band) {
    same_tail(rug, band, place.1, repeats, tail)
  } else {
    same_head(rug, band, repeat, repeats, tail)
  }
}

// No choice that's still open changes the chart below the top row.
pub proof fn leaves_the_past(rug: Rug, track: Track, path: [Int], first: [Int], second: [Int]) {
  require track.is_for(rug) and every step in path { 0 <= step < track.lines.size }
  require are_open(rug, track, path, first) and are_open(rug, track, path, second)
  claim lines_done(rug, track, path, first) == lines_done(rug, track, path, second)

  if path.last() is some(top) {
    Place { band, repeat, row } = track.lines[top].place
    prove every settled in 0..first.size {
      if track.is_past(top, settled) { first[settled] == second[settled] }
    }

    if not track.is_past(top, band) {
      tail = track.stretches[band].tail
      same_head(rug, band, repeat, first[band], tail)
      same_head(rug, band, repeat, second[band], tail)
      same_rows(rug, band, repeat, row, first[band], tail)
      same_rows(rug, band, repeat, row, second[band], tail)
    }
  }
}

proof fn loses_whole_bands(
  rug: Rug,
  track: Track,
  counts: [Int],
  dropped: [Int],
  step: Int,
  bands: Int,
) {
  require track.is_for(rug) and are_dropped(dropped, rug, counts)
  require 0 <= step < track.lines.size and 0 <= bands <= counts.size

  spec band = track.lines[step].place.band
  spec below = min(band, bands)
  claim lost_below(track, step, dropped, bands)
    == heights.of_bands(rug, longest(rug), below)
      - heights.of_bands(rug, counts, below)
      + if band < bands and track.is_past(step, band) { dropped[band] } else { 0 }

  if bands > 0 {
    loses_whole_bands(rug, track, counts, dropped, step, bands - 1)
  }
}

spec fn can_shorten(rug: Rug, band: Int, repeats: Int, tail: Int) -> Bool {
  0 <= band < rug.design.bands.size
    and 0 <= tail <= repeats <= rug.design.bands[band].most()
    and room.has_room(rug, band, repeats, tail)
}

proof fn same_head(rug: Rug, band: Int, count: Int, repeats: Int, tail: Int) {
  require can_shorten(rug, band, repeats, tail) and 0 <= count <= repeats - tail
  claim heights.of_repeats(rug, band, count, repeats)
    == heights.of_repeats(rug, band, count, rug.design.bands[band].most())

  if count > 0 {
    same_head(rug, band, count - 1, repeats, tail)
    same_rows(rug, band, count - 1, rug.design.drawing_of(band).size, repeats, tail)
  }
}

proof fn same_tail(rug: Rug, band: Int, from: Int, repeats: Int, tail: Int) {
  require can_shorten(rug, band, repeats, tail) and repeats - tail <= from <= repeats

  spec most = rug.design.bands[band].most()
  claim heights.of_repeats(rug, band, repeats, repeats)
      - heights.of_repeats(rug, band, from, repeats)
    == heights.of_repeats(rug, band, most, most)
      - heights.of_repeats(rug, band, from + most - repeats, most)

  if from < repeats {
    same_tail(rug, band, from + 1, repeats, tail)
    same_rows(rug, band, from, rug.design.drawing_of(band).size, repeats, tail)
  }
}

proof fn same_rows(rug: Rug, band: Int, repeat: Int, rows: Int, repeats: Int, tail: Int) {
  require can_shorten(rug, band, repeats, tail) and 0 <= repeat < repeats and 0 <= rows

  spec most = rug.design.bands[band].most()
  claim heights.of_rows(rug, band, repeat, rows, repeats)
    == heights.of_rows(rug, band, room.lengthened(repeat, repeats, most, tail), rows, most)

  if rows > 0 {
    same_rows(rug, band, repeat, rows - 1, repeats, tail)
    same_layers(rug, 0, band, repeat, rows - 1, repeats, tail)
  }
}

proof fn same_layers(
  rug: Rug,
  from: Int,
  band: Int,
  repeat: Int,
  row: Int,
  repeats: Int,
  tail: Int,
) {
  require can_shorten(rug, band, repeats, tail) and 0 <= repeat < repeats
  require 0 <= from <= rug.accepted.size

  spec most = rug.design.bands[band].most()
  spec on_track = room.lengthened(repeat, repeats, most, tail)
  claim heights.layers_from(rug, from, band, repeat, row, repeats)
    == heights.layers_from(rug, from, band, on_track, row, most)

  // The same amendments reach both places.
  room.keeps_its_amendments(rug, band, repeat, repeats, tail)
  if from < rug.accepted.size { same_layers(rug, from + 1, band, repeat, row, repeats, tail) }
}
