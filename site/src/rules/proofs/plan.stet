// What the steps of a plan hand on to each other.
part of plan

// Whether these are all the ways to weave a band, from the shortest to the longest.
spec fn are_options(options: [Option], rug: Rug, index: Int) -> Bool {
  band = rug.design.bands.get(index) else return false
  options.size == band.most() - band.least() + 1 and every at, option in options {
    option.repeats == band.least() + at and has_true_rows(option, rug, index)
  }
}

spec fn has_true_rows(option: Option, rug: Rug, band: Int) -> Bool {
  option.rows == heights.of_repeats(rug, band, option.repeats, option.repeats)
}

spec fn are_all_options(options: [List<Option>], rug: Rug) -> Bool {
  options.size == rug.design.bands.size
    and every band, ways in options { are_options(ways, rug, band) }
}

// Whether each band has an option for just the numbers of repeats that are open, and that the
// matches allow.
spec fn are_open_options(
  open: [List<Option>],
  rug: Rug,
  track: Track,
  matched: [Twins],
  path: [Int],
) -> Bool {
  open.size == rug.design.bands.size and every band, choices in open {
    (every option in choices {
      has_true_rows(option, rug, band)
        and shortening.is_open(rug, track, path, band, option.repeats)
        and matches.allow(matched, band, option.repeats)
    })
      and every repeats: Int {
        if shortening.is_open(rug, track, path, band, repeats)
            and matches.allow(matched, band, repeats) {
          any option in choices { option.repeats == repeats }
        }
      }
  }
}

spec fn Opening.is_for(self, rug: Rug, track: Track, matched: [Twins]) -> Bool {
  are_open_options(@open, rug, track, matched, @path)
    and @spans.size == @open.size
    and (every band, choices in @open {
      every option in choices { @spans[band].least <= option.repeats <= @spans[band].most }
    })
    and (every step in @path { 0 <= step < track.lines.size })
    and every counts: List<Int> {
      if shortening.are_open(rug, track, @path, counts) {
        @extra_rows
          == @path.size + track.owed.size - shortening.lines_done(rug, track, @path, counts)
      }
    }
}

// Whether no picks from this opening come nearer to the order than `distance`.
spec fn Opening.is_no_nearer(self, rug: Rug, distance: Int) -> Bool {
  every picks: List<Option> {
    if fit.is_choice(picks, @open) {
      distance
        <= fit.miss(@extra_rows + picks.sum(pick => pick.rows), rug.gauge(), rug.order.length)
    }
  }
}

spec fn Candidate.is_sound(self, rug: Rug) -> Bool {
  fit.is_choice(@picks, @opening.open)
    and @distance == fit.miss(
      @opening.extra_rows + @picks.sum(pick => pick.rows),
      rug.gauge(),
      rug.order.length,
    )
}

proof fn picks_are_open(
  rug: Rug,
  track: Track,
  options: [List<Option>],
  matched: [Twins],
  opening: Opening,
  picks: [Option],
  dropped: [Int],
) {
  require are_all_options(options, rug)
    and are_open_options(opening.open, rug, track, matched, opening.path)
  require fit.is_choice(picks, opening.open) and dropped.size == picks.size
  require every band, lost in dropped {
    lost == options[band][options[band].size - 1].rows - picks[band].rows
  }

  claim shortening.are_open(rug, track, opening.path, picks.map(pick => pick.repeats))
  claim shortening.are_dropped(dropped, rug, picks.map(pick => pick.repeats))
}

// The rows of some picks are those of the chart that has their repeats.
proof fn picks_add_up(rug: Rug, picks: [Option], counts: [Int], bands: Int) {
  require 0 <= bands <= picks.size == counts.size
  require every band, pick in picks {
    pick.repeats == counts[band] and has_true_rows(pick, rug, band)
  }

  claim picks[..bands].sum(pick => pick.rows) == heights.of_bands(rug, counts, bands)

  if bands > 0 { picks_add_up(rug, picks, counts, bands - 1) }
}

// Any counts that are open are some picks, which the search has tried.
proof fn counts_were_tried(
  rug: Rug,
  track: Track,
  matched: [Twins],
  opening: Opening,
  distance: Int,
  counts: List<Int>,
) {
  require opening.is_for(rug, track, matched) and opening.is_no_nearer(rug, distance)
  require shortening.are_open(rug, track, opening.path, counts)
  require matches.are_kept(matched, track, opening.path, counts)
  claim distance <= fit.miss(
    shortening.finished_rows(rug, track, opening.path, counts),
    rug.gauge(),
    rug.order.length,
  )

  picks = range_list(0, counts.size).map(band => {
    opening.open[band].first_where(it => it.repeats == counts[band])
      else Option { repeats: 0, rows: 0, strain: 0 }
  })

  prove every band, pick in picks {
    opening.open[band].has(pick) and pick.repeats == counts[band]
  }

  picks_add_up(rug, picks, counts, counts.size)
}

// No whole number of rows comes nearer than half a row.
proof fn half_a_row_is_nearest(rug: Rug, known: Candidate, opening: Opening) {
  require known.is_sound(rug) and 2 * known.distance <= rug.gauge().length
  claim opening.is_no_nearer(rug, known.distance)
}

proof fn all_were_tried(rug: Rug, track: Track, matched: [Twins], opening: Opening, rows: Int) {
  spec distance = fit.miss(rows, rug.gauge(), rug.order.length)

  require opening.is_for(rug, track, matched) and opening.is_no_nearer(rug, distance)

  claim is_nearest(rows, rug, track, matched, opening.path)

  prove every counts: List<Int> {
    if shortening.are_open(rug, track, opening.path, counts)
        and matches.are_kept(matched, track, opening.path, counts) {
      distance <= fit.miss(
        shortening.finished_rows(rug, track, opening.path, counts),
        rug.gauge(),
        rug.order.length,
      )
    }
  } by {
    counts_were_tried(rug, track, matched, opening, distance, counts)
  }
}

// The length that the search judged is that of the rug that's charted.
proof fn comes_to_its_picks(
  rug: Rug,
  track: Track,
  matched: [Twins],
  best: Candidate,
  counts: List<Int>,
  lines: [Line],
  steps: [Int],
) {
  spec path = best.opening.path

  require best.opening.is_for(rug, track, matched) and best.is_sound(rug)
  require counts == best.picks.map(pick => pick.repeats)
    and shortening.are_open(rug, track, path, counts)
  require lines.size == heights.of_bands(rug, counts, counts.size)
  require are_steps_for(steps, lines, rug, track, path, counts)

  claim steps.size + track.owed.size + lines.size - ((steps.last() else -1) + 1)
    == best.opening.extra_rows + best.picks.sum(pick => pick.rows)

  picks_add_up(rug, best.picks, counts, counts.size)
  prove (steps.last() else -1) + 1 == shortening.lines_done(rug, track, path, counts)
  prove best.opening.extra_rows
    == steps.size + track.owed.size - shortening.lines_done(rug, track, path, counts)
}

// Counts that are open leave room for the amendments, so no echoes meet that weren't compared.
proof fn keeps_every_echo(rug: Rug, track: Track, path: [Int], counts: [Int], cells: [Cell]) {
  require track.is_for(rug) and shortening.are_open(rug, track, path, counts)
  require every cell in cells {
    heights.is_sized(cell, rug, counts) and chart.is_faithful(cell, rug, counts[cell.place.band])
  }

  claim if clashes.are_compatible(rug.design, rug.accepted) {
    every cell in cells { echoes.are_all_in(cell, rug, counts[cell.place.band]) }
  }

  if clashes.are_compatible(rug.design, rug.accepted) {
    prove every cell in cells { echoes.are_all_in(cell, rug, counts[cell.place.band]) } by {
      band = cell.place.band
      prove shortening.is_open(rug, track, path, band, counts[band])
      echoes.none_is_lost(cell, rug, counts[band], track.stretches[band].tail)
    }
  }
}

proof fn lies_between(picks: [Option], fewest: [Int], most: [Int], bands: Int) {
  require 0 <= bands <= picks.size and picks.size == fewest.size == most.size
  require every band, pick in picks { fewest[band] <= pick.rows <= most[band] }
  claim fewest[..bands].sum() <= picks[..bands].sum(pick => pick.rows) <= most[..bands].sum()

  if bands > 0 { lies_between(picks, fewest, most, bands - 1) }
}
