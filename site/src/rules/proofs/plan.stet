// What the steps of a plan hand on to each other.
part of plan

// Whether these are all the ways to weave a band, from the shortest to the longest.
spec fn are_options(options: [Option], rug: Rug, index: Int) -> Bool {
  band = rug.design.bands.get(index) else return false
  options.size == band.most() - band.least() + 1 and every at, option in options {
    option.repeats == band.least() + at and is_true(option, rug, index)
  }
}

spec fn is_true(option: Option, rug: Rug, band: Int) -> Bool {
  option.rows == heights.of_repeats(rug, band, option.repeats, option.repeats)
}

spec fn are_all_options(options: [List<Option>], rug: Rug) -> Bool {
  options.size == rug.design.bands.size
    and every band, ways in options { are_options(ways, rug, band) }
}

// Whether each band has an option for just the numbers of repeats that are open.
spec fn are_open_options(open: [List<Option>], rug: Rug, track: Track, path: [Int]) -> Bool {
  open.size == rug.design.bands.size and every band, choices in open {
    (every option in choices {
      is_true(option, rug, band) and shortening.is_open(rug, track, path, band, option.repeats)
    })
      and every repeats: Int {
        if shortening.is_open(rug, track, path, band, repeats) {
          any option in choices { option.repeats == repeats }
        }
      }
  }
}

spec fn Opening.is_for(self, rug: Rug, track: Track) -> Bool {
  are_open_options(@open, rug, track, @path)
    and every step in @path { 0 <= step < track.lines.size }
}

proof fn picks_are_open(
  rug: Rug,
  track: Track,
  options: [List<Option>],
  opening: Opening,
  picks: [Option],
  dropped: [Int],
) {
  require are_all_options(options, rug) and are_open_options(opening.open, rug, track, opening.path)
  require fit.is_choice(picks, opening.open) and dropped.size == picks.size
  require every band, lost in dropped {
    lost == options[band][options[band].size - 1].rows - picks[band].rows
  }

  claim shortening.are_open(rug, track, opening.path, picks.map(pick => pick.repeats))
  claim shortening.are_dropped(dropped, rug, picks.map(pick => pick.repeats))
}
