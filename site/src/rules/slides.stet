// A shifted motif is one whose knots have slid sideways within some of the rug's columns.
import ./wool { Row, Wool }

pub const widest_shift = 4

// The columns from `from` up to but not including `to` move `by` knots, which is negative to the
// left. Knots that leave one side of that window come back in at the other.
pub data Slide { from: Size, to: Size, by: Int }

pub fn Slide.fits(self, width: Int) -> Bool {
  @to <= width and -widest_shift <= @by <= widest_shift
}

// Whether it's a shift of at most four knots, in columns that the rug has.
pub spec fn Slide.is_within(self, width: Int) -> Bool { @to <= width and @by.abs() <= 4 }

pub fn Slide.apply(self, row: Row) -> Row {
  claim result.knots.size == row.knots.size

  // Each knot in the window lands `by` columns along, or as far in from its other side. No knot
  // enters or leaves the window.
  claim every column, wool in row.knots {
    if not (@from <= column < @to) { result.knots[column] == wool }
  }

  claim if @to <= row.knots.size {
    every column in @from..@to {
      any source in @from..@to { result.knots[column] == row.knots[source] }
    }
  }

  claim if @to <= row.knots.size and @by.abs() <= @to - @from {
    every column in @from..@to {
      moved = column + @by
      landing = if moved >= @to {
        moved - (@to - @from)
      } else if moved < @from {
        moved + (@to - @from)
      } else {
        moved
      }

      result.knots[landing] == row.knots[column]
    }
  }

  Row { knots: List.filled_by(row.knots.size, column => row.knots[@source_of(column)]) }
}

pub fn Slide.source_of(self, column: Int) -> Int {
  claim if @from <= column < @to { @from <= result < @to } else { result == column }

  if not (@from <= column < @to) { return column }
  @from + (column - @from - @by).floor_mod(@to - @from)
}

// A row of the chart, and the different row that was woven for it.
pub data Pair { charted: Row, woven: Row }

pub fn Slide.explains(self, pair: Pair) -> Bool {
  for column, wool in pair.woven.knots {
    if pair.charted.knots[@source_of(column)] != wool { return false }
  }

  true
}

// Finds a slide that explains most of the pairs, if there is one. The weaver may have woven only
// the tip of a motif, so the window is made wide enough to carry the whole of it.
pub fn find(motif: [Row], pairs: [Pair]) -> Slide? {
  claim if result is some(slide) { slide.is_within(motif[0].knots.size) }

  still = wool.still_columns(motif)
  var found = List<Slide>()
  for pair in pairs {
    if found.any(slide => slide.explains(pair)) { continue }
    found.append(slides_around(pair, still).filter(slide => slide.explains(pair)))
  }

  bare = bare_columns(motif, still)
  best = try found.min_by(slide => {
    explained = pairs.count(pair => slide.explains(pair))
    (-explained, slide.tears(bare), slide.to - slide.from, slide.by.abs())
  })

  if 2 * pairs.count(pair => best.explains(pair)) > pairs.size { best } else { none }
}

// A bare column has nothing in it but the ground, which is the motif's commonest wool.
fn bare_columns(motif: [Row], still: [Bool]) -> List<Bool> {
  ground = Wool.all.max_by(wool => motif.sum(row => row.knots.count(knot => knot == wool)))
  List.filled_by(still.size, column => still[column] and motif[0].knots[column] == ground)
}

// The slides whose windows take in all of a pair's differences, and end beside still columns.
fn slides_around(pair: Pair, still: [Bool]) -> List<Slide> {
  claim every slide in result { slide.is_within(still.size) }

  changed = pair.woven.differences(pair.charted)
  edges = List.filled_by(still.size + 1, edge => edge).filter(edge => {
    edge == 0 or edge == still.size or still[edge - 1] or still[edge]
  })

  var slides = List<Slide>()
  for from in edges.filter(edge => edge <= changed[0]).last_items(widest_shift + 1) {
    for to in edges.filter(edge => edge > changed[changed.size - 1]).first_items(widest_shift + 1) {
      for by in 1..=widest_shift {
        slides.extend([Slide { from, to, by }, Slide { from, to, by: -by }])
      }
    }
  }

  slides
}

// Counts the ways in which a slide would tear a figure: by an edge of its window that passes
// through one, or by wrapping part of one round to the other side.
fn Slide.tears(self, bare: [Bool]) -> Int {
  window = bare[@from..@to]
  wrapped = if @by > 0 { window.last_items(@by) } else { window.first_items(-@by) }
  cuts = [@from, @to].count(edge => 0 < edge < bare.size and not (bare[edge - 1] or bare[edge]))
  cuts + wrapped.count(is_bare => not is_bare)
}
