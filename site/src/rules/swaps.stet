// A swap puts one wool for another, from a row of the pattern to the end of the rug. The chart and
// its amendments stay in the design's wools, and each row is swapped as it's read from them.
import ./chart { Place }
import ./design { Design }
import ./wool { Row, Wool }

// A row of the finished rug, by its place in the pattern and how many rows come before it there.
pub data Spot { place: Place, line: Size }
pub Spot is Ordered

// The lowest spot that's above all of these.
pub fn just_above(spots: [Spot]) -> Spot {
  top = spots.last() else return Spot { place: Place { band: 0, repeat: 0, row: 0 }, line: 0 }
  Spot { ..top, line: top.line + 1 }
}

// Swaps are numbered by `id` in the order that they were made. One has no `start` if its row has
// gone and nothing followed. The first `woven` rows were woven without it, so it can't explain
// them.
pub data Swap { id: Size, wool: Wool, stand_in: Wool, start: Spot?, woven: Size }

// Whether two lists have the same swaps, wherever those start.
pub spec fn are_same(first: [Swap], second: [Swap]) -> Bool {
  first.size == second.size and every at, it in first {
    it.id == second[at].id and it.wool == second[at].wool and it.stand_in == second[at].stand_in
  }
}

// Whether each swap that's among `earlier` starts where it did there.
pub spec fn start_as(swaps: [Swap], earlier: [Swap]) -> Bool {
  every now in swaps {
    if earlier.first_where(it => it.id == now.id) is some(was) { now.start == was.start }
  }
}

// The swaps as they are in another design. Any that are among `earlier` get their starts from
// there.
pub fn moved(swaps: [Swap], before: Design, after: Design, earlier: [Swap]) -> List<Swap> {
  claim are_same(result, swaps) and start_as(result, earlier)

  swaps.map(swap => match earlier.first_where(it => it.id == swap.id) {
    some(was) => Swap { ..swap, start: was.start }
    none => Swap { ..swap, start: swap.start?.moved(before, after) }
  })
}

// The same row of the pattern in another design, or the band that followed if its own has gone.
fn Spot.moved(self, before: Design, after: Design) -> Spot? {
  was = try before.bands.get(@place.band)
  band = after.bands.find_where(it => it.id == was.id) else {
    followers = before.bands[@place.band + 1..]
    next = try followers
      .filter_map(old_band => after.bands.find_where(it => it.id == old_band.id))
      .first()
    return Spot { place: Place { band: next, repeat: 0, row: 0 }, line: 0 }
  }

  // A motif gains and loses rows at its top, which is where a flipped band begins it.
  now = after.bands[band]
  is_upside_down = was.is_flipped and now.is_flipped and was.motif == now.motif
  gained = if is_upside_down { after.height_of(band) - before.height_of(@place.band) } else { 0 }
  row = @place.row + gained
  Spot { place: Place { ..@place, band, row: max(row, 0) }, line: if row < 0 { 0 } else { @line } }
}

// `first` is the position of its first row in the finished rug, or the number of rows if it has
// none.
pub data Placed { swap: Swap, first: Size }

// Finds each start among the rows of a rug, and puts the swaps in the order that they apply.
pub fn placed(swaps: [Swap], spots: [Spot]) -> List<Placed> {
  claim is_permutation(result.map(it => it.swap), swaps)
  claim every it in result { it.first == rows_below(it.swap, spots) }
  claim every later in 0..result.size {
    every earlier in 0..later {
      result[earlier].first < result[later].first
        or (result[earlier].first == result[later].first
          and result[earlier].swap.id <= result[later].swap.id)
    }
  }

  found = swaps.map(swap => Placed { swap, first: rows_below(swap, spots) })
  found.sorted_by(it => (it.first, it.swap.id))
}

fn rows_below(swap: Swap, spots: [Spot]) -> Size {
  start = swap.start else return spots.size
  spots.count(spot => spot < start)
}

// Whether any swap was made after one that starts above it.
pub fn are_out_of_order(swaps: [Swap]) -> Bool { not swaps.filter_map(it => it.start).is_sorted() }

// Swaps whose rows have gone can come to share a row, where they apply as they were made. Rows are
// aligned by the order of the spots, so once that row is among the first `woven`, it's their start.
pub fn gathered(swaps: [Swap], spots: [Spot], woven: Int) -> List<Swap> {
  claim are_same(result, swaps)

  firsts = swaps.map(swap => rows_below(swap, spots))
  List.filled_by(swaps.size, index => {
    first = firsts[index]
    is_shared = first < min(woven, spots.size) and firsts.count(it => it == first) > 1
    if is_shared { Swap { ..swaps[index], start: spots[first] } } else { swaps[index] }
  })
}

// What a wool becomes in the row at `position`, with each swap applied to what the earlier ones
// left.
pub spec fn charted_as(swaps: [Placed], position: Int, wool: Wool) -> Wool {
  // A swap changes no other wool, and nothing below its start.
  claim result == wool or any it in swaps { it.swap.wool == wool and it.first <= position }

  last = swaps.last() else return wool
  left = charted_as(swaps[..swaps.size - 1], position, wool)
  if last.first <= position and left == last.swap.wool { last.swap.stand_in } else { left }
}

pub spec fn is_swapped(row: Row, charted: Row, swaps: [Placed], position: Int) -> Bool {
  row.knots.size == charted.knots.size and every column, wool in charted.knots {
    row.knots[column] == charted_as(swaps, position, wool)
  }
}

pub fn wool_at(swaps: [Placed], position: Int, wool: Wool) -> Wool {
  claim result == charted_as(swaps, position, wool)

  var left = wool
  for it in swaps {
    if it.first <= position and left == it.swap.wool { left = it.swap.stand_in }
  }

  left
}

pub fn row_at(swaps: [Placed], position: Int, row: Row) -> Row {
  claim is_swapped(result, row, swaps, position)

  if swaps.all(it => it.first > position) { return row }
  shelf = Wool.all.map(wool => wool_at(swaps, position, wool))
  Row { knots: row.knots.map(wool => shelf[Int(wool)]) }
}

// The rows are aligned before the bands' lengths are known, and so before the swaps are placed. So
// these are the swaps that bear on one woven row, in the order of their spots.
pub type Known { made: List<Swap>, unmade: List<Spot> }

pub fn Known.new(swaps: [Swap], position: Int) -> Known {
  made = swaps.filter(it => it.woven <= position and it.start is not none)
  unmade = swaps.filter(it => it.woven > position).filter_map(it => it.start)
  Known { made: made.sorted_by(it => it.start else panic("it has a start")), unmade }
}

// The ways that a row could be charted, if it ends up somewhere from `lowest` to `highest`. A swap
// later in the same repeat may reach it too, since the weaver could go back over it.
pub fn Known.versions(self, row: Row, lowest: Place, highest: Place) -> List<Row> {
  surely = @made.count(it => it.start is some(start) and start <= Spot { place: lowest, line: 0 })
  var version = applied(@made[..surely], row)
  var versions: List<Row> = [version]
  for swap in @reaching(highest)[surely..] {
    version = applied([swap], version)
    versions.push_unique(copy version)
  }

  versions
}

// The row as she'd weave it if she hadn't yet changed to the latest stand-in.
pub fn Known.without_latest(self, row: Row, place: Place) -> Row? {
  swaps = @reaching(place)
  latest = try swaps.map(it => it.id).max()
  applied(swaps.filter(it => it.id != latest), row)
}

// Whether a place is under a swap that was made after the row was woven, to start above it.
pub fn Known.is_too_far(self, place: Place) -> Bool {
  @unmade.any(start => start <= Spot { place, line: 0 })
}

// Those that start in this repeat or before it.
fn Known.reaching(self, place: Place) -> [Swap] {
  @made[
    ..@made.count(it => it.start is some(start) and start.place.its_repeat() <= place.its_repeat())
  ]
}

fn applied(swaps: [Swap], row: Row) -> Row {
  row_at(swaps.map(swap => Placed { swap, first: 0 }), 0, row)
}
