// Chooses how often each band is repeated, so that the rug comes as near to its ordered length as
// it can.
import ./gauge { Gauge, Millimeters }

// One way to weave a band. `strain` says how far that is from the design.
pub data Option { repeats: Int, rows: Int, strain: Int }

// An option for each band so far, and their total strain.
data Way { picks: List<Option>, strain: Int }

// Whether `picks` has one of the options of each band.
pub spec fn is_choice(picks: [Option], bands: [List<Option>]) -> Bool {
  picks.size == bands.size and every band in 0..bands.size { bands[band].has(picks[band]) }
}

// How far some rows are from the ordered length. It's multiplied by the gauge's rows, to keep it
// whole.
pub spec fn miss(rows: Int, gauge: Gauge, ordered: Millimeters) -> Int {
  (rows * gauge.length - ordered * gauge.rows).abs()
}

// `extra_rows` is how many more rows have been woven than the bands account for. Among the choices
// that come equally near, this takes the one that's most like the design.
pub fn nearest(
  bands: [List<Option>],
  extra_rows: Int,
  gauge: Gauge,
  ordered: Millimeters,
) -> List<Option> {
  claim is_choice(result, bands)
  claim every other: List<Option> {
    if is_choice(other, bands) {
      miss(extra_rows + result.sum(pick => pick.rows), gauge, ordered)
        <= miss(extra_rows + other.sum(pick => pick.rows), gauge, ordered)
    }
  }

  ways = ways_through(bands)
  distance = ways.keys().map(rows => distance_of(extra_rows + rows, gauge, ordered)).min()
  closest = ways.keys().filter(rows => distance_of(extra_rows + rows, gauge, ordered) == distance)
  rows = closest.min_by(rows => ways[rows].rank()) else panic("a band has no options")
  ways[rows].picks
}

pub fn distance_of(rows: Int, gauge: Gauge, ordered: Millimeters) -> Int {
  (rows * gauge.length - ordered * gauge.rows).abs()
}

// For each number of rows that these bands can come to, the gentlest way to reach it.
fn ways_through(bands: [List<Option>]) -> Map<Int, Way> {
  claim every rows, way in result {
    is_choice(way.picks, bands) and rows == way.picks.sum(pick => pick.rows)
  }

  claim every picks: List<Option> {
    if is_choice(picks, bands) { result.has(picks.sum(pick => pick.rows)) }
  }

  var ways = Map<Int, Way>()
  if bands.is_empty() {
    ways[0] = Way { picks: [], strain: 0 }
    return ways
  }

  last = bands.size - 1
  shorter = ways_through(bands[..last])
  options = bands[last]
  for rows, way in shorter {
    invariant every total, _ in shorter {
      _rest.has(total) or every option in options { ways.has(total + option.rows) }
    }

    add_ways(edit ways, rows, way, options)
  }

  prove every picks: List<Option> {
    if is_choice(picks, bands) { ways.has(picks.sum(pick => pick.rows)) }
  } by {
    if is_choice(picks, bands) {
      prove shorter.has(picks[..last].sum(pick => pick.rows))
      prove options.has(picks[last])
    }
  }

  ways
}

// Goes on from `way` by each option, wherever that beats the way that's already known.
fn add_ways(edit ways: Map<Int, Way>, rows: Int, way: Way, options: [Option]) {
  claim every total, _ in old ways { ways.has(total) }
  claim every option in options { ways.has(rows + option.rows) }
  claim every total, found in ways {
    (old ways).get(total) == found or any option in options {
      found.picks == way.picks + [option] and total == rows + option.rows
    }
  }

  for option in options {
    longer = Way { picks: way.picks + [option], strain: way.strain + option.strain }
    if ways.get(rows + option.rows) is some(known) and known.rank() < longer.rank() { continue }
    ways[rows + option.rows] = longer
  }
}

// Ties are broken in a fixed order, so that the choice stays put while the weaver follows it.
fn Way.rank(self) -> (Int, List<Int>) { (@strain, @picks.map(pick => pick.repeats)) }
