// What it costs to read the woven rows one way or another. The simplest reading is the cheapest.

// What each kind of departure costs. A row that's exactly a nearby line of the chart is likelier to
// be a repeat or to follow an omission than to be a variation, so those two are the cheapest.
// recolorings.stet has the cost of a repeat in another wool.
pub const going_back = 55
pub const skipping = 60
pub const each_line_jumped = 5
pub const shifting = 75
pub const varying = 80
pub const varying_every_knot = 120
pub const adding = 150
pub const unpinning = 100_000
pub const impossible = 1_000_000_000

// A row that the chart has at the same place in another repeat of the band costs next to nothing.
// Otherwise it would be cheaper to go back to that repeat than to go on, once a choice has made the
// repeats differ.
pub const borrowing = 1

// How a line was come to: the last `rows` woven rows go straight up to it, and the row before those
// stood for `line`.
pub data Source { line: Int = -1, rows: Int = 1 }

// The cheapest way to come to a line. Where neighboring bands share rows, several ways cost the
// same. The one that strains the bands least is kept, as in `fit`, or else the chart could move
// while the weaver follows it.
pub data Lead { cost: Int = impossible, strain: Int = 0, from: Source = Source {} }

pub fn Lead.plus(self, cost: Int) -> Lead { Lead { ..self, cost: @cost + cost } }
pub fn Lead.strained(self, strain: Int) -> Lead { Lead { ..self, strain: @strain + strain } }

pub fn cheaper(first: Lead, second: Lead) -> Lead {
  is_gentler = second.cost == first.cost and second.strain < first.strain
  if second.cost < first.cost or is_gentler { second } else { first }
}
