import ./chart { Repeat }
import ./helpers { decide, diamond, ground, hem, recolored, row, rug_with, sampler, wave }
import ./plan { Plan }
import ./rug { Clash }
import ./slides

const blue = recolored(diamond, :madder, :nila)

// Both departures of the first two diamonds are echoed in every repeat. This gives the last diamond
// the same way up as those, or none if the second echo is refused.
fn last_diamond(first: [Row], second: [Row]) -> List<Row>? {
  var rug = rug_with(hem + first + second + wave)
  decide(edit rug, :always)
  before = copy rug
  decide(edit rug, :always) catch Clash(clash) {
    expect rug == before and clash.in_the_way == rug.accepted[0]
    decide(edit rug, :keep)
    return none
  }

  lines = Plan(rug).remaining().filter(line => Repeat { band: 5, index: 1 }.has(line.place))
  lines.map(line => line.row).reversed()
}

// The diamond with other rows in place of one of its own.
fn with_rows(at: Int, rows: [Row]) -> List<Row> { diamond[..at] + rows + diamond[at + 1..] }

type Slip = knot_a | knot_b | other_wool | doubled | left_out | added | other_added

table Slip.rows(self) -> List<Row> {
  :knot_a      => [row("O 3I CMSSSMC 4I")]
  :knot_b      => [row("4I CMSSSMC 3I O")]
  :other_wool  => [row("W 3I CMSSSMC 4I")]
  :doubled     => [diamond[3], diamond[3]]
  :left_out    => []
  :added       => [diamond[3], row("15O")]
  :other_added => [diamond[3], row("15W")]
}

test "two slips in one row are both echoed only if they're the same, or in different knots" {
  (first, second) = (each(Slip.all), each(Slip.all))
  found = last_diamond(with_rows(3, first.rows()), with_rows(3, second.rows()))
  expect found == match (first, second) {
    (_, _) if first == second => with_rows(3, first.rows())
    (:knot_a, :knot_b) | (:knot_b, :knot_a) => with_rows(3, [row("O 3I CMSSSMC 3I O")])
    (:other_wool, :knot_b) | (:knot_b, :other_wool) => with_rows(3, [row("W 3I CMSSSMC 3I O")])
    else => none
  }
}

test "a run of rows that one echo repeats can't be varied by another" {
  repeated = diamond[..3] + diamond[1..]
  (inside, outside) = (with_rows(1, [blue[1]]), with_rows(5, [blue[5]]))
  expect last_diamond(repeated, inside) is none and last_diamond(inside, repeated) is none
  expect last_diamond(repeated, outside) == diamond[..3] + outside[1..]
  expect last_diamond(repeated, repeated) == repeated
}

test "a shift can be kept although an echo lies ahead in its motif, and takes that along" {
  slide = slides.Slide { from: 0, to: 15, by: 1 }
  var rug = rug_with(hem + with_rows(5, [blue[5]]))
  decide(edit rug, :always)
  rug.weave(diamond[..3].map(it => slide.apply(it)))
  expect decide(edit rug, :mirror) fails Clash { .. }
  decide(edit rug, :keep)
  expect Plan(rug).remaining_rows()[..4] == with_rows(5, [blue[5]])[3..].map(it => slide.apply(it))
}

test "a departure's last word is only for the rows that it wove on an echo" {
  var rug = rug_with(hem + diamond[..2] + [blue[2]] + diamond[3..5] + [blue[5], diamond[6]])
  decide(edit rug, :always)

  // She adds a knot to a row that has the echo, and to one that hasn't.
  (plain, echoed) = (row("O 5I CMC 6I"), row("O 4I CMSMC 5I"))
  rug.weave([diamond[0], plain, echoed])
  decide(edit rug, :close)
  expect Plan(rug).remaining_rows()[..3] == [diamond[3], echoed, row("O 5I CNC 6I")]
}

test "an echo that's accepted again after one that was woven on it is the later of the two" {
  var rug = rug_with(hem + blue)
  decide(edit rug, :always)
  rug.weave(recolored(diamond, :madder, :olive) + wave + wave + [ground])
  decide(edit rug, :always)
  rug.reconsider(copy rug.accepted[0])
  expect decide(edit rug, :always) fails Clash { .. }
}

test "an echo is reopened if a longer band would bring it into a clash" {
  blue_tips = [row("7I N 7I")] + diamond[1..6] + [row("7I N 7I")]
  var rug = rug_with(hem + blue_tips + with_rows(0, [row("7I O 7I")]) + sampler().rows()[17..29])
  decide(edit rug, :always)
  decide(edit rug, :mirror)

  // The olive tip is in the last diamond but one, and the blue ones begin in the next.
  var bands = sampler().bands
  bands[5].repeats = 3
  rug.redesign(Design(15, sampler().motifs, bands))
  expect rug.accepted.map(it => it.choice) == [:always]
  expect Plan(rug).remaining_rows().ends_with(blue_tips + blue_tips + hem.reversed())
}
