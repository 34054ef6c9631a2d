import ./amendments { Kind }
import ./departures
import ./helpers {
  blue_tip, cards_of, decide, diamond, from_to, ground, hem, plain_row, row, rows, rug_of, rug_with,
  sampler, wave,
}
import ./outlook
import ./slides { Slide }
import ./wool { Row, Wool }

const blue_top = blue_tip.reversed()
const middle = wave + wave + [ground, ground, ground] + wave.reversed() + wave.reversed()

fn offered_for(rug: Rug) -> List<Accepted> {
  plan = Plan(rug)
  offered(rug, plan, departures.find(rug, plan)[0])
}

fn choices_for(woven: [Row]) -> List<Choice> { offered_for(rug_with(woven)).map(it => it.choice) }

// Makes a choice for the only departure, and gives the rows that are then left to weave.
fn remaining_after(choice: Choice, take rug: Rug) -> List<Row> {
  decide(edit rug, choice)
  plan = Plan(rug)
  expect departures.find(rug, plan).is_empty()
  plan.remaining_rows()
}

test "a variation that's kept stays a one-off" {
  expect remaining_after(:keep, rug_with(hem + blue_tip)) == sampler().rows()[10..]
}

test "an echo at the far end is the mirror image of its departure" {
  expect remaining_after(:mirror, rug_with(hem + blue_tip))
    == diamond + middle + diamond + blue_top + hem.reversed()
}

test "an echo in every repeat is upside down in the flipped bands" {
  expect remaining_after(:always, rug_with(hem + blue_tip))
    == blue_tip + middle + blue_top + blue_top + hem.reversed()
}

test "an echo in every repeat joins the one on the loom, if it's in time" {
  varied = diamond[..3] + [row("4I CMNNNMC 4I")] + diamond[4..]
  expect remaining_after(:always, rug_with(hem + varied + diamond[..3])).starts_with(varied[3..])
  expect remaining_after(:always, rug_with(hem + varied + diamond[..4])).starts_with(diamond[4..])
}

test "a half-woven motif can be closed as it was opened" {
  expect remaining_after(:close, rug_with(hem + blue_tip[..3]))
    == blue_top[3..] + sampler().rows()[10..]
}

test "a shift that's kept is carried to the end of its motif, and no further" {
  shifted = rows("9I C 5I / 8I CMC 4I / 7I CMSMC 3I / 6I CMSSSMC 2I")
  expect remaining_after(:keep, rug_with(hem + shifted[..2]))
    == shifted[2..] + shifted[..3].reversed() + sampler().rows()[10..]
}

test "a shift that the weaver has come back from isn't carried" {
  woven = hem + rows("8I C 6I / 7I CMC 5I") + [diamond[2]]
  expect remaining_after(:keep, rug_with(woven)) == sampler().rows()[6..]
}

test "a shift is carried although its top row has a wrong knot too" {
  shifted = rows("9I C 5I / 8I CMC 4I / 7I CMSMC 3I / 6I CMSSSMC 2I")
  var rug = rug_with(hem + shifted[..2] + [row("O 6I CMSMC 3I")])
  for _ in 0..2 { rug.accept(offered_for(rug)[0]) }
  expect Plan(rug).remaining_rows()[..4] == shifted.reversed()
}

test "an echoed shift is whole although one of its rows has a wrong knot too" {
  shifted = diamond.map(it => Slide { from: 0, to: 15, by: 2 }.apply(it))
  var rug = rug_with(hem + [shifted[0], row("O 7I CMC 4I")] + shifted[2..] + diamond[..2])
  rug.accept(offered_for(rug).first_where(it => it.choice == :mirror) else panic("not offered"))
  expect remaining_after(:keep, rug).ends_with(shifted + hem.reversed())
}

test "a shift that she has come back from isn't carried over bare ground" {
  var woven = helpers.azilal[..70].list()

  // This is the foot of the small cross that's left of the eye.
  woven[66] = Slide { from: 4, to: 12, by: 1 }.apply(woven[66])
  expect remaining_after(:keep, helpers.azilal_rug(woven)) == helpers.azilal[70..]
}

test "an echoed repeat lengthens the far end, and the flexible bands make room" {
  remaining = remaining_after(:mirror, rug_with([hem[0], hem[1], hem[1], hem[2]]))
  expect remaining.ends_with(diamond + [hem[2], hem[1], hem[1], hem[0]])
  expect remaining.size == 41
}

test "an echo in a flexible band stays last when that band is shortened" {
  varied = [row("5N 5S 5N"), wave[1]]
  rug = rug_with(hem + diamond + diamond + varied + wave, ordered: 10)
  expect remaining_after(:mirror, rug) == [ground] + varied.reversed() + sampler().rows()[28..]
}

test "an echo is offered only where it has somewhere to go" {
  expect choices_for(hem + blue_tip[..3]) == [:keep, :close, :mirror, :always]
  expect choices_for(hem + blue_tip) == [:keep, :mirror, :always]
  expect choices_for(sampler().rows()[..28] + blue_tip) == [:keep, :always]
  expect choices_for(sampler().rows()[..35] + blue_tip) == [:keep]
}

test "an echo at the far end can land in the motif that's on the loom" {
  woven = hem + diamond + blue_tip + middle + diamond[..6]
  expect remaining_after(:mirror, rug_with(woven)) == [blue_tip[0]] + diamond + hem.reversed()
  expect not choices_for(woven + [diamond[6]]).has(:mirror)
}

test "an echo at the far end isn't taken to be rows that are already woven" {
  var rug = rug_of([([ground], 1, none), (hem, 1, none), ([ground], 3, from_to(1, 4))])
  rug.weave([ground, ground] + hem + [ground, ground])
  before = cards_of(rug)
  expect remaining_after(:mirror, copy rug) == [ground, ground]
  rug.accept(offered_for(rug)[1])
  rug.reconsider(copy rug.accepted[0])
  expect cards_of(rug) == before
}

test "an echo at the far end stays ahead when another departure is decided" {
  var rug = rug_of([([ground], 1, none), (hem, 1, none), ([ground], 3, from_to(1, 4))])
  rug.weave([ground, ground, hem[0], row("7S N 7S"), hem[2], ground, ground])
  rug.accept(offered_for(rug)[1])
  expect Plan(rug).remaining_rows() == [ground, ground]
  expect remaining_after(:keep, rug) == [ground, ground]
}

test "a motif with a spare row at one end still closes about its own middle" {
  (below, above) = each((0, 1), (1, 0))
  var motifs = sampler().motifs
  motifs[1].rows = List.filled(below, row("15I")) + diamond + List.filled(above, row("15I"))
  var rug = rug_with(hem + List.filled(below, row("15I")) + blue_tip[..3])
  rug.redesign(Design(15, motifs, sampler().bands))
  expect remaining_after(:close, rug).starts_with(blue_top[3..])
}

test "a departure within an echo's own band doesn't make that band longer" {
  (gold, olive) = (row("5N 5S 5N"), row("5T 5O 5T"))
  var rug = rug_with(hem + diamond + diamond + wave + [gold, wave[1], ground, ground, ground])
  rug.accept(offered_for(rug)[1])

  // The echo is in the first of the last two waves, and she varies that one again.
  rug.weave([olive, gold])
  rest = [wave[0]] + sampler().rows()[28..]
  expect remaining_after(:keep, rug) == [wave[1]] + rest
  expect remaining_after(:always, rug) == [olive] + rest
}

test "rows that an echo left out and that were woven all the same go back to their places" {
  var rug = rug_with(hem + diamond[..1] + diamond[4..])
  rug.accept(offered_for(rug).first_where(it => it.choice == :always) else panic("not offered"))
  rug.weave(diamond + wave)
  expect not cards_of(rug).is_empty()
  rug.reconsider(copy rug.accepted[0])
  expect cards_of(rug) == [(:omitted, 4, 5)]
}

test "a kept variation stays behind the weaver when an echoed omission below it is reconsidered" {
  (ivory, olive) = (row("15I"), row("15O"))
  var rug = rug_of([([ivory, ivory, ground], 8, none)])
  rug.weave([ground])
  rug.accept(offered_for(rug).first_where(it => it.choice == :always) else panic("not offered"))
  rug.weave(List.filled(5, ground) + [olive])
  rug.accept(offered_for(rug)[0])
  rug.reconsider(copy rug.accepted[0])
  expect not Plan(rug).remaining_rows().has(olive)
  expect cards_of(rug).map(it => it.0) == List.filled(7, Kind.omitted)
}

test "rows that follow the chart aren't drawn into a departure below them" {
  olive = helpers.recolored(diamond, :ivory, :olive)
  woven = hem + [row("I O 5I C 7I")] + olive[1..] + [diamond[6]] + olive[5..] + diamond[..6]
  var rug = rug_with(woven)
  before = cards_of(rug)
  rug.accept(offered_for(rug).first_where(it => it.choice == :always) else panic("not offered"))
  expect cards_of(rug) == before[1..]
}

test "two halves of a variation stay apart when the first is reconsidered" {
  blue = helpers.recolored(diamond, :madder, :nila)
  var rug = rug_with(hem + blue[..3])
  rug.accept(offered_for(rug)[0])
  rug.weave(blue[3..])
  rug.reconsider(copy rug.accepted[0])
  expect cards_of(rug) == [(:varied, 4, 6), (:varied, 6, 9)]
}

test "a slip in the top row is still settled by the next rows, after a choice for another" {
  var rug = rug_with([hem[0], hem[0], hem[1], hem[2]] + diamond[..3] + [diamond[5]])
  rug.accept(offered_for(rug)[0])
  expect cards_of(rug) == [(:repeated, 7, 8)]
  rug.weave([diamond[6]] + diamond)
  expect cards_of(rug) == [(:omitted, 7, 8)]
}

test "a slip in the top row isn't read again while she follows the chart" {
  motif = rows("15I / 7I C 7I / 7I C 7I / 15I")
  olive = helpers.recolored(motif, :ivory, :olive)
  var rug = rug_of([(motif, 2, none), (hem, 1, none)])
  rug.weave(motif[..2] + olive[2..] + olive[..2])
  rug.accept(offered_for(rug).first_where(it => it.choice == :always) else panic("not offered"))
  expect cards_of(rug) == [(:varied, 4, 6)]
  helpers.expect_to_hold_still(copy rug)
  rug.weave(olive[2..] + hem)
  expect cards_of(rug) == [(:varied, 4, 6)]
}

type Slip = recolored | shifted | doubled | left_out | added

// One repeat of a motif, with a slip in it.
fn with_slip(motif: [Row], slip: Slip) -> List<Row> {
  at = motif.size / 2
  match slip {
    :recolored => helpers.recolored(motif, motif[at].knots[25], :olive)
    :shifted => motif.map(it => slides.Slide { from: 3, to: 48, by: 1 }.apply(it))
    :doubled => motif[..=at] + motif[at..]
    :left_out => motif[..at] + motif[at + 1..]
    :added => motif[..=at] + [plain_row(:walnut, 51)] + motif[at + 1..]
  }
}

test "a slip that's made again in the next repeat is the same slip, whatever was chosen for it" {
  (start, height) = each((6, 1), (12, 13), (38, 3))
  slip = each(Slip.all)
  slipped = with_slip(helpers.azilal[start..start + height], slip)
  later = slipped + helpers.azilal[start + 2 * height..][..6]
  once = helpers.azilal_rug(helpers.azilal[..start] + slipped)
  var undecided = copy once
  undecided.weave(later)
  if cards_of(once).is_empty() { return }

  for offer in offered_for(once).filter(it => it.choice != :always) {
    var decided = copy once
    decided.accept(offer)
    decided.weave(later)
    expect cards_of(decided) == cards_of(undecided)[1..]
  }
}

// Weaves `slipped` for two repeats of an Azilal band, and decides the first before the second.
fn expect_same_slip_again(start: Int, height: Int, slipped: [Row], kind: Kind) {
  once = helpers.azilal_rug(helpers.azilal[..start] + slipped)
  [(found, first, end)] = cards_of(once) else panic("there should be one")
  expect found == kind
  for offer in offered_for(once).filter(it => it.choice != :always) {
    var decided = copy once
    decided.accept(offer)
    decided.weave(slipped + helpers.azilal[start + 2 * height..][..9])
    expect cards_of(decided) == [(kind, first + slipped.size, end + slipped.size)]
  }
}

const foreign_rows = [Wool.walnut, :olive, :rose, :walnut].map(it => plain_row(it, 51))

test "several rows that are repeated, left out or added again in the next repeat are the same slip" {
  set_time_limit(2m)

  // The first row is ivory, so a slip just after it could as well be in the ground below.
  (at, count) = (each(2, 5, 8), each(2..=4))
  motif = helpers.azilal[12..25]
  expect_same_slip_again(12, 13, motif[..at + count] + motif[at..], :repeated)
  expect_same_slip_again(12, 13, motif[..at] + motif[at + count..], :omitted)
  expect_same_slip_again(12, 13, motif[..at] + foreign_rows[..count] + motif[at..], :added)
}

// The River is so short that going back over all of it costs less than adding one row.
test "rows that are added again in the River's next repeat aren't taken for a repeat of the first" {
  (at, count) = (each(1..=3), each(1..=4))
  motif = helpers.azilal[38..41]
  expect_same_slip_again(38, 3, motif[..at] + foreign_rows[..count] + motif[at..], :added)
}

test "a variation that's woven beside its echo is a variation too" {
  olive = helpers.recolored(helpers.azilal[38..41], :teal, :olive)
  var rug = helpers.azilal_rug(helpers.azilal[..38] + olive + helpers.azilal[41..105])
  rug.accept(offered_for(rug).first_where(it => it.choice == :mirror) else panic("not offered"))
  rug.weave(
    helpers.azilal[105..111] + olive.reversed() + olive.reversed() + helpers.azilal[117..121]
  )
  expect cards_of(rug) == [(:varied, 111, 114)]
}

test "the design's own rows are a variation where the chart has an echo" {
  olive = helpers.recolored(helpers.azilal[38..41], :teal, :olive)
  between = each(0, 3)
  var rug = helpers.azilal_rug(helpers.azilal[..38] + olive + helpers.azilal[41..41 + between])
  rug.accept(offered_for(rug).first_where(it => it.choice == :always) else panic("not offered"))
  rug.weave(helpers.azilal[41..44] + olive)
  expect cards_of(rug) == [(:varied, 41 + between, 44 + between)]
}

test "whatever rows are left out and echoed, no card names a place twice" {
  (start, count) = (each(0..24), each(1..=4))
  rows = sampler().rows()
  rug = rug_with(rows[..start] + rows[start + count..][..3])
  plan = Plan(rug)
  for offer in departures.find(rug, plan).flat_map(it => offered(rug, plan, it)) {
    var decided = copy rug
    decided.accept(offer)
    for finding in outlook.findings(decided, Plan(decided)) {
      expect Set.of(finding.echoes).size == finding.echoes.size
    }
  }
}
