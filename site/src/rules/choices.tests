import random
import ./amendments { Kind }
import ./departures
import ./helpers { diamond, ground, hem, row, rows, rug_with, sampler, wave }
import ./outlook
import ./rug { Clash }
import ./slides
import ./wool { Row }

const blue_tip = [row("7I N 7I")] + diamond[1..]
const blue_top = blue_tip.reversed()
const middle = wave + wave + [ground, ground, ground] + wave.reversed() + wave.reversed()

fn offered_for(rug: Rug) -> List<Accepted> {
  plan = Plan(rug)
  offered(rug, plan, departures.find(rug, plan)[0])
}

fn choices_for(woven: [Row]) -> List<Choice> { offered_for(rug_with(woven)).map(it => it.choice) }

// Makes a choice for the only departure, and gives the rows that are then left to weave.
fn remaining_after(choice: Choice, take rug: Rug) -> List<Row> {
  rug.accept(offered_for(rug).first_where(it => it.choice == choice) else panic("not offered"))
  plan = Plan(rug)
  expect departures.find(rug, plan).is_empty()
  plan.remaining_rows()
}

test "a variation that's kept stays a one-off" {
  expect remaining_after(:keep, rug_with(hem + blue_tip)) == sampler().rows()[10..]
}

test "an echo at the far end is the mirror image of its departure" {
  expect remaining_after(:mirror, rug_with(hem + blue_tip))
    == diamond + middle + diamond + blue_top + hem.reversed()
}

test "an echo in every repeat is upside down in the flipped bands" {
  expect remaining_after(:always, rug_with(hem + blue_tip))
    == blue_tip + middle + blue_top + blue_top + hem.reversed()
}

test "an echo in every repeat joins the one on the loom, if it's in time" {
  varied = diamond[..3] + [row("4I CMNNNMC 4I")] + diamond[4..]
  expect remaining_after(:always, rug_with(hem + varied + diamond[..3])).starts_with(varied[3..])
  expect remaining_after(:always, rug_with(hem + varied + diamond[..4])).starts_with(diamond[4..])
}

test "a half-woven motif can be closed as it was opened" {
  expect remaining_after(:close, rug_with(hem + blue_tip[..3]))
    == blue_top[3..] + sampler().rows()[10..]
}

test "a shift that's kept is carried to the end of its motif, and no further" {
  shifted = rows("9I C 5I / 8I CMC 4I / 7I CMSMC 3I / 6I CMSSSMC 2I")
  expect remaining_after(:keep, rug_with(hem + shifted[..2]))
    == shifted[2..] + shifted[..3].reversed() + sampler().rows()[10..]
}

test "a shift that the weaver has come back from isn't carried" {
  woven = hem + rows("8I C 6I / 7I CMC 5I") + [diamond[2]]
  expect remaining_after(:keep, rug_with(woven)) == sampler().rows()[6..]
}

test "an echoed repeat lengthens the far end, and the flexible bands make room" {
  remaining = remaining_after(:mirror, rug_with([hem[0], hem[1], hem[1], hem[2]]))
  expect remaining.ends_with(diamond + [hem[2], hem[1], hem[1], hem[0]])
  expect remaining.size == 41
}

test "an echo in a flexible band stays last when that band is shortened" {
  varied = [row("5N 5S 5N"), wave[1]]
  rug = rug_with(hem + diamond + diamond + varied + wave, ordered: 10)
  expect remaining_after(:mirror, rug) == [ground] + varied.reversed() + sampler().rows()[28..]
}

test "an echo is offered only where it has somewhere to go" {
  expect choices_for(hem + blue_tip[..3]) == [:keep, :close, :mirror, :always]
  expect choices_for(hem + blue_tip) == [:keep, :mirror, :always]
  expect choices_for(sampler().rows()[..28] + blue_tip) == [:keep, :always]
  expect choices_for(sampler().rows()[..35] + blue_tip) == [:keep]
}

test "an echo at the far end can land in the motif that's on the loom" {
  woven = hem + diamond + blue_tip + middle + diamond[..6]
  expect remaining_after(:mirror, rug_with(woven)) == [blue_tip[0]] + diamond + hem.reversed()
  expect not choices_for(woven + [diamond[6]]).has(:mirror)
}

test "a motif with a spare row at one end still closes about its own middle" {
  (below, above) = each((0, 1), (1, 0))
  var motifs = sampler().motifs
  motifs[1].rows = List.filled(below, row("15I")) + diamond + List.filled(above, row("15I"))
  var rug = rug_with(hem + List.filled(below, row("15I")) + blue_tip[..3])
  rug.redesign(Design(15, motifs, sampler().bands))
  expect remaining_after(:close, rug).starts_with(blue_top[3..])
}

test "a departure within an echo's own band doesn't make that band longer" {
  (gold, olive) = (row("5N 5S 5N"), row("5T 5O 5T"))
  var rug = rug_with(hem + diamond + diamond + wave + [gold, wave[1], ground, ground, ground])
  rug.accept(offered_for(rug)[1])

  // The echo is in the first of the last two waves, and she varies that one again.
  rug.weave([olive, gold])
  rest = [wave[0]] + sampler().rows()[28..]
  expect remaining_after(:keep, rug) == [wave[1]] + rest
  expect remaining_after(:always, rug) == [olive] + rest
}

type Small = Int where 0 <= it <= 7

type Move =
  | follow(rows: Small)
  | repeat_rows(rows: Small)
  | skip_rows(rows: Small)
  | vary(column: Small, wool: wool.Wool)
  | recolor(rows: Small, wool: wool.Wool)
  | shift(rows: Small)
  | choose(departure: Small, choice: Small)
  | reconsider(Small)
  | unpick(rows: Small)
  | measure(row_height: Small)

fn make_move(edit rug: Rug, move: Move) {
  plan = Plan(rug)
  ahead = plan.remaining_rows()
  match move {
    :follow(count) => rug.weave(ahead.first_items(count))
    :repeat_rows(count) => rug.weave(rug.woven.last_items(count / 2).list())
    :skip_rows(count) => rug.weave(ahead.first_items(count).last_items(1))
    :vary(column, new_wool) => {
      var varied = ahead.first() else return
      varied.knots[column] = new_wool
      rug.weave([varied])
    }
    :recolor(count, new_wool) => {
      was = ahead.first()?.knots[0] else return
      rug.weave(helpers.recolored(ahead.first_items(count), was, new_wool))
    }
    :shift(count) => {
      slide = slides.Slide { from: 0, to: helpers.width, by: 1 }
      rug.weave(ahead.first_items(count).map(it => slide.apply(it)))
    }
    :choose(which, choice) => {
      departure = departures.find(rug, plan).first_items(which + 1).last() else return
      choices = offered(rug, plan, departure)
      rug.accept(choices[choice % choices.size]) catch Clash(_) { rug.accept(choices[0]) }
    }
    :reconsider(which) => rug.reconsider(copy (rug.accepted.get(which) else return))
    :unpick(count) => rug.unpick(max(rug.woven.size - count, 0))
    :measure(height) => rug.measure(max(rug.woven.size, 1) * (7 + height))
  }
}

// Plays the moves, and then accepts whatever departures are left.
fn settled_rug(start: Int, moves: [Move], choice: Int) -> Rug {
  var rug = rug_with(sampler().rows()[..start])
  for move in moves.first_items(20) { make_move(edit rug, move) }
  for _ in 0..=rug.woven.size + 45 {
    if departures.find(rug, Plan(rug)).is_empty() { return rug }
    make_move(edit rug, :choose(0, choice))
  }

  panic("accepting the departures never settles them")
}

test "whatever has been done, following the chart finishes the rug as it says" (
  start: Small,
  moves: List<Move>,
  choice: Small,
) {
  var rug = settled_rug(start * 4, moves, choice)
  remaining = Plan(rug).remaining_rows()
  for index, next in remaining {
    rug.weave([next])
    plan = Plan(rug)
    expect departures.find(rug, plan).is_empty()
    expect plan.remaining_rows() == remaining[index + 1..]
  }
}

test "once its departures are accepted, the chart begins with just the woven rows" (
  start: Small,
  moves: List<Move>,
  choice: Small,
) {
  rug = settled_rug(start * 4, moves, choice)
  plan = Plan(rug)
  expect plan.lines.map(line => line.row) == rug.woven + plan.remaining_rows()
}

// Generated lists of moves are mostly short, so these are drawn to keep many departures open.
fn random_session(seed: Int) -> List<Move> {
  var rng = random.new(seed)
  List.filled_by(40, _ => {
    (first, second) = (rng.below(8), rng.below(8))
    new_wool = [wool.Wool.olive, :walnut][rng.below(2)]
    match rng.below(20) {
      0..=3 => :follow(first)
      4 => :repeat_rows(first)
      5 => :skip_rows(first / 2)
      6..=7 => :vary(first, new_wool)
      8..=10 => :recolor(first, new_wool)
      11 => :shift(first / 2)
      12..=15 => :choose(first / 2, second)
      16..=17 => :reconsider(first / 2)
      18 => :unpick(first / 2)
      else => :measure(first)
    }
  })
}

// What the weaver sees of a departure: its kind and its rows.
fn card_of(departure: Departure) -> (Kind, Int, Int) {
  (departure.kind, Int(departure.first), Int(departure.end))
}

fn cards_of(rug: Rug) -> List<(Kind, Int, Int)> { departures.find(rug, Plan(rug)).map(card_of) }

test "any choice for a departure takes away its card, and changes no other" (seed: Int) {
  set_time_limit(3m)
  var rug = rug_with([])
  for index, move in random_session(seed) {
    make_move(edit rug, move)
    if index % 8 != 7 { continue }
    plan = Plan(rug)
    found = departures.find(rug, plan)
    for departure in found {
      for offer in offered(rug, plan, departure) {
        var decided = copy rug
        decided.accept(offer) catch Clash(_) { continue }
        expect cards_of(decided) == found.filter(it => it != departure).map(card_of)
      }
    }
  }
}

// Whether a departure was woven in a row that this choice had changed, or after one that it had
// left out. It departs from that choice, so it may go when the choice does.
fn may_depart_from(departure: Departure, accepted: Accepted, plan: Plan) -> Bool {
  accepted.amendments.any(amendment => amendment.changes.any(change => {
    covered = plan.cells.map(cell => cell.place).filter(place => {
      (place.band, place.row) == (amendment.band, change.row)
        and amendment.reach.covers(place.repeat, plan.counts[place.band])
    })

    covered.any(place => {
      is_in_row = (place.band, place.repeat) == (departure.band, departure.repeat)
        and departure.changes.any(it => it.row == place.row)
      is_in_row or (amendment.is_echo and change.rows.is_empty() and is_behind(place, plan))
    })
  }))
}

fn is_behind(place: Place, plan: Plan) -> Bool {
  reached = plan.reached() else return false
  (place.band, place.repeat, place.row) < (reached.band, reached.repeat, reached.row)
}

test "reconsidering a choice leaves every undecided card as it was" (seed: Int) {
  set_time_limit(3m)
  var rug = rug_with([])
  for index, move in random_session(seed) {
    make_move(edit rug, move)
    if index % 4 != 3 { continue }
    plan = Plan(rug)
    found = departures.find(rug, plan)
    for accepted in rug.accepted {
      var reopened = copy rug
      reopened.reconsider(accepted)
      cards = cards_of(reopened)
      others = found.filter(it => not may_depart_from(it, accepted, plan))
      expect others.all(it => cards.has(card_of(it)))
    }
  }
}

test "rows that an echo left out and that were woven all the same go back to their places" {
  var rug = rug_with(hem + diamond[..1] + diamond[4..])
  rug.accept(offered_for(rug).first_where(it => it.choice == :always) else panic("not offered"))
  rug.weave(diamond + wave)
  expect not cards_of(rug).is_empty()
  rug.reconsider(copy rug.accepted[0])
  expect cards_of(rug) == [(:omitted, 4, 5)]
}

test "rows that follow the chart aren't drawn into a departure below them" {
  olive = helpers.recolored(diamond, :ivory, :olive)
  woven = hem + [row("I O 5I C 7I")] + olive[1..] + [diamond[6]] + olive[5..] + diamond[..6]
  var rug = rug_with(woven)
  before = cards_of(rug)
  rug.accept(offered_for(rug).first_where(it => it.choice == :always) else panic("not offered"))
  expect cards_of(rug) == before[1..]
}

test "two halves of a variation stay apart when the first is reconsidered" {
  blue = helpers.recolored(diamond, :madder, :nila)
  var rug = rug_with(hem + blue[..3])
  rug.accept(offered_for(rug)[0])
  rug.weave(blue[3..])
  rug.reconsider(copy rug.accepted[0])
  expect cards_of(rug) == [(:varied, 4, 6), (:varied, 6, 9)]
}

test "a slip in the top row is still settled by the next rows, after a choice for another" {
  var rug = rug_with([hem[0], hem[0], hem[1], hem[2]] + diamond[..3] + [diamond[5]])
  rug.accept(offered_for(rug)[0])
  expect cards_of(rug) == [(:repeated, 7, 8)]
  rug.weave([diamond[6]] + diamond)
  expect cards_of(rug) == [(:omitted, 7, 8)]
}

test "a choice that's taken back at once leaves just the cards that there were" (seed: Int) {
  set_time_limit(3m)
  var rug = rug_with([])
  for move in random_session(seed) {
    before = cards_of(rug)
    accepted = rug.accepted.size
    make_move(edit rug, move)
    if rug.accepted.size <= accepted { continue }
    var reopened = copy rug
    reopened.reconsider(rug.accepted[accepted])
    expect cards_of(reopened) == before
  }
}

type Slip = recolored | shifted | doubled | left_out | added

// One repeat of a motif, with a slip in it.
fn with_slip(motif: [Row], slip: Slip) -> List<Row> {
  at = motif.size / 2
  match slip {
    :recolored => helpers.recolored(motif, motif[at].knots[25], :olive)
    :shifted => motif.map(it => slides.Slide { from: 3, to: 48, by: 1 }.apply(it))
    :doubled => motif[..=at] + motif[at..]
    :left_out => motif[..at] + motif[at + 1..]
    :added => motif[..=at] + [Row.plain(:walnut, 51)] + motif[at + 1..]
  }
}

test "a slip that's made again in the next repeat is the same slip, whatever was chosen for it" {
  (start, height) = each((6, 1), (12, 13), (38, 3))
  slip = each(Slip.all)
  slipped = with_slip(helpers.azilal[start..start + height], slip)
  later = slipped + helpers.azilal[start + 2 * height..][..6]
  once = helpers.azilal_rug(helpers.azilal[..start] + slipped)
  var undecided = copy once
  undecided.weave(later)
  if cards_of(once).is_empty() { return }

  for offer in offered_for(once).filter(it => it.choice != :always) {
    var decided = copy once
    decided.accept(offer)
    decided.weave(later)
    expect cards_of(decided) == cards_of(undecided)[1..]
  }
}

test "a variation that's woven beside its echo is a variation too" {
  olive = helpers.recolored(helpers.azilal[38..41], :teal, :olive)
  var rug = helpers.azilal_rug(helpers.azilal[..38] + olive + helpers.azilal[41..105])
  rug.accept(offered_for(rug).first_where(it => it.choice == :mirror) else panic("not offered"))
  rug.weave(
    helpers.azilal[105..111] + olive.reversed() + olive.reversed() + helpers.azilal[117..121]
  )
  expect cards_of(rug) == [(:varied, 111, 114)]
}

test "the design's own rows are a variation where the chart has an echo" {
  olive = helpers.recolored(helpers.azilal[38..41], :teal, :olive)
  between = each(0, 3)
  var rug = helpers.azilal_rug(helpers.azilal[..38] + olive + helpers.azilal[41..41 + between])
  rug.accept(offered_for(rug).first_where(it => it.choice == :always) else panic("not offered"))
  rug.weave(helpers.azilal[41..44] + olive)
  expect cards_of(rug) == [(:varied, 41 + between, 44 + between)]
}

// What a choice echoes at a place, if anything.
fn echoed_at(accepted: Accepted, place: Place, repeats: Int) -> List<Row>? {
  echoes = accepted.amendments.filter(it => {
    it.is_echo and it.band == place.band and it.reach.covers(place.repeat, repeats)
  })

  echoes.flat_map(it => it.changes).first_where(it => it.row == place.row)?.rows
}

// The knots in which a row differs from the design's, with their wools.
fn new_knots(changed: Row, designed: Row) -> List<(Int, wool.Wool)> {
  changed.differences(designed).map(column => (column, changed.knots[column]))
}

// Whether a departure was woven over an earlier echo, or is a shift that takes it along.
fn varies_further(later: Accepted, earlier: Accepted, place: Place, plan: Plan) -> Bool {
  Departure { kind, band, repeat, changes, .. } = later.departure
  if kind is :shifted(_) and (band, repeat) == (place.band, place.repeat) { return true }
  changes.any(change => {
    lowest = max(change.row - max(change.rows.size - 2, 0), 0)
    any_row = List.filled_by(change.row + 1 - lowest, above => lowest + above)
    any_row.any(
      at => echoed_at(earlier, Place { band, repeat, row: at }, plan.counts[band]) is not none
    )
  })
}

// In this session an omission is kept, beside others that are undecided, just below the top row.
test "the top row isn't read again once a kept omission leads up to it" {
  var rug = rug_with(hem)
  for move in echoing_session(16711697) {
    make_move(edit rug, move)
    plan = Plan(rug)
    reached = plan.reached() else continue
    expect rug.accepted.all(it => {
      Departure { band, repeat, changes, .. } = it.departure
      changes.all(change => Place { band, repeat, row: change.row } <= reached)
    })
  }
}

// Echoes are likeliest to meet if they come from the first bands, and if few are only kept.
fn echoing_session(seed: Int) -> List<Move> {
  random_session(seed).map(move => match move {
    :follow(count) => Move.follow(count / 2)
    :choose(which, choice) => :choose(which, max(choice, 1))
    else => move
  })
}

test "every echo ahead is in the chart knot for knot, and nothing else is" (seed: Int) {
  set_time_limit(3m)
  var rug = rug_with(hem)
  for move in echoing_session(seed) {
    make_move(edit rug, move)
    plan = Plan(rug)
    for cell in plan.cells.filter(cell => cell.place > (plan.reached() else cell.place)) {
      designed = rug.design.row_of(cell.place.band, cell.place.row)
      var asked = List<List<Row>>()
      for index, accepted in rug.accepted {
        echo = echoed_at(accepted, cell.place, plan.counts[cell.place.band]) else continue
        asked.push(echo)
        is_varied = rug.accepted[index + 1..].any(later => {
          echoed_at(later, cell.place, plan.counts[cell.place.band]) is not none
            and varies_further(later, accepted, cell.place, plan)
        })

        if is_varied or echo == [designed] or echo == cell.rows { continue }
        expect echo.size == 1 and cell.rows.size == 1
        expect new_knots(echo[0], designed).all(it => new_knots(cell.rows[0], designed).has(it))
      }

      if asked.has(cell.rows) { continue }
      wanted = asked.filter(it => it.size == 1).flat_map(it => new_knots(it[0], designed))
      expect cell.rows.size == 1 and new_knots(cell.rows[0], designed).all(it => wanted.has(it))
    }
  }
}

test "each card lists every row ahead that its echo reaches, and no place twice" (seed: Int) {
  set_time_limit(3m)
  var rug = rug_with(hem)
  for move in echoing_session(seed) { make_move(edit rug, move) }
  plan = Plan(rug)
  for finding in outlook.findings(rug, plan) {
    accepted = finding.accepted else continue
    expect Set.of(finding.echoes).size == finding.echoes.size
    for ahead, line in plan.remaining() {
      if echoed_at(accepted, line.place, plan.counts[line.place.band]) is none { continue }
      expect finding.echoes.any(it => it.first <= rug.woven.size + ahead < it.end)
    }
  }
}

test "whatever rows are left out and echoed, no card names a place twice" {
  (start, count) = (each(0..24), each(1..=4))
  rows = sampler().rows()
  rug = rug_with(rows[..start] + rows[start + count..][..3])
  plan = Plan(rug)
  for offer in departures.find(rug, plan).flat_map(it => offered(rug, plan, it)) {
    var decided = copy rug
    decided.accept(offer)
    for finding in outlook.findings(decided, Plan(decided)) {
      expect Set.of(finding.echoes).size == finding.echoes.size
    }
  }
}
