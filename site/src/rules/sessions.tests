// Random sessions at the loom: weaving, slipping, choosing, measuring and unpicking.
import random
import ./amendments { Accepted, Amendment, Departure }
import ./chart { Place }
import ./choices { offered }
import ./departures
import ./design { Band, Design, Leeway, Motif }
import ./editing { Edit }
import ./helpers { card_of, cards_of, expect_to_hold_still, hem, rug_for, rug_with, sampler }
import ./outlook
import ./pairing
import ./patterns { Pattern }
import ./plan { Plan }
import ./rug { Clash, Rug }
import ./slides
import ./wool { Row }
import ./work { Work }

// A drawn design takes all of its rows from a few, so its neighboring bands often share some.
pub type Loom = sampler | azilal | beni_ourain | drawn

const shared_rows = helpers.rows("15I / 15R / 7I C 7I / 6I CMC 6I / 5N 5T 5N / 2I 3M 5I 3M 2I")

fn drawn_design(seed: Int) -> Design {
  var rng = random.new(seed)
  motifs = List.filled_by(1 + rng.below(4), index => Motif {
    name: "Motif {index}",
    rows: List.filled_by(1 + rng.below(5), _ => shared_rows[rng.below(shared_rows.size)]),
  })

  bands = List.filled_by(1 + rng.below(7), id => {
    repeats = 1 + rng.below(4)
    leeway = Leeway { least: 1 + rng.below(repeats), most: repeats + rng.below(4) }
    Band {
      id,
      motif: rng.below(motifs.size),
      repeats,
      is_flipped: rng.below(2) == 0,
      leeway: if rng.below(2) == 0 { leeway } else { none },
    }
  })

  Design(helpers.width, motifs, bands) catch flaw { panic("{flaw.message}") }
}

// A rug that's ordered as long as its design, with its first rows woven as they were designed.
pub fn Loom.rug(self, seed: Int, woven: Int = 0) -> Rug {
  design = match self {
    :sampler => sampler()
    :azilal => Pattern.azilal.design(helpers.width)
    :beni_ourain => Pattern.beni_ourain.design(helpers.width)
    :drawn => drawn_design(seed)
  }

  var rug = rug_for(design)
  rug.weave(design.rows().first_items(woven)) catch refusal { panic("{refusal.message}") }
  rug
}

pub type Small = Int where 0 <= it <= 7

pub type Move =
  | follow(rows: Small)
  | repeat_rows(rows: Small)
  | skip_rows(rows: Small)
  | vary(column: Small, wool: wool.Wool)
  | recolor(rows: Small, wool: wool.Wool)
  | shift(rows: Small)
  | choose(departure: Small, choice: Small)
  | reconsider(Small)
  | unpick(rows: Small)
  | measure(row_height: Small)
  | go_back(rows: Small, again: Small)
  | add_row(Small)

// Makes a move by the way that the page would.
pub fn make_move(edit rug: Rug, move: Move) {
  plan = Plan(rug)
  ahead = plan.remaining_rows()
  work: Work = match move {
    :follow(count) => :weave(ahead.first_items(count))
    :repeat_rows(count) => :weave(rug.woven.last_items(count / 2))
    :go_back(count, again) => :weave(rug.woven.last_items(count).first_items(1 + again / 3))
    :add_row(which) => :weave([shared_rows[which % shared_rows.size]])
    :skip_rows(count) => :weave(ahead.first_items(count).last_items(1))
    :vary(column, new_wool) => {
      var varied = ahead.first() else return
      varied.knots[column] = new_wool
      :weave([varied])
    }
    :recolor(count, new_wool) => {
      was = ahead.first()?.knots[0] else return
      :weave(helpers.recolored(ahead.first_items(count), was, new_wool))
    }
    :shift(count) => {
      slide = slides.Slide { from: 0, to: helpers.width, by: 1 }
      :weave(ahead.first_items(count).map(it => slide.apply(it)))
    }
    :choose(which, choice) => {
      departure = departures.find(rug, plan).first_items(which + 1).last() else return
      offers = offered(rug, plan, departure)
      return accept(edit rug, offers[choice % offers.size]) catch Clash(_) {
        accept(edit rug, offers[0])
      }
    }
    :reconsider(which) => :reconsider(rug.accepted.get(which) else return)
    :unpick(count) => return rug.unpick(max(rug.woven.size - count, 0))
    :measure(height) => :measure(max(rug.woven.size, 1) * (7 + height))
  }

  _ = work.carry_out(edit rug)
}

// Only an echo can end a match, so the page has other work for Keep.
pub fn accept(edit rug: Rug, offer: Accepted) {
  work: Work = if offer.choice == :keep { :keep(offer) } else { :echo(offer, rug) }
  _ = work.carry_out(edit rug)
}

// Plays the moves, and then accepts whatever departures are left.
pub fn settled_rug(take rug: Rug, moves: [Move], choice: Int) -> Rug {
  for move in moves.first_items(20) { make_move(edit rug, move) }
  for _ in 0..=rug.woven.size + rug.design.rows().size {
    if departures.find(rug, Plan(rug)).is_empty() { return rug }
    make_move(edit rug, :choose(0, choice))
  }

  panic("accepting the departures never settles them")
}

test "whatever has been done, following the chart finishes the rug as it says" (
  seed: Int,
  start: Small,
  moves: List<Move>,
  choice: Small,
) {
  set_time_limit(6m)
  var rug = settled_rug(each(Loom.all).rug(seed, woven: start * 4), moves, choice)
  remaining = Plan(rug).remaining_rows()
  for index, next in remaining {
    rug.weave([next])
    plan = Plan(rug)
    expect departures.find(rug, plan).is_empty()
    expect plan.remaining_rows() == remaining[index + 1..]
  }
}

test "once its departures are accepted, the chart begins with just the woven rows" (
  seed: Int,
  start: Small,
  moves: List<Move>,
  choice: Small,
) {
  set_time_limit(3m)
  rug = settled_rug(each(Loom.all).rug(seed, woven: start * 4), moves, choice)
  plan = Plan(rug)
  expect plan.lines.map(line => line.row) == rug.woven + plan.remaining_rows()
}

// Each of these is quick, and it takes hundreds to come upon neighbors that are hard to tell apart.
test "the chart of a drawn design holds still while it's followed" {
  set_time_limit(3m)
  expect_to_hold_still(Loom.drawn.rug(each(0..1300)))
}

// Generated lists of moves are mostly short, so these are drawn to keep many departures open.
fn random_session(seed: Int) -> List<Move> {
  var rng = random.new(seed)
  List.filled_by(40, _ => {
    (first, second) = (rng.below(8), rng.below(8))
    new_wool = [wool.Wool.olive, :walnut][rng.below(2)]
    match rng.below(20) {
      0..=3 => :follow(first)
      4 => :repeat_rows(first)
      5 => :skip_rows(first / 2)
      6..=7 => :vary(first, new_wool)
      8..=10 => :recolor(first, new_wool)
      11 => :shift(first / 2)
      12..=15 => :choose(first / 2, second)
      16..=17 => :reconsider(first / 2)
      18 => :unpick(first / 2)
      else => :measure(first)
    }
  })
}

test "any choice for a departure takes away its card, and changes no other" (seed: Int) {
  set_time_limit(6m)
  var rug = each(Loom.all).rug(seed)
  for index, move in random_session(seed) {
    make_move(edit rug, move)
    if index % 8 != 7 { continue }
    plan = Plan(rug)
    found = departures.find(rug, plan)
    for departure in found {
      for offer in offered(rug, plan, departure) {
        var decided = copy rug
        decided.accept(offer) catch Clash(_) { continue }
        expect cards_of(decided) == found.filter(it => it != departure).map(card_of)
      }
    }
  }
}

// In these the weaver often goes back over rows, and stops partway through weaving them again.
pub fn backtracking_session(seed: Int) -> List<Move> {
  var rng = random.new(seed)
  random_session(seed)
    .flat_map(move => match rng.below(8) {
      0 => [move, Move.go_back(rows: rng.below(8), again: rng.below(8))].list()
      1 => [move, Move.repeat_rows(rng.below(8))].list()
      2 => [move, Move.add_row(rng.below(8))].list()
      else => [move].list()
    })
    .first_items(40)
    .list()
}

// Keeps a card at a time, in an order that the seed gives, and tries each card at each turn.
fn expect_keep_to_change_nothing_ahead(take rug: Rug, seed: Int) {
  var rng = random.new(seed)
  ahead = Plan(rug).remaining_rows()
  loop {
    plan = Plan(rug)
    cards = departures.find(rug, plan).filter(it => it.kind is not :shifted(_))
    var kept = List<Rug>()
    for departure in cards.last_items(3) {
      var decided = copy rug
      decided.accept(offered(rug, plan, departure)[0])
      expect Plan(decided).remaining_rows() == ahead
      kept.push(decided)
    }

    if kept.is_empty() { return }
    rug = kept[rng.below(kept.size)]
  }
}

test "rows that she was to weave again can be followed after any choice" (seed: Int) {
  set_time_limit(6m)
  var rug = each(Loom.all).rug(seed, woven: 3)
  for move in backtracking_session(seed) {
    make_move(edit rug, move)
    plan = Plan(rug)
    if plan.owed.is_empty() { continue }
    var followed = copy rug
    followed.weave(plan.remaining_rows().first_items(plan.owed.size + 1))
    expect followed.woven + Plan(followed).remaining_rows() == rug.woven + plan.remaining_rows()
    expect cards_of(followed).map(it => it.0) == cards_of(rug).map(it => it.0)
  }
}

test "keeping anything but a shift changes no row ahead, whichever cards are open" (seed: Int) {
  set_time_limit(12m)
  var rug = each(Loom.all).rug(seed, woven: 3)
  for index, move in backtracking_session(seed) {
    make_move(edit rug, move)
    if index % 5 == 4 { expect_keep_to_change_nothing_ahead(copy rug, seed +% index) }
  }
}

// Whether a departure was woven in a row that this choice had changed, or after one that it had
// left out. It departs from that choice, so it may go when the choice does.
fn may_depart_from(departure: Departure, accepted: Accepted, plan: Plan) -> Bool {
  accepted.amendments.any(amendment => amendment.changes.any(change => {
    covered = plan.cells.map(cell => cell.place).filter(place => {
      (place.band, place.row) == (amendment.band, change.row)
        and amendment.reach.covers(place.repeat, plan.counts[place.band])
    })

    covered.any(place => {
      is_in_row =
        departure.its_repeat().has(place) and departure.changes.any(it => it.row == place.row)
      is_in_row or (amendment.is_echo and change.rows.is_empty() and is_behind(place, plan))
    })
  }))
}

fn is_behind(place: Place, plan: Plan) -> Bool {
  reached = plan.reached() else return false
  (place.band, place.repeat, place.row) < (reached.band, reached.repeat, reached.row)
}

test "reconsidering a choice leaves every undecided card as it was" (seed: Int) {
  set_time_limit(3m)
  var rug = each(Loom.all).rug(seed)
  for index, move in random_session(seed) {
    make_move(edit rug, move)
    if index % 4 != 3 { continue }
    plan = Plan(rug)
    found = departures.find(rug, plan)
    for accepted in rug.accepted {
      var reopened = copy rug
      reopened.reconsider(accepted)
      cards = cards_of(reopened)
      others = found.filter(it => not may_depart_from(it, accepted, plan))
      expect others.all(it => cards.has(card_of(it)))
    }
  }
}

test "a choice that's taken back at once leaves just the cards that there were" (seed: Int) {
  set_time_limit(3m)
  var rug = each(Loom.all).rug(seed)
  for move in random_session(seed) {
    before = cards_of(rug)
    accepted = rug.accepted.size
    make_move(edit rug, move)
    if rug.accepted.size <= accepted { continue }
    var reopened = copy rug
    reopened.reconsider(rug.accepted[accepted])
    expect cards_of(reopened) == before
  }
}

test "the chart holds still while it's followed with cards open, and no card is added" (seed: Int) {
  set_time_limit(6m)
  var rug = each(Loom.all).rug(seed, woven: 3)
  for move in echoing_session(seed) {
    make_move(edit rug, move)
    if not (move is :choose(_, _) | :reconsider(_)) { continue }
    (remaining, cards) = (Plan(rug).remaining_rows(), cards_of(rug).size)
    var followed = copy rug
    for index, next in remaining.first_items(2) {
      followed.weave([next])
      plan = Plan(followed)
      expect plan.remaining_rows() == remaining[index + 1..]
      expect departures.find(followed, plan).size <= cards
    }
  }
}

// What a choice echoes at a place, if anything.
fn echoed_at(accepted: Accepted, place: Place, repeats: Int) -> List<Row>? {
  echoes = accepted.amendments.filter(it => {
    it.is_echo and it.band == place.band and it.reach.covers(place.repeat, repeats)
  })

  echoes.flat_map(it => it.changes).first_where(it => it.row == place.row)?.rows
}

// The knots in which a row differs from the design's, with their wools.
fn new_knots(changed: Row, designed: Row) -> List<(Int, wool.Wool)> {
  changed.differences(designed).map(column => (column, changed.knots[column]))
}

// Whether a departure was woven over an earlier echo, or is a shift that takes it along.
fn varies_further(later: Accepted, earlier: Accepted, place: Place, plan: Plan) -> Bool {
  Departure { kind, band, repeat, changes, .. } = later.departure
  if kind is :shifted(_) and later.departure.its_repeat().has(place) { return true }
  changes.any(change => {
    lowest = max(change.row - max(change.rows.size - 2, 0), 0)
    any_row = List.filled_by(change.row + 1 - lowest, above => lowest + above)
    any_row.any(
      at => echoed_at(earlier, Place { band, repeat, row: at }, plan.counts[band]) is not none
    )
  })
}

fn expect_accepted_to_stay_behind(take rug: Rug, moves: [Move]) {
  for move in moves {
    make_move(edit rug, move)
    plan = Plan(rug)
    reached = plan.reached() else continue
    expect rug.accepted.all(it => {
      Departure { band, repeat, changes, .. } = it.departure
      changes.all(change => Place { band, repeat, row: change.row } <= reached)
    })
  }
}

// In this session an omission is kept, beside others that are undecided, just below the top row.
test "the top row isn't read again once a kept omission leads up to it" {
  expect_accepted_to_stay_behind(rug_with(hem), echoing_session(16711697))
}

test "an accepted departure's own place is never ahead of the weaver" (seed: Int) {
  set_time_limit(3m)
  expect_accepted_to_stay_behind(each(Loom.all).rug(seed, woven: 3), echoing_session(seed))
}

test "a new echo is in none of the woven rows, however they're then read" (seed: Int) {
  set_time_limit(3m)
  var rug = each(Loom.all).rug(seed, woven: 3)
  for move in echoing_session(seed) {
    position = rug.accepted.size
    make_move(edit rug, move)
    if rug.accepted.size <= position { continue }
    expect not departures.worked_cells(rug, Plan(rug)).any(it => it.cell.echoes(position))
  }
}

// The chart takes one change from each choice for a row, so a second would be lost.
test "no choice has two changes for one row of the chart" (seed: Int) {
  set_time_limit(3m)
  var rug = each(Loom.all).rug(seed, woven: 3)
  for move in echoing_session(seed) {
    make_move(edit rug, move)
    plan = Plan(rug)
    for accepted in rug.accepted {
      places = accepted.amendments.flat_map(it => {
        repeats = plan.counts[it.band]
        covered = List.filled_by(repeats, at => at).filter(at => it.reach.covers(at, repeats))
        covered.flat_map(repeat => it.changes.map(change => (it.band, repeat, change.row)))
      })

      expect Set.of(places).size == places.size
    }
  }
}

// Echoes are likeliest to meet if they come from the first bands, and if few are only kept.
fn echoing_session(seed: Int) -> List<Move> {
  random_session(seed).map(move => match move {
    :follow(count) => Move.follow(count / 2)
    :choose(which, choice) => :choose(which, max(choice, 1))
    else => move
  })
}

test "every echo ahead is in the chart knot for knot, and nothing else is" (seed: Int) {
  set_time_limit(3m)
  var rug = each(Loom.all).rug(seed, woven: 3)
  for move in echoing_session(seed) {
    make_move(edit rug, move)
    plan = Plan(rug)
    for cell in plan.cells.filter(cell => cell.place > (plan.reached() else cell.place)) {
      designed = rug.design.row_of(cell.place.band, cell.place.row)
      var asked = List<List<Row>>()
      for index, accepted in rug.accepted {
        echo = echoed_at(accepted, cell.place, plan.counts[cell.place.band]) else continue
        asked.push(echo)
        is_varied = rug.accepted[index + 1..].any(later => {
          echoed_at(later, cell.place, plan.counts[cell.place.band]) is not none
            and varies_further(later, accepted, cell.place, plan)
        })

        if is_varied or echo == [designed] or echo == cell.rows { continue }
        expect echo.size == 1 and cell.rows.size == 1
        expect new_knots(echo[0], designed).all(it => new_knots(cell.rows[0], designed).has(it))
      }

      if asked.has(cell.rows) { continue }
      wanted = asked.filter(it => it.size == 1).flat_map(it => new_knots(it[0], designed))
      expect cell.rows.size == 1 and new_knots(cell.rows[0], designed).all(it => wanted.has(it))
    }
  }
}

test "each card lists every row ahead that its echo reaches, and no place twice" (seed: Int) {
  set_time_limit(3m)
  var rug = each(Loom.all).rug(seed, woven: 3)
  for move in echoing_session(seed) { make_move(edit rug, move) }
  plan = Plan(rug)
  for finding in outlook.findings(rug, plan) {
    accepted = finding.accepted else continue
    expect Set.of(finding.echoes).size == finding.echoes.size
    for ahead, line in plan.remaining() {
      if echoed_at(accepted, line.place, plan.counts[line.place.band]) is none { continue }
      expect finding.echoes.any(it => it.first <= rug.woven.size + ahead < it.end)
    }
  }
}

// One of the changes that the Design tab can make.
fn random_edit(design: Design, seed: Int) -> Edit {
  var rng = random.new(seed)
  band = design.bands[rng.below(design.bands.size)]
  var motif = design.motifs[band.motif]
  match rng.below(12) {
    0..=1 => return :set_band(editing.with_repeats(band, 1 + rng.below(band.repeats + 2)))
    2..=3 => return :set_band(editing.with_flexibility(band, band.leeway is none))
    4 => return :set_band(Band { ..band, is_flipped: not band.is_flipped })
    5 => return :set_band(Band { ..band, motif: rng.below(design.motifs.size) })
    6 => return :add_band
    7 => return :remove_band(band.id)
    8 => return :order_bands(design.bands.map(it => it.id).filter(id => id != band.id))
    9 => motif.rows[0].knots[rng.below(design.width)] = :olive
    10 => motif.rows.push(copy motif.rows[0])
    else => motif.rows.truncate(max(motif.rows.size - 1, 1))
  }

  :set_motif(band.motif, motif)
}

pub fn edit_at_random(edit rug: Rug, seed: Int) {
  design = editing.apply(rug.design, random_edit(rug.design, seed)) catch _ { return }
  _ = Work.redesign(design).carry_out(edit rug)
}

test "renaming a motif changes no card and no row ahead" (seed: Int) {
  set_time_limit(3m)
  var rug = each(Loom.all).rug(seed, woven: 3)
  for index, move in echoing_session(seed) {
    make_move(edit rug, move)
    if index % 4 != 3 { continue }
    var renamed = copy rug
    motif = Motif { ..rug.design.motifs[0], name: "Renamed" }
    renamed.redesign(editing.apply(rug.design, :set_motif(0, motif)))
    expect Plan(renamed).remaining_rows() == Plan(rug).remaining_rows()
    expect outlook.findings(renamed, Plan(renamed)) == outlook.findings(rug, Plan(rug))
  }
}

test "a change beyond the next band leaves the cards as the last choice did" (seed: Int) {
  set_time_limit(3m)
  var rug = each(Loom.all).rug(seed, woven: 3)
  for index, move in echoing_session(seed) {
    accepted = rug.accepted.size
    make_move(edit rug, move)
    if rug.accepted.size <= accepted { continue }
    var edited = copy rug
    edit_at_random(edit edited, seed +% index)
    near = rug.design.bands.slice(0, (Plan(rug).reached()?.band else 0) + 2) else continue
    is_beyond = edited.design.bands.starts_with(near)
      and near.all(band => edited.design.motifs[band.motif] == rug.design.motifs[band.motif])
    if is_beyond and edited.accepted == rug.accepted { expect cards_of(edited) == cards_of(rug) }
  }
}

test "however the design is changed, a choice that stands is for the rows it was" (seed: Int) {
  set_time_limit(6m)
  expect_choices_to_keep_their_rows(each(Loom.all), seed)
}

fn expect_choices_to_keep_their_rows(loom: Loom, seed: Int) {
  var rug = loom.rug(seed, woven: 3), has_lost_a_band = false
  for index, move in echoing_session(seed) {
    make_move(edit rug, move)
    ids = rug.design.bands.map(it => it.id)
    if index % 4 == 3 { edit_at_random(edit rug, seed +% index) }
    if not rug.design.bands.map(it => it.id).starts_with(ids) { has_lost_a_band = true }
    plan = Plan(rug)
    expect plan.steps.size == rug.woven.size

    // Compare sets its first row, or the gap before it, beside one of the rows that it changes. The
    // gap may be lower if a band has left its place, whose rows have to go somewhere.
    pairs = pairing.pairings(rug, plan)
    for accepted in rug.accepted {
      Departure { kind, band, first, changes, .. } = accepted.departure
      expect pairs.any(pair => {
        is_gap_lower = pair.index + 1 == first or (has_lost_a_band and pair.index < first)
        (pair.index == first or (kind == :omitted and is_gap_lower))
          and (pair.place.band, pair.place.row) == (band, changes[0].row)
      })
    }
  }
}

test "a band ahead that's lengthened and put back keeps its echoes" (seed: Int) {
  set_time_limit(3m)
  var rug = each(Loom.all).rug(seed, woven: 3)
  for move in echoing_session(seed)[..20] { make_move(edit rug, move) }
  plan = Plan(rug)
  for band in rug.design.bands.slice((plan.reached()?.band else 0) + 2, rug.design.bands.size)
      else [] {
    longer = [
      editing.with_repeats(band, band.most() + 1),
      Band { ..band, leeway: Leeway { least: 1, most: band.most() + 2 } },
    ]

    for changed in longer {
      var tried = copy rug
      tried.redesign(editing.apply(rug.design, :set_band(changed)))

      // The longer band may itself have brought two echoes into a clash.
      if tried.accepted != rug.accepted { continue }
      tried.redesign(copy rug.design)
      expect Plan(tried).remaining_rows() == plan.remaining_rows()
      expect tried.accepted == rug.accepted
    }
  }
}

// Whether a choice's bands are just as they were, and so is that of its last row, which for an
// omission is the one after the gap. Other bands may have come or gone.
fn is_untouched(accepted: Accepted, before: Rug, after: Design) -> Bool {
  plan = Plan(before)
  last = plan.lines[plan.steps[accepted.departure.end - 1]].place.band
  were = before.design.bands.map(it => it.id).filter(id => after.bands.any(it => it.id == id))
  are = after.bands.map(it => it.id).filter(id => were.has(id))
  (accepted.amendments.map(it => it.band) + [last]).all(band => {
    was = before.design.bands[band]
    now = after.bands.find(was) else return false
    were.find(was.id) == are.find(was.id) and after.rows_of(now) == before.design.rows_of(band)
  })
}

// For each choice, its woven rows and what it changes, in bands that are given by their ids.
fn choices_of(accepted: [Accepted], design: Design) -> List<(Int, Int, List<Amendment>)> {
  accepted.map(it => {
    amendments = it.amendments.map(one => Amendment { ..one, band: design.bands[one.band].id })
    (Int(it.departure.first), design.bands[it.departure.band].id, amendments)
  })
}

fn expect_choices_to_outlast_a_band(loom: Loom, seed: Int) {
  var rug = loom.rug(seed, woven: seed.floor_mod(30))
  for move in echoing_session(seed)[..20] { make_move(edit rug, move) }
  for band in rug.design.bands {
    design = editing.apply(rug.design, :remove_band(band.id)) catch _ { continue }
    var edited = copy rug
    edited.redesign(copy design)
    (untouched, left) = (rug.accepted.filter(it => is_untouched(it, rug, design)), edited.accepted)
    expect choices_of(untouched, rug.design).all(it => choices_of(left, design).has(it))

    // So too when the band is put back.
    var restored = copy edited
    restored.redesign(copy rug.design)
    expect choices_of(restored.accepted, rug.design) == choices_of(left, design)
  }
}

test "removing any band leaves each choice in other bands with those bands" (seed: Int) {
  set_time_limit(6m)
  expect_choices_to_outlast_a_band(each(Loom.all), seed)
}

test "a choice outlasts a band whose rows have no other place, or its own rows being out of line" {
  (loom, seed) = each((Loom.drawn, 177), (:drawn, 307), (:azilal, 1115), (:sampler, 1006))
  expect_choices_to_outlast_a_band(loom, seed)
}

test "whatever is done before Undo, it keeps the rows and each choice that it doesn't touch" (
  seed: Int,
) {
  set_time_limit(6m)
  var rug = each(Loom.all).rug(seed, woven: 3)
  for index, moves in echoing_session(seed).chunks(5) {
    design = editing.apply(rug.design, random_edit(rug.design, seed +% index)) catch _ { continue }
    step = Work.redesign(design).carry_out(edit rug)
    for move in moves { make_move(edit rug, move) }
    undone = Work.take_back(step).carry_out(edit rug)
    expect rug.woven == undone.before.woven
    expect not step.reopened().any(it => is_untouched(it, step.before, design))
    expect not undone.reopened().any(it => is_untouched(it, undone.before, rug.design))

    var redone = copy rug
    redone.take_back(undone)
    expect redone == undone.before
  }
}
