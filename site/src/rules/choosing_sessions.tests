// Random sessions: making or reconsidering a choice changes nothing that it shouldn't.
import random
import ./amendments { Accepted, Departure }
import ./chart { Place }
import ./choices { offered }
import ./departures
import ./helpers { card_of, cards_of, hem, rug_with }
import ./plan { Plan }
import ./rug { Clash, Rug }
import ./sessions { Loom, Move, backtracking_session, echoing_session, make_move, random_session }

test "any choice for a departure takes away its card, and changes no other" (seed: Int) {
  set_time_limit(6m)
  var rug = each(Loom.all).rug(seed)
  for index, move in random_session(seed) {
    make_move(edit rug, move)
    if index % 8 != 7 { continue }
    plan = Plan(rug)
    found = departures.find(rug, plan)
    for departure in found {
      for offer in offered(rug, plan, departure) {
        var decided = copy rug
        decided.accept(offer) catch Clash(_) { continue }
        expect cards_of(decided) == found.filter(it => it != departure).map(card_of)
      }
    }
  }
}

// Keeps a card at a time, in an order that the seed gives, and tries each card at each turn.
fn expect_keep_to_change_nothing_ahead(take rug: Rug, seed: Int) {
  var rng = random.new(seed)
  ahead = Plan(rug).remaining_rows()
  loop {
    plan = Plan(rug)
    cards = departures.find(rug, plan).filter(it => it.kind is not :shifted(_))
    var kept = List<Rug>()
    for departure in cards.last_items(3) {
      var decided = copy rug
      decided.accept(offered(rug, plan, departure)[0])
      expect Plan(decided).remaining_rows() == ahead
      kept.push(decided)
    }

    if kept.is_empty() { return }
    rug = kept[rng.below(kept.size)]
  }
}

test "keeping anything but a shift changes no row ahead, whichever cards are open" (seed: Int) {
  set_time_limit(12m)
  var rug = each(Loom.all).rug(seed, woven: 3)
  for index, move in backtracking_session(seed) {
    make_move(edit rug, move)
    if index % 5 == 4 { expect_keep_to_change_nothing_ahead(copy rug, seed +% index) }
  }
}

// Whether a departure was woven in a row that this choice had changed, or after one that it had
// left out. It departs from that choice, so it may go when the choice does.
fn may_depart_from(departure: Departure, accepted: Accepted, plan: Plan) -> Bool {
  accepted.amendments.any(amendment => amendment.changes.any(change => {
    covered = plan.cells.map(cell => cell.place).filter(place => {
      (place.band, place.row) == (amendment.band, change.row)
        and amendment.reach.covers(place.repeat, plan.counts[place.band])
    })

    covered.any(place => {
      is_in_row =
        departure.its_repeat().has(place) and departure.changes.any(it => it.row == place.row)
      is_in_row or (amendment.is_echo and change.rows.is_empty() and is_behind(place, plan))
    })
  }))
}

fn is_behind(place: Place, plan: Plan) -> Bool {
  reached = plan.reached() else return false
  (place.band, place.repeat, place.row) < (reached.band, reached.repeat, reached.row)
}

test "reconsidering a choice leaves every undecided card as it was" (seed: Int) {
  set_time_limit(3m)
  var rug = each(Loom.all).rug(seed)
  for index, move in random_session(seed) {
    make_move(edit rug, move)
    if index % 4 != 3 { continue }
    plan = Plan(rug)
    found = departures.find(rug, plan)
    for accepted in rug.accepted {
      var reopened = copy rug
      reopened.reconsider(accepted)
      cards = cards_of(reopened)
      others = found.filter(it => not may_depart_from(it, accepted, plan))
      expect others.all(it => cards.has(card_of(it)))
    }
  }
}

test "a choice that's taken back at once leaves just the cards that there were" (seed: Int) {
  set_time_limit(3m)
  var rug = each(Loom.all).rug(seed)
  for move in random_session(seed) {
    before = cards_of(rug)
    accepted = rug.accepted.size
    make_move(edit rug, move)
    if rug.accepted.size <= accepted { continue }
    var reopened = copy rug
    reopened.reconsider(rug.accepted[accepted])
    expect cards_of(reopened) == before
  }
}

fn expect_accepted_to_stay_behind(take rug: Rug, moves: [Move]) {
  for move in moves {
    make_move(edit rug, move)
    plan = Plan(rug)
    reached = plan.reached() else continue
    expect rug.accepted.all(it => {
      Departure { band, repeat, changes, .. } = it.departure
      changes.all(change => Place { band, repeat, row: change.row } <= reached)
    })
  }
}

// In this session an omission is kept, beside others that are undecided, just below the top row.
test "the top row isn't read again once a kept omission leads up to it" {
  expect_accepted_to_stay_behind(rug_with(hem), echoing_session(16711697))
}

test "an accepted departure's own place is never ahead of the weaver" (seed: Int) {
  set_time_limit(3m)
  expect_accepted_to_stay_behind(each(Loom.all).rug(seed, woven: 3), echoing_session(seed))
}
