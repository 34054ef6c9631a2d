// Random sessions, with wools swapped as they go.
import random
import ./amendments { Kind }
import ./choices { offered }
import ./departures
import ./helpers { azilal, azilal_rug, card_of, cards_of, decide, recolored, starts_of }
import ./plan { Plan }
import ./rug { Clash, Rug }
import ./sessions {
  Loom, Move, backtracking_session, edit_at_random, make_move, settled_rug, swap_at_random,
}
import ./swaps { Spot }
import ./wool { Row, Wool }
import ./work { Work }

// Makes a move, and now and then makes or removes a swap.
fn play(edit rug: Rug, move: Move, seed: Int) {
  make_move(edit rug, move)
  var rng = random.new(seed)
  match rng.below(16) {
    0..=1 => _ = swap_at_random(edit rug, rug.woven.size, seed +% 1)
    2 => _ = swap_at_random(edit rug, rug.woven.size - 1 - rng.below(6), seed +% 1)
    3 => rug.remove_swap(rug.swaps.get(rng.below(3))?.id else return)
    else => {}
  }
}

fn moves_of(seed: Int) -> List<Move> { backtracking_session(seed)[..24].list() }

// A slow model, which applies one swap at a time in the order of their starts. Each is its first
// row, its wool and its stand-in, and they're listed as they were made.
fn slowly_swapped(take rows: List<Row>, woven: Int, made: [(Int, Wool, Wool)]) -> List<Row> {
  for (first, was, now) in made.sorted_by(it => it.0) {
    below = max(first - woven, 0)
    rows = rows[..below] + recolored(rows[below..], was, now)
  }

  rows
}

test "a swap ahead changes only its own knots, and its rows can be woven as charted" (seed: Int) {
  set_time_limit(6m)
  expect_swaps_ahead_to_hold(each(Loom.all), seed)
}

fn expect_swaps_ahead_to_hold(loom: Loom, seed: Int) {
  var rug = loom.rug(seed, woven: 3)
  for index, move in moves_of(seed) {
    play(edit rug, move, seed +% index)
    if index % 4 != 3 { continue }
    var swapped = copy rug
    first = swap_at_random(edit swapped, rug.woven.size, seed -% index) else continue
    (before, plan, cards) = (Plan(rug), Plan(swapped), cards_of(rug))
    expect cards_of(swapped) == cards and swapped.accepted == rug.accepted
    expect plan.steps == before.steps and plan.unswapped() == before.unswapped()

    (latest, earlier) = (swapped.swaps[rug.swaps.size], before.swaps.sorted_by(it => it.swap.id))
    made = earlier.map(it => (Int(it.first), it.swap.wool, it.swap.stand_in))
      + [(first, latest.wool, latest.stand_in)]
    ahead = plan.remaining_rows()
    expect ahead == slowly_swapped(before.unswapped().map(it => it.row), rug.woven.size, made)

    for count in [1, first - rug.woven.size + 3] {
      var followed = copy swapped
      followed.weave(ahead.first_items(count))
      expect followed.woven + Plan(followed).remaining_rows() == rug.woven + ahead
      expect cards_of(followed).size <= cards.size
    }
  }
}

test "whatever has been swapped, the cards can be settled and the chart then followed" (seed: Int) {
  set_time_limit(6m)
  expect_to_settle(each(Loom.all), seed)
}

fn expect_to_settle(loom: Loom, seed: Int) {
  var rug = loom.rug(seed, woven: 3)
  for index, move in moves_of(seed) { play(edit rug, move, seed +% index) }
  rug = settled_rug(rug, [], choice: seed.floor_mod(4))
  finished = rug.woven + Plan(rug).remaining_rows()
  for rows in finished[rug.woven.size..].chunks(16) {
    rug.weave(rows)
    expect cards_of(rug).is_empty() and rug.woven + Plan(rug).remaining_rows() == finished
  }
}

test "under swaps too, a choice takes away its card and changes no other" (seed: Int) {
  set_time_limit(6m)
  var rug = each(Loom.all).rug(seed, woven: 3)
  for index, move in moves_of(seed) { play(edit rug, move, seed +% index) }
  plan = Plan(rug)
  found = departures.find(rug, plan)
  for departure in found.last_items(3) {
    for offer in offered(rug, plan, departure) {
      var decided = copy rug
      decided.accept(offer) catch Clash(_) { continue }
      expect cards_of(decided) == found.filter(it => it != departure).map(card_of)
      if offer.choice == :keep and departure.kind is not :shifted(_) {
        expect Plan(decided).remaining_rows() == plan.remaining_rows()
      }
    }
  }
}

test "a swap starts at the woven row that's chosen, and removing one leaves her place" (seed: Int) {
  set_time_limit(6m)
  var rug = each(Loom.all).rug(seed, woven: 3)
  for index, move in moves_of(seed) {
    play(edit rug, move, seed +% index)
    if index % 6 != 5 { continue }
    if swap_at_random(edit rug, rug.woven.size - 4, seed -% index) is some(first) {
      expect Plan(rug).swaps.max_by(it => it.swap.id)?.first == first
    }

    plan = Plan(rug)
    var removed = copy rug
    removed.remove_swap(
      plan.swaps.first_where(it => it.first < rug.woven.size)?.swap.id else continue
    )
    expect removed.accepted == rug.accepted and Plan(removed).reached() == plan.reached()
  }
}

// Her cards, the place of each row, the rows ahead, and where the swaps start.
fn sight(rug: Rug) -> (List<(Kind, Int, Int)>, List<Spot>, List<Row>, List<Int>) {
  plan = Plan(rug)
  (cards_of(rug), plan.spots(), plan.remaining_rows(), starts_of(rug))
}

// She weaves the swapped chart's next rows, and records the swap either before or after them.
fn expect_either_order(take rug: Rug, was: Wool, now: Wool, count: Size, keeps: Bool = false) {
  first = rug.woven.size
  var early = copy rug
  early.swap(was, now, first) catch _ { return }
  rows = Plan(early).remaining_rows().first_items(count)
  early.weave(rows)
  rug.weave(rows)
  if keeps {
    decide(edit early, :keep)
    decide(edit rug, :keep)
  }

  rug.swap(was, now, first)
  expect sight(rug) == sight(early)
}

test "a swap that's recorded afterward is as if it were made first, anywhere in the Azilal" {
  set_time_limit(6m)
  (first, now, count) = (each(1..155), each(Wool.ivory, :madder, :saffron), each(3, 9))
  was = azilal[first].knots[3]
  expect_either_order(azilal_rug(azilal[..first]), was, now, count)

  // A choice that she makes meanwhile mustn't hold the rows to a misreading.
  if first < 6 { return }
  expect_either_order(azilal_rug([azilal[0]] + azilal[..first]), was, now, count, keeps: true)
}

test "a swap that's recorded afterward is as if it were made first, in any session" (seed: Int) {
  set_time_limit(6m)
  expect_either_order_in_session(each(Loom.all), seed)
}

fn expect_either_order_in_session(loom: Loom, seed: Int) {
  var rug = loom.rug(seed, woven: seed.floor_mod(40)), rng = random.new(seed)
  for index, move in moves_of(seed)[..rng.below(8)] { play(edit rug, move, seed +% index) }
  wools = rug.design.rows().flat_map(it => it.knots)
  was = Plan(rug).remaining_rows().first()?.knots[rng.below(rug.design.width)] else return
  expect_either_order(rug, was, wools[rng.below(wools.size)], 1 + rng.below(20))
}

test "a session that's woven in a stand-in goes just as it would have without it" (seed: Int) {
  set_time_limit(6m)
  expect_stand_in_to_change_nothing(each(Loom.all), seed)
}

// No design here has henna, and no move brings any in.
fn expect_stand_in_to_change_nothing(loom: Loom, seed: Int) {
  var plain = loom.rug(seed)
  var swapped = copy plain
  was = plain.design.row_of(0, 0).knots[seed.floor_mod(3)]
  swapped.swap(was, :henna, 0)
  for move in moves_of(seed) {
    woven = plain.woven.size
    make_move(edit plain, move)
    if plain.woven.size > woven {
      swapped.weave(recolored(plain.woven[woven..], was, :henna))
    } else {
      make_move(edit swapped, move)
    }
  }

  expect cards_of(swapped) == cards_of(plain)
  expect Plan(swapped).remaining_rows() == recolored(Plan(plain).remaining_rows(), was, :henna)
}

test "Undo and Redo put back each swap's start, whatever the change" (seed: Int) {
  set_time_limit(6m)
  var rug = each(Loom.all).rug(seed, woven: 3)
  for index, move in moves_of(seed)[..12] { play(edit rug, move, seed +% index) }
  var edited = copy rug
  edit_at_random(edit edited, seed)
  step = Work.redesign(edited.design).carry_out(edit rug)
  undone = Work.take_back(step).carry_out(edit rug)
  expect rug == step.before
  rug.take_back(undone)
  expect rug == edited
}

test "rows in a wool that was swapped out are settled, though they were woven again" {
  expect_to_settle(Loom.beni_ourain, 88)
}

test "swaps that were made out of order can be followed once an omission brings them together" {
  expect_swaps_ahead_to_hold(Loom.beni_ourain, each(265, 510))
}

test "following the chart doesn't finish a recolored repeat somewhere that it never sent her" {
  (loom, seed) = each((Loom.azilal, 80), (:drawn, 85), (:drawn, 859))
  expect_swaps_ahead_to_hold(loom, seed)
}

test "an added row isn't renamed because a swap makes a later row look like it" {
  expect_swaps_ahead_to_hold(Loom.azilal, 655)
}

test "a stand-in stands for the design's wool, even in a repeat where an echo had replaced that" {
  expect_stand_in_to_change_nothing(Loom.drawn, 1531)
}

test "a slip that a choice has pinned stays so, though the stand-in's rows came before their swap" {
  (loom, seed) = each((Loom.sampler, 156), (:azilal, 1845), (:beni_ourain, 4264), (:drawn, 6262))
  expect_either_order_in_session(loom, seed)
}
