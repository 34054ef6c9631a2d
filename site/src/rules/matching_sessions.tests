// Random sessions, with bands matched as they go.
import random
import ./choices { offered }
import ./departures
import ./helpers { card_of, cards_of, follow, matches_of }
import ./plan { Plan }
import ./rug { Clash, Refusal, Rug }
import ./sessions {
  Loom, Move, accept, backtracking_session, edit_at_random, make_move, settled_rug, swap_at_random,
}
import ./work { Work }

// The order is off, so that the bands wouldn't have their twins' repeats anyway.
fn begun_rug(loom: Loom, seed: Int) -> Rug {
  var rng = random.new(seed), rug = loom.rug(seed)
  rows = rug.design.rows().size
  rug.order.length = (6 + rng.below(9)) * rows
  follow(edit rug, rng.below(rows * 2 / 3 + 1))
  rug.order.length = (6 + rng.below(9)) * rows
  rug
}

fn match_all(edit rug: Rug) {
  for id in rug.design.bands.map(it => it.id) {
    _ = Work.match_band(id).carry_out(edit rug) catch Refusal(_) { continue }
  }
}

// Makes a move, and now and then swaps a wool or matches every band that it can.
fn play(edit rug: Rug, move: Move, seed: Int) {
  var rng = random.new(seed)
  match rng.below(12) {
    0..=2 => match_all(edit rug)
    3 => _ = swap_at_random(edit rug, rug.woven.size - rng.below(3), seed)
    else => {}
  }

  make_move(edit rug, move)
}

fn played_rug(loom: Loom, seed: Int) -> Rug {
  var rug = begun_rug(loom, seed)
  for index, move in backtracking_session(seed)[..seed.floor_mod(16)] {
    play(edit rug, move, seed +% index)
  }

  rug
}

// Each repeat of a band has one cell for its motif's first row.
fn repeats_in_chart(plan: Plan, band: Int) -> Int {
  plan.cells.count(cell => cell.place.band == band and cell.place.row == 0)
}

fn expect_marks_to_be_true(loom: Loom, seed: Int) {
  var rug = begun_rug(loom, seed)
  for index, move in backtracking_session(seed)[..16] {
    if index % 5 == 4 { edit_at_random(edit rug, seed -% index) }
    play(edit rug, move, seed +% index)
    plan = Plan(rug)
    expect rug.matches.all(it => it.up_to_date(plan, rug.design) == it)
    for it in plan.matched {
      expect repeats_in_chart(plan, it.band) == repeats_in_chart(plan, rug.design.twin_of(it.band))
    }

    var ordered = copy rug
    ordered.order.length = [10, 20_000][index % 2]
    expect Plan(ordered).matched == plan.matched
  }
}

test "whatever is done, a band that's marked has its twin's repeats, at any order" (seed: Int) {
  set_time_limit(6m)
  expect_marks_to_be_true(each(Loom.all), seed)
}

fn expect_match_and_release(loom: Loom, seed: Int) {
  rug = played_rug(loom, seed)
  plan = Plan(rug)
  for index, band in rug.design.bands {
    (twin, span) = (rug.design.twin_of(index), plan.spans[index])
    is_possible = twin < index
      and twin < (plan.reached()?.band else 0)
      and span.least <= plan.counts[twin] <= span.most
      and not rug.matches.any(it => it.band == band.id)
    var tried = copy rug
    _ = Work.match_band(band.id).carry_out(edit tried) catch Refusal(_) {
      expect not is_possible
      continue
    }

    expect matches_of(tried) == matches_of(rug) + [(index + 1, twin + 1, plan.counts[twin])]
    _ = Work.release(band.id).carry_out(edit tried)
    expect tried == rug
  }
}

test "a band that can have its twin's repeats is given them, and Release puts all back" (
  seed: Int,
) {
  set_time_limit(6m)
  expect_match_and_release(each(Loom.all), seed)
}

fn expect_to_be_followed(take rug: Rug, rows_at_once: Size) {
  match_all(edit rug)
  (matched, cards) = (matches_of(rug), cards_of(rug).size)
  finished = rug.woven + Plan(rug).remaining_rows()
  for rows in finished[rug.woven.size..].chunks(rows_at_once) {
    _ = Work.weave(rows).carry_out(edit rug)
    expect matches_of(rug) == matched and rug.woven + Plan(rug).remaining_rows() == finished
  }

  expect cards_of(rug).size <= cards
}

// A match that waits is released, since following the chart may bring it back.
fn settled(loom: Loom, seed: Int) -> Rug {
  var rug = settled_rug(played_rug(loom, seed), [], choice: seed.floor_mod(4))
  plan = Plan(rug)
  for waiting in rug.matches.filter(it => it.mark_in(plan, rug.design) is none) {
    _ = Work.release(waiting.band).carry_out(edit rug)
  }

  rug
}

test "following the chart ends no match, and doesn't move the chart" (seed: Int) {
  set_time_limit(6m)
  expect_to_be_followed(settled(each(Loom.all), seed), 7)
}

test "the chart of a drawn design holds still while it's followed with its bands matched" {
  set_time_limit(6m)
  expect_to_be_followed(begun_rug(:drawn, each(0..1300)), 1)
}

test "a row that was above the twin isn't later read into it, to come nearer to the order" {
  expect_to_be_followed(begun_rug(:drawn, 6727), 1)
}

fn expect_choices_to_hold(loom: Loom, seed: Int) {
  var rug = played_rug(loom, seed)
  match_all(edit rug)
  plan = Plan(rug)
  found = departures.find(rug, plan)
  for departure in found.last_items(3) {
    for offer in offered(rug, plan, departure) {
      var decided = copy rug
      accept(edit decided, offer) catch Clash(_) { continue }
      expect cards_of(decided) == found.filter(it => it != departure).map(card_of)
      if offer.choice == :keep { expect matches_of(decided) == matches_of(rug) }
    }
  }

  matched = matches_of(rug)
  _ = swap_at_random(edit rug, rug.woven.size, seed)
  expect matches_of(rug) == matched
}

test "a choice changes no other card, and neither Keep nor a swap ahead ends a match" (seed: Int) {
  set_time_limit(6m)
  expect_choices_to_hold(each(Loom.all), seed)
}

fn expect_to_outlast_slips(loom: Loom, seed: Int) {
  var rug = settled(loom, seed)
  match_all(edit rug)
  (kept, matched) = (rug.woven.size, matches_of(rug).map(it => it.0))
  var slipped = copy rug
  for move in backtracking_session(seed +% 1)[..8] {
    if move is not :choose(_, _) | :reconsider(_) | :unpick(_) { make_move(edit slipped, move) }
  }

  for row in slipped.woven[kept..] { _ = Work.weave([row]).carry_out(edit rug) }
  rug.unpick(kept)
  expect matches_of(rug).map(it => it.0) == matched
}

test "whatever rows are woven, unpicking them leaves the same bands matched" (seed: Int) {
  set_time_limit(6m)
  expect_to_outlast_slips(each(Loom.all), seed)
}

test "a match outlasts a slip that has the rows below it read into its twin" {
  (loom, seed) = each((Loom.sampler, 100), (:sampler, 233), (:azilal, 706), (:beni_ourain, 1145))
  expect_to_outlast_slips(loom, seed)
}

fn expect_undo_to_hold(loom: Loom, seed: Int) {
  var rug = played_rug(loom, seed)
  match_all(edit rug)
  var edited = copy rug
  edit_at_random(edit edited, seed)
  step = Work.redesign(edited.design).carry_out(edit rug)
  edited = copy rug
  undone = Work.take_back(step).carry_out(edit rug)
  expect rug == step.before
  _ = Work.take_back(undone).carry_out(edit rug)
  expect rug == edited
}

test "Undo and Redo put back the matches, whatever the change" (seed: Int) {
  set_time_limit(6m)
  expect_undo_to_hold(each(Loom.all), seed)
}
