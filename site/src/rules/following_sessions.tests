// Random sessions: whatever she has done, the chart holds still while she follows it.
import ./departures
import ./helpers { cards_of, expect_to_hold_still }
import ./plan { Plan }
import ./sessions {
  Loom, Move, Small, backtracking_session, echoing_session, make_move, settled_rug,
}

test "whatever has been done, following the chart finishes the rug as it says" (
  seed: Int,
  start: Small,
  moves: List<Move>,
  choice: Small,
) {
  set_time_limit(6m)
  var rug = settled_rug(each(Loom.all).rug(seed, woven: start * 4), moves, choice)
  remaining = Plan(rug).remaining_rows()
  for index, next in remaining {
    rug.weave([next])
    plan = Plan(rug)
    expect departures.find(rug, plan).is_empty()
    expect plan.remaining_rows() == remaining[index + 1..]
  }
}

test "once its departures are accepted, the chart begins with just the woven rows" (
  seed: Int,
  start: Small,
  moves: List<Move>,
  choice: Small,
) {
  set_time_limit(3m)
  rug = settled_rug(each(Loom.all).rug(seed, woven: start * 4), moves, choice)
  plan = Plan(rug)
  expect plan.lines.map(line => line.row) == rug.woven + plan.remaining_rows()
}

// Each of these is quick, and it takes hundreds to come upon neighbors that are hard to tell apart.
test "the chart of a drawn design holds still while it's followed" {
  set_time_limit(3m)
  expect_to_hold_still(Loom.drawn.rug(each(0..1300)))
}

test "rows that she was to weave again can be followed after any choice" (seed: Int) {
  set_time_limit(6m)
  var rug = each(Loom.all).rug(seed, woven: 3)
  for move in backtracking_session(seed) {
    make_move(edit rug, move)
    plan = Plan(rug)
    if plan.owed.is_empty() { continue }
    var followed = copy rug
    followed.weave(plan.remaining_rows().first_items(plan.owed.size + 1))
    expect followed.woven + Plan(followed).remaining_rows() == rug.woven + plan.remaining_rows()
    expect cards_of(followed).map(it => it.0) == cards_of(rug).map(it => it.0)
  }
}

test "the chart holds still while it's followed with cards open, and no card is added" (seed: Int) {
  set_time_limit(6m)
  var rug = each(Loom.all).rug(seed, woven: 3)
  for move in echoing_session(seed) {
    make_move(edit rug, move)
    if not (move is :choose(_, _) | :reconsider(_)) { continue }
    (remaining, cards) = (Plan(rug).remaining_rows(), cards_of(rug).size)
    var followed = copy rug
    for index, next in remaining.first_items(2) {
      followed.weave([next])
      plan = Plan(followed)
      expect plan.remaining_rows() == remaining[index + 1..]
      expect departures.find(followed, plan).size <= cards
    }
  }
}
