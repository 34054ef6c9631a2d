import ./departures
import ./helpers { diamond, ground, hem, row, rows, rug_with, sampler, wave }
import ./slides
import ./wool { Row }

const blue_tip = [row("7I N 7I")] + diamond[1..]
const blue_top = blue_tip.reversed()
const middle = wave + wave + [ground, ground, ground] + wave.reversed() + wave.reversed()

fn offered_for(rug: Rug) -> List<Accepted> {
  plan = Plan(rug)
  offered(rug, plan, departures.find(rug, plan)[0])
}

fn choices_for(woven: [Row]) -> List<Choice> { offered_for(rug_with(woven)).map(it => it.choice) }

// Makes a choice for the only departure, and gives the rows that are then left to weave.
fn remaining_after(choice: Choice, take rug: Rug) -> List<Row> {
  rug.accept(offered_for(rug).first_where(it => it.choice == choice) else panic("not offered"))
  plan = Plan(rug)
  expect departures.find(rug, plan).is_empty()
  plan.remaining_rows()
}

test "a variation that's kept stays a one-off" {
  expect remaining_after(:keep, rug_with(hem + blue_tip)) == sampler().rows()[10..]
}

test "an echo at the far end is the mirror image of its departure" {
  expect remaining_after(:mirror, rug_with(hem + blue_tip))
    == diamond + middle + diamond + blue_top + hem.reversed()
}

test "an echo in every repeat is upside down in the flipped bands" {
  expect remaining_after(:always, rug_with(hem + blue_tip))
    == blue_tip + middle + blue_top + blue_top + hem.reversed()
}

test "an echo in every repeat joins the one on the loom, if it's in time" {
  varied = diamond[..3] + [row("4I CMNNNMC 4I")] + diamond[4..]
  expect remaining_after(:always, rug_with(hem + varied + diamond[..3])).starts_with(varied[3..])
  expect remaining_after(:always, rug_with(hem + varied + diamond[..4])).starts_with(diamond[4..])
}

test "a half-woven motif can be closed as it was opened" {
  expect remaining_after(:close, rug_with(hem + blue_tip[..3]))
    == blue_top[3..] + sampler().rows()[10..]
}

test "a shift that's kept is carried to the end of its motif, and no further" {
  shifted = rows("9I C 5I / 8I CMC 4I / 7I CMSMC 3I / 6I CMSSSMC 2I")
  expect remaining_after(:keep, rug_with(hem + shifted[..2]))
    == shifted[2..] + shifted[..3].reversed() + sampler().rows()[10..]
}

test "a shift that the weaver has come back from isn't carried" {
  woven = hem + rows("8I C 6I / 7I CMC 5I") + [diamond[2]]
  expect remaining_after(:keep, rug_with(woven)) == sampler().rows()[6..]
}

test "an echoed repeat lengthens the far end, and the flexible bands make room" {
  remaining = remaining_after(:mirror, rug_with([hem[0], hem[1], hem[1], hem[2]]))
  expect remaining.ends_with(diamond + [hem[2], hem[1], hem[1], hem[0]])
  expect remaining.size == 41
}

test "an echo in a flexible band stays last when that band is shortened" {
  varied = [row("5N 5S 5N"), wave[1]]
  rug = rug_with(hem + diamond + diamond + varied + wave, ordered: 10)
  expect remaining_after(:mirror, rug) == [ground] + varied.reversed() + sampler().rows()[28..]
}

test "an echo is offered only where it has somewhere to go" {
  expect choices_for(hem + blue_tip[..3]) == [:keep, :close, :mirror, :always]
  expect choices_for(hem + blue_tip) == [:keep, :mirror, :always]
  expect choices_for(sampler().rows()[..28] + blue_tip) == [:keep, :always]
  expect choices_for(sampler().rows()[..35] + blue_tip) == [:keep]
}

test "an echo at the far end can land in the motif that's on the loom" {
  woven = hem + diamond + blue_tip + middle + diamond[..6]
  expect remaining_after(:mirror, rug_with(woven)) == [blue_tip[0]] + diamond + hem.reversed()
  expect not choices_for(woven + [diamond[6]]).has(:mirror)
}

test "a motif with a spare row at one end still closes about its own middle" {
  (below, above) = each((0, 1), (1, 0))
  var motifs = sampler().motifs
  motifs[1].rows = List.filled(below, row("15I")) + diamond + List.filled(above, row("15I"))
  var rug = rug_with(hem + List.filled(below, row("15I")) + blue_tip[..3])
  rug.redesign(Design(15, motifs, sampler().bands))
  expect remaining_after(:close, rug).starts_with(blue_top[3..])
}

test "a departure within an echo's own band doesn't make that band longer" {
  (gold, olive) = (row("5N 5S 5N"), row("5T 5O 5T"))
  var rug = rug_with(hem + diamond + diamond + wave + [gold, wave[1], ground, ground, ground])
  rug.accept(offered_for(rug)[1])

  // The echo is in the first of the last two waves, and she varies that one again.
  rug.weave([olive, gold])
  rest = [wave[0]] + sampler().rows()[28..]
  expect remaining_after(:keep, rug) == [wave[1]] + rest
  expect remaining_after(:always, rug) == [olive] + rest
}

type Small = Int where 0 <= it <= 7

type Move =
  | follow(rows: Small)
  | repeat_rows(rows: Small)
  | skip_rows(rows: Small)
  | vary(column: Small, wool: wool.Wool)
  | shift(rows: Small)
  | choose(departure: Small, choice: Small)
  | reconsider(Small)
  | unpick(rows: Small)
  | measure(row_height: Small)

fn make_move(edit rug: Rug, move: Move) {
  plan = Plan(rug)
  ahead = plan.remaining_rows()
  match move {
    :follow(count) => rug.weave(ahead.first_items(count))
    :repeat_rows(count) => rug.weave(rug.woven.last_items(count / 2).list())
    :skip_rows(count) => rug.weave(ahead.first_items(count).last_items(1))
    :vary(column, new_wool) => {
      var varied = ahead.first() else return
      varied.knots[column] = new_wool
      rug.weave([varied])
    }
    :shift(count) => {
      slide = slides.Slide { from: 0, to: helpers.width, by: 1 }
      rug.weave(ahead.first_items(count).map(it => slide.apply(it)))
    }
    :choose(which, choice) => {
      departure = departures.find(rug, plan).first_items(which + 1).last() else return
      choices = offered(rug, plan, departure)
      rug.accept(choices[choice % choices.size])
    }
    :reconsider(which) => rug.reconsider(copy (rug.accepted.get(which) else return))
    :unpick(count) => rug.unpick(max(rug.woven.size - count, 0))
    :measure(height) => rug.measure(max(rug.woven.size, 1) * (7 + height))
  }
}

// Plays the moves, and then accepts whatever departures are left.
fn settled_rug(start: Int, moves: [Move], choice: Int) -> Rug {
  var rug = rug_with(sampler().rows()[..start])
  for move in moves.first_items(20) { make_move(edit rug, move) }
  for _ in 0..=rug.woven.size + 45 {
    if departures.find(rug, Plan(rug)).is_empty() { return rug }
    make_move(edit rug, :choose(0, choice))
  }

  panic("accepting the departures never settles them")
}

test "whatever has been done, following the chart finishes the rug as it says" (
  start: Small,
  moves: List<Move>,
  choice: Small,
) {
  var rug = settled_rug(start * 4, moves, choice)
  remaining = Plan(rug).remaining_rows()
  for index, next in remaining {
    rug.weave([next])
    plan = Plan(rug)
    expect departures.find(rug, plan).is_empty()
    expect plan.remaining_rows() == remaining[index + 1..]
  }
}

test "once its departures are accepted, the chart begins with just the woven rows" (
  start: Small,
  moves: List<Move>,
  choice: Small,
) {
  rug = settled_rug(start * 4, moves, choice)
  plan = Plan(rug)
  expect plan.lines.map(line => line.row) == rug.woven + plan.remaining_rows()
}
