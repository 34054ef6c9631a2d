// Random sessions: what a change to the design, or its Undo, does to the cards and the choices.
import ./amendments { Accepted, Amendment, Departure }
import ./design { Band, Design, Leeway, Motif }
import ./editing
import ./helpers { cards_of }
import ./outlook
import ./pairing
import ./plan { Plan }
import ./rug { Rug }
import ./sessions { Loom, echoing_session, edit_at_random, make_move, random_edit }
import ./work { Work }

test "renaming a motif changes no card and no row ahead" (seed: Int) {
  set_time_limit(3m)
  var rug = each(Loom.all).rug(seed, woven: 3)
  for index, move in echoing_session(seed) {
    make_move(edit rug, move)
    if index % 4 != 3 { continue }
    var renamed = copy rug
    motif = Motif { ..rug.design.motifs[0], name: "Renamed" }
    renamed.redesign(editing.apply(rug.design, :set_motif(0, motif)))
    expect Plan(renamed).remaining_rows() == Plan(rug).remaining_rows()
    expect outlook.findings(renamed, Plan(renamed)) == outlook.findings(rug, Plan(rug))
  }
}

test "a change beyond the next band leaves the cards as the last choice did" (seed: Int) {
  set_time_limit(3m)
  var rug = each(Loom.all).rug(seed, woven: 3)
  for index, move in echoing_session(seed) {
    accepted = rug.accepted.size
    make_move(edit rug, move)
    if rug.accepted.size <= accepted { continue }
    var edited = copy rug
    edit_at_random(edit edited, seed +% index)
    near = rug.design.bands.slice(0, (Plan(rug).reached()?.band else 0) + 2) else continue
    is_beyond = edited.design.bands.starts_with(near)
      and near.all(band => edited.design.motifs[band.motif] == rug.design.motifs[band.motif])
    if is_beyond and edited.accepted == rug.accepted { expect cards_of(edited) == cards_of(rug) }
  }
}

test "however the design is changed, a choice that stands is for the rows it was" (seed: Int) {
  set_time_limit(6m)
  expect_choices_to_keep_their_rows(each(Loom.all), seed)
}

fn expect_choices_to_keep_their_rows(loom: Loom, seed: Int) {
  var rug = loom.rug(seed, woven: 3), has_lost_a_band = false
  for index, move in echoing_session(seed) {
    make_move(edit rug, move)
    ids = rug.design.bands.map(it => it.id)
    if index % 4 == 3 { edit_at_random(edit rug, seed +% index) }
    if not rug.design.bands.map(it => it.id).starts_with(ids) { has_lost_a_band = true }
    plan = Plan(rug)
    expect plan.steps.size == rug.woven.size

    // Compare sets its first row, or the gap before it, beside one of the rows that it changes. The
    // gap may be lower if a band has left its place, whose rows have to go somewhere.
    pairs = pairing.pairings(rug, plan)
    for accepted in rug.accepted {
      Departure { kind, band, first, changes, .. } = accepted.departure
      expect pairs.any(pair => {
        is_gap_lower = pair.index + 1 == first or (has_lost_a_band and pair.index < first)
        (pair.index == first or (kind == :omitted and is_gap_lower))
          and (pair.place.band, pair.place.row) == (band, changes[0].row)
      })
    }
  }
}

test "a band ahead that's lengthened and put back keeps its echoes" (seed: Int) {
  set_time_limit(3m)
  var rug = each(Loom.all).rug(seed, woven: 3)
  for move in echoing_session(seed)[..20] { make_move(edit rug, move) }
  plan = Plan(rug)
  for band in rug.design.bands.slice((plan.reached()?.band else 0) + 2, rug.design.bands.size)
      else [] {
    longer = [
      editing.with_repeats(band, band.most() + 1),
      Band { ..band, leeway: Leeway { least: 1, most: band.most() + 2 } },
    ]

    for changed in longer {
      var tried = copy rug
      tried.redesign(editing.apply(rug.design, :set_band(changed)))

      // The longer band may itself have brought two echoes into a clash.
      if tried.accepted != rug.accepted { continue }
      tried.redesign(copy rug.design)
      expect Plan(tried).remaining_rows() == plan.remaining_rows()
      expect tried.accepted == rug.accepted
    }
  }
}

// Whether a choice's bands are just as they were, and so is that of its last row, which for an
// omission is the one after the gap. Other bands may have come or gone.
fn is_untouched(accepted: Accepted, before: Rug, after: Design) -> Bool {
  plan = Plan(before)
  last = plan.lines[plan.steps[accepted.departure.end - 1]].place.band
  were = before.design.bands.map(it => it.id).filter(id => after.bands.any(it => it.id == id))
  are = after.bands.map(it => it.id).filter(id => were.has(id))
  (accepted.amendments.map(it => it.band) + [last]).all(band => {
    was = before.design.bands[band]
    now = after.bands.find(was) else return false
    were.find(was.id) == are.find(was.id) and after.rows_of(now) == before.design.rows_of(band)
  })
}

// For each choice, its woven rows and what it changes, in bands that are given by their ids.
fn choices_of(accepted: [Accepted], design: Design) -> List<(Int, Int, List<Amendment>)> {
  accepted.map(it => {
    amendments = it.amendments.map(one => Amendment { ..one, band: design.bands[one.band].id })
    (Int(it.departure.first), design.bands[it.departure.band].id, amendments)
  })
}

fn expect_choices_to_outlast_a_band(loom: Loom, seed: Int) {
  var rug = loom.rug(seed, woven: seed.floor_mod(30))
  for move in echoing_session(seed)[..20] { make_move(edit rug, move) }
  for band in rug.design.bands {
    design = editing.apply(rug.design, :remove_band(band.id)) catch _ { continue }
    var edited = copy rug
    edited.redesign(copy design)
    (untouched, left) = (rug.accepted.filter(it => is_untouched(it, rug, design)), edited.accepted)
    expect choices_of(untouched, rug.design).all(it => choices_of(left, design).has(it))

    // So too when the band is put back.
    var restored = copy edited
    restored.redesign(copy rug.design)
    expect choices_of(restored.accepted, rug.design) == choices_of(left, design)
  }
}

test "removing any band leaves each choice in other bands with those bands" (seed: Int) {
  set_time_limit(6m)
  expect_choices_to_outlast_a_band(each(Loom.all), seed)
}

test "a choice outlasts a band whose rows have no other place, or its own rows being out of line" {
  (loom, seed) = each((Loom.drawn, 177), (:drawn, 307), (:azilal, 1115), (:sampler, 1006))
  expect_choices_to_outlast_a_band(loom, seed)
}

test "whatever is done before Undo, it keeps the rows and each choice that it doesn't touch" (
  seed: Int,
) {
  set_time_limit(6m)
  var rug = each(Loom.all).rug(seed, woven: 3)
  for index, moves in echoing_session(seed).chunks(5) {
    design = editing.apply(rug.design, random_edit(rug.design, seed +% index)) catch _ { continue }
    step = Work.redesign(design).carry_out(edit rug)
    for move in moves { make_move(edit rug, move) }
    undone = Work.take_back(step).carry_out(edit rug)
    expect rug.woven == undone.before.woven
    expect not step.reopened().any(it => is_untouched(it, step.before, design))
    expect not undone.reopened().any(it => is_untouched(it, undone.before, rug.design))

    var redone = copy rug
    redone.take_back(undone)
    expect redone == undone.before
  }
}
