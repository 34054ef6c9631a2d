// What a new design does to the rug's swaps, its choices and its reading.
part of rug

// A choice stays with its bands, unless it no longer fits them or its rows can no longer be read as
// they were. `earlier_swaps` are those that there were when the rug last had this design.
pub fn Rug.redesign(edit self, take design: Design, earlier_swaps: [Swap] = []) {
  claim succeeds == (design.width == old @design.width)
  claim if succeeds { @design == design and swaps.start_as(@swaps, earlier_swaps) }

  if design.width != @design.width { fail Refusal.wrong_width }
  before = copy self
  positions = before.design.positions_in(design)
  @swaps = swaps.moved(@swaps, before.design, design, earlier_swaps)
  @accepted = before.choices_that_fit(design, positions)
  @design = design
  reread(edit self, before, positions)
}

// The choices as they are in a design where the bands have these positions. One is left out if its
// bands have been removed, moved, redrawn or cut too short, or if its echo has moved into a clash.
fn Rug.choices_that_fit(self, design: Design, positions: [Size?]) -> List<Accepted> {
  claim every it in result { it.fits(design) and it.departure.end <= @woven.size }
  claim if clashes.are_compatible(@design, @accepted) { clashes.are_compatible(design, result) }

  intact = List.filled_by(positions.size, band => is_intact(self, band, design, positions[band]))

  // Each choice that's kept, and what it was before its bands were renumbered.
  var kept = List<Accepted>(), sources = List<Accepted>()
  for index, was in @accepted {
    invariant sources.size == kept.size
    invariant every source in sources { @accepted[..index].has(source) }

    // Those that are kept clash under the new design only if they did under the old.
    invariant if clashes.are_compatible(@design, @accepted) { clashes.are_compatible(design, kept) }

    it = was.renumbered(positions) else continue
    if not it.fits(design) { continue }
    if not was.amendments.all(one => intact[one.band]) { continue }
    has_new_clash = List.filled_by(kept.size, at => at).any(at => {
      meetings.clash(design, kept[at], it) and not meetings.clash(@design, sources[at], was)
    })

    if not has_new_clash {
      kept.push(it)
      sources.push(was)
    }
  }

  kept
}

// A band may lose repeats, as long as it keeps room for those that are in use.
fn is_intact(rug: Rug, band: Size, after: Design, position: Size?) -> Bool {
  at = position else return false
  (was, now) = (rug.design.bands[band], after.bands[at])
  rug.design.rows_of(band) == after.rows_of(at)
    and (was.most() <= now.most() or Plan(rug).repeats_in_use(rug, band) <= now.most())
}

// Loosens the reading where the design has changed, and reopens each choice that this parts from
// its rows. That frees those rows too, so it goes round again.
fn reread(edit rug: Rug, before: Rug, positions: [Size?]) {
  changed = rug.design.first_change_from(before.design) else return
  is_resized = positions.get(changed) == some(changed)
  rug.reading.renumber(positions)
  loop {
    rug.reading.loosen(changed, rug.accepted, is_resized)
    lost = newly_misplaced(rug, before, positions)
    if lost.is_empty() { return }
    rug.accepted.retain(it => not lost.has(it))
  }
}

// A choice that didn't quite line up with its rows before isn't this change's doing.
fn newly_misplaced(rug: Rug, before: Rug, positions: [Size?]) -> List<Accepted> {
  found = misplaced(rug)
  if found.is_empty() { return [] }
  excused = misplaced(before).filter_map(it => it.renumbered(positions))
  found.filter(it => not excused.has(it))
}

// The choices whose own rows of the chart aren't the ones that their woven rows are read as.
fn misplaced(rug: Rug) -> List<Accepted> {
  if rug.accepted.is_empty() { return [] }
  plan = Plan(rug)
  worked = departures.worked_cells(rug, plan)
  var found = List<Accepted>()
  for index, accepted in rug.accepted {
    lowest = plan.cells.find_where(cell => cell.has_rows_of(index)) else continue
    highest = plan.cells.find_last_where(cell => cell.has_rows_of(index)) else lowest
    Departure { kind, first, end, .. } = accepted.departure

    // Rows that were woven for a band that has gone may have nowhere to be but among a choice's
    // own, or after its gap. The track keeps any others below that.
    is_in_place = worked.get(highest) is some(top)
      and worked[lowest].start <= first
      and (kind == :omitted or end <= top.start + top.count)
    if not is_in_place { found.push(accepted) }
  }

  found
}
