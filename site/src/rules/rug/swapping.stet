// Making and removing a swap, and where one starts if its rows are woven already.
part of rug

// Puts a stand-in for a wool, from the row at position `first` of the finished rug.
pub fn Rug.swap(edit self, replaced: Wool, stand_in: Wool, first: Int) {
  claim identical(self, Rug {
    ..old self,
    swaps: @swaps,
    swaps_made: @swaps_made,
    reading: @reading,
  })

  claim if fails { identical(self, old self) }
  claim if succeeds {
    replaced != stand_in and every it in @accepted { it.departure.end <= first }
  }

  claim if succeeds {
    @swaps.last() is some(made)
      and @swaps == old @swaps + [made]
      and made.wool == replaced
      and made.stand_in == stand_in
  }

  if replaced == stand_in { fail Refusal.same_wool }
  spots = Plan(self).spots()
  start = spots.get(first) else fail Refusal.no_such_row
  if first < amendments.end_of(@accepted) { fail Refusal.under_a_choice }
  woven = min(first, @woven.size)
  made = Swap { id: @swaps_made, wool: replaced, stand_in, start, woven }
  settled = if first < @woven.size {
    @late_start(made, spots)
  } else {
    Start { spot: start, reading: @reading }
  }

  @swaps_made += 1
  @swaps.push(Swap { ..made, start: settled.spot })
  @reading = settled.reading
}

pub fn Rug.remove_swap(edit self, id: Size) {
  claim identical(self, Rug { ..old self, swaps: @swaps, reading: @reading })
  claim @swaps == (old @swaps).filter(it => it.id != id)

  @reading = readings.before_unswapping(self, id)
  @swaps.retain(it => it.id != id)
}

// A swap's row of the pattern, and how the woven rows are read once it's made.
data Start { spot: Spot, reading: Reading }

// The rug as it may have been just before a swap's first row was woven.
data Past { rug: Rug, plan: Plan }

// The start for a swap at a woven row. Rows in the stand-in may have been misread, and have drawn
// those below them out of place, so `as_read` can't be trusted for it.
fn Rug.late_start(self, made: Swap, as_read: [Spot]) -> Start {
  require made.id == @swaps_made

  first = made.woven
  pasts = @pasts_before(first)
  if start_as_if_first(made, pasts, @woven[first..]) is some(start) { return start }

  var lowest = swaps.just_above(as_read[..first])
  for past in pasts {
    lowest = min(lowest, swaps.just_above(past.plan.spots()[..first]))
  }

  start_by_rereading(copy self, Swap { ..made, start: lowest })
}

// Where the swap would have started if she had made it in time, so long as the rows that she wove
// `since` are just what it would have charted. Of several, it's the one that leaves fewest cards.
fn start_as_if_first(made: Swap, pasts: [Past], since: [Row]) -> Start? {
  fitting = pasts.filter_map(past => {
    spot = try past.plan.spots().get(made.woven)
    charted = past.plan.with_swap(Swap { ..made, start: spot }).remaining_rows()
    if not charted.starts_with(since) { return none }
    (Start { spot, reading: past.rug.reading }, departures.find(past.rug, past.plan).size)
  })

  fitting.min_by(((_, cards)) => cards)?.0
}

// She didn't just follow the swapped chart. So the rows are read afresh with a `trial` of the swap,
// just above the row below, and that says which row of the pattern it starts at.
fn start_by_rereading(take rug: Rug, trial: Swap) -> Start {
  require trial.id == rug.swaps_made

  first = trial.woven
  rug.swaps_made += 1
  rug.swaps.push(trial)
  rug.reading.truncate(first)
  plan = Plan(rug)
  Start { spot: plan.spots()[first], reading: readings.pinned_to(rug, plan, first + 1) }
}

// If she has made a choice since the row at position `first`, that may have pinned the rows below
// it to a misreading. So then the rug is tried without those pins too.
fn Rug.pasts_before(self, first: Size) -> List<Past> {
  pinned = @before_row(first)
  var rugs: List<Rug> = [pinned]
  if @reading.woven > first {
    var unpinned = copy pinned
    unpinned.reading.unpin_from(0, @accepted)
    rugs.push(unpinned)
  }

  rugs.map(rug => Past { rug, plan: Plan(rug) })
}

// The rug before the row at position `first` was woven, and before any from there up could cast
// doubt on the top row.
fn Rug.before_row(self, first: Size) -> Rug {
  require first <= @woven.size and @accepted.all(it => it.departure.end <= first)

  var early = Rug { ..self, woven: @woven[..first] }
  early.reading.truncate(first)
  chosen = early.reading.woven
  if amendments.end_of(@accepted) > chosen { return early }
  var trusted = Rug { ..early, woven: @woven[..chosen] }
  trusted.reading.trust_top_row()
  if not readings.casts_doubt(trusted, @woven[chosen..first]) { early.reading = trusted.reading }
  early
}
