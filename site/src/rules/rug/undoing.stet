// Undo and Redo, each of which takes back a step.
part of rug

// A change, such as one to the design or its Undo: the rug as it was, and what the change left.
pub data Step {
  before: Rug,
  design_left: Design,
  choices_left: List<Accepted>,
  matches_left: List<Match>,
}

pub fn Step.new(take before: Rug, after: Rug) -> Step {
  Step {
    before,
    design_left: after.design,
    choices_left: after.accepted,
    matches_left: after.matches,
  }
}

pub fn Step.reopened(self) -> List<Accepted> {
  positions = @before.design.positions_in(@design_left)
  @before.accepted.filter(
    it => not (it.renumbered(positions) is some(same) and @choices_left.has(same))
  )
}

pub fn Step.ended(self) -> List<Match> {
  @before.matches.filter(it => not it.is_among(@matches_left))
}

// Goes back to the design that there was before a step. The choices and the reading go back with
// it, unless the woven rows or the choices have changed since, when they might no longer fit.
pub fn Rug.take_back(edit self, step: Step) {
  claim @woven == old @woven and @order == old @order
  claim if succeeds {
    @design == step.before.design and swaps.start_as(@swaps, step.before.swaps)
  }

  // The cards, the chart and the wool follow from the rug, so they're as they were too, unless a
  // swap has been made or removed.
  claim if old @woven == step.before.woven and old @accepted == step.choices_left {
    succeeds
      and self == Rug {
        ..step.before,
        order: @order,
        measured: @measured,
        is_rewoven: @is_rewoven,
        weighings: @weighings,
        swaps: @swaps,
        swaps_made: @swaps_made,
        matches: if old @matches == step.matches_left { step.before.matches } else { @matches },
        reading: if swaps.are_same(@swaps, step.before.swaps) {
          step.before.reading
        } else {
          @reading
        },
      }
  }

  // It loses no match that she has made since, and brings back none but those that the step ended.
  claim every it in old @matches { it.is_among(step.matches_left) or it.is_among(@matches) }
  claim every it in @matches { it.is_among(old @matches) or step.ended().has(it) }

  // It brings back no clash but one that was there, as in a rug from the first release.
  claim if clashes.are_compatible(old @design, old @accepted)
      and clashes.are_compatible(step.before.design, step.before.accepted) {
    clashes.are_compatible(@design, @accepted)
  }

  if @woven != step.before.woven or @accepted != step.choices_left {
    return @redesign(copy step.before.design, earlier_swaps: step.before.swaps)
  }

  @swaps = swaps.moved(@swaps, @design, step.before.design, step.before.swaps)
  (@design, @accepted) = (step.before.design, step.before.accepted)
  @reading = reading_with(step.before, @swaps)
  @matches = step.matches_back(@matches)
}

// Those that it ended come back. Any that she has made or released since stay so.
fn Step.matches_back(self, now: [Match]) -> List<Match> {
  if now == @matches_left { return @before.matches }
  @before.matches.filter(it => it.is_among(now) or not it.is_among(@matches_left))
    + now.filter(it => not it.is_among(@before.matches))
}

// How an earlier rug's rows are read, once swaps have been made and removed to leave these.
fn reading_with(take rug: Rug, now: [Swap]) -> Reading {
  claim if swaps.are_same(now, old rug.swaps) { result == old rug.reading }

  made = now.filter(swap => not rug.swaps.any(it => it.id == swap.id))
  for gone in rug.swaps.filter(swap => not now.any(it => it.id == swap.id)) {
    rug.remove_swap(gone.id)
  }

  if made.map(it => it.woven).min() is some(first) {
    rug.reading.truncate(max(first, amendments.end_of(rug.accepted)))
  }

  rug.reading
}
