// How a match is made, and every way that it ends. It ends just if:
// - she releases it,
// - she unpicks every row above its twin (`matches_below`), or
// - an echo or a change to the design parts its bands, or leaves it worse off
//   (`matches_after_change`).
// Anything else that stops a match from holding leaves it to wait.
part of rug

// Gives the band with this id as many repeats as its twin has.
pub fn Rug.match_band(edit self, id: Int) {
  claim if succeeds { @releases_to(old self, id) } else { identical(self, old self) }

  // The twin keeps the repeats that it had, and the other matches are still marked.
  spec charted = Plan(old self)
  claim if succeeds {
    Plan(self).matched.last() is some(made)
      and Plan(self).matched == charted.matched + [made]
      and @design.bands[made.band].id == id
      and made.repeats == charted.counts[made.twin]
      and any step in charted.steps { charted.lines[step].place.band > made.twin }
  }

  band = @design.bands.find_where(it => it.id == id) else fail Refusal.not_in_design
  twin = matches.lower_twin(@design, band) else fail Refusal.no_lower_twin
  if @matches.any(it => it.band == id) { fail Refusal.is_matched }
  plan = Plan(self)
  if (plan.reached()?.band else 0) <= twin { fail Refusal.twin_not_left }

  made = Twins { band, twin, repeats: plan.counts[twin], above: @woven.size - 1 }
  limits = @design.bands[band]
  if not (limits.least() <= made.repeats <= limits.most()) {
    fail if limits.leeway is none { Refusal.not_flexible } else { Refusal.outside_limits }
  }

  if made.repeats < Track(self).stretches[band].least { fail Refusal.no_room }

  // Her top rows may fit the match in another reading than the one that's charted now.
  first_above = plan.steps.find_where(step => plan.lines[step].place.band > twin)
  tried = Rug { ..self, matches: @matches + [Match { ..made.as_match(@design), first_above }] }
  if Plan(tried).matched != plan.matched + [made] { fail Refusal.woven_otherwise }
  @matches = tried.matches
}

pub fn Rug.release(edit self, id: Int) {
  claim (old self).releases_to(self, id)

  @matches.retain(it => it.band != id)
}

// Whether another rug is just this one without the match of the band that has this id.
pub spec fn Rug.releases_to(self, other: Rug, id: Int) -> Bool {
  other == Rug { ..self, matches: other.matches }
    and other.matches == @matches.filter(it => it.band != id)
}

// Ends the matches that some work has just cost the rug, and brings the others up to date.
pub fn Rug.settle_matches(edit self, work: Work, before: Rug) {
  claim identical(self, Rug { ..old self, matches: @matches })
  claim every it in @matches { it.is_among(old @matches) }
  claim work is :echo(_, _) | :redesign(_) | :take_back(_)
    or matches.are_same(@matches, old @matches)

  match work {
    :echo(_, _) | :redesign(_) => @matches = @matches_after_change([before])
    :take_back(step) => @matches = @matches_after_change([before, step.before])
    :weave(_) | :swap(_, _, _) | :remove_swap(_) | :keep(_) | :reconsider(_) => {
      @matches = @matches_up_to_date()
    }

    // These change neither the rows nor what they're aligned with.
    :measure(_) | :set_order(_) | :weigh(_, _) | :match_band(_) | :release(_) => {}
  }
}

// Each match as the rows are read now. One that doesn't hold is left to wait.
fn Rug.matches_up_to_date(self) -> List<Match> {
  claim matches.are_same(result, @matches)

  if @matches.is_empty() { return [] }
  plan = Plan(self)
  @matches.map(it => it.up_to_date(plan, @design))
}

// The matches that have one of the first `kept` rows above their twin. It goes by how the rows are
// read now, since afterward a plain twin's last row might pass for the first of the next band. But
// rows that were enough to make a match are enough to keep it, however later ones had them read.
fn Rug.matches_below(self, kept: Size) -> List<Match> {
  spec charted = Plan(self)
  claim every it in @matches {
    if it.first_above is some(row) and 0 <= row < kept { it.is_among(result) }
  }

  claim every it in result {
    any was in @matches {
      was.is_among([it])
        and ((was.first_above is some(first) and 0 <= first < kept)
          or any twins in matches.twins_in(@design, [was]) {
            any row, step in charted.steps {
              row < kept and charted.lines[step].place.band > twins.twin
            }
          })
    }
  }

  if @matches.is_empty() { return [] }
  plan = Plan(self)
  @matches
    .filter(it => outlasts(it, kept, plan, @design))
    .map(it => Match { ..it, first_above: it.first_above.map(row => min(row, kept - 1)) })
}

// Whether one of the first `kept` rows is above the twin, or was when she matched it. A match that
// waits may do so because the rows are misread, so then it goes by the second if it can.
fn outlasts(made: Match, kept: Size, plan: Plan, design: Design) -> Bool {
  if made.first_above is some(row) {
    if 0 <= row < kept { return true }
    if made.mark_in(plan, design) is none { return false }
  }

  top = plan.steps.first_items(kept).last() else return false
  matches.twins_in(design, [made]).any(it => it.twin < plan.lines[top].place.band)
}

// The matches that an echo or a change to the design leaves. One that's no longer marked stays only
// if it has its twin, and stands no worse than it did in one of the `earlier` rugs.
fn Rug.matches_after_change(self, earlier: [Rug]) -> List<Match> {
  claim every it in result { it.is_among(@matches) }

  if @matches.is_empty() { return [] }
  plan = Plan(self)
  plans = if plan.matched.size < @matches.size { earlier.map(it => Plan(it)) } else { [] }
  left = @matches.filter(it => {
    now = @standing_of(it, plan)
    if now is :marked | :parted { return now == :marked }
    for index, was in plans {
      rug = earlier[index]
      if it.is_among(rug.matches) and Int(rug.standing_of(it, was)) <= Int(now) { return true }
    }

    false
  })

  left.map(it => it.up_to_date(plan, @design))
}

// These go from worst to best. A match is `parted` if it isn't for a band and its twin, and
// `ruled_out` if its band's limits or echoes wouldn't let it hold, whatever was woven.
type Standing = parted | ruled_out | waiting | marked

fn Rug.standing_of(self, made: Match, plan: Plan) -> Standing {
  if made.mark_in(plan, @design) is not none { return :marked }
  [twins] = matches.twins_in(@design, [made]) else return :parted
  stretch = Track(self).stretches[twins.band]
  if stretch.least <= made.repeats <= stretch.most { :waiting } else { :ruled_out }
}
