// A match gives a band as many repeats as were woven of its twin, which is lower in the rug. It's
// marked while it holds, and otherwise waits. rug/matching.stet has how one is made and how it
// ends.
import ./design { Design }
import ./plan { Plan }
import ./rug { Rug }
import ./shortening
import ./track { Span, Track }

// The bands are given by their ids, so that a match stays with them when the design changes.
// `repeats` is how many the twin was last read as having, and `above` is the position of a woven
// row that was above it. The rows go on being read that way for as long as no other is simpler.
// `first_above` is the lowest row that was above the twin when she matched it, which no later
// misreading moves. An older rug's matches don't have one.
pub data Match { band: Int, twin: Int, repeats: Int, above: Int, first_above: Int? = none }

// Whether one of these is for the same two bands.
pub fn Match.is_among(self, matches: [Match]) -> Bool {
  matches.any(it => it.band == @band and it.twin == @twin)
}

// Whether two lists have the same matches, however their rows were read.
pub spec fn are_same(first: [Match], second: [Match]) -> Bool {
  first.size == second.size
    and every at, it in first { it.band == second[at].band and it.twin == second[at].twin }
}

// A match, with its bands given by their positions in a design.
pub data Twins { band: Size, twin: Size, repeats: Int, above: Int }

// Whether these are a band and its lower twin, which the weaver has matched.
pub spec fn Twins.is_for(self, design: Design, matches: [Match]) -> Bool {
  @twin < @band < design.bands.size and @twin == design.twin_of(@band) and any it in matches {
    it.band == design.bands[@band].id and it.twin == design.bands[@twin].id
  }
}

// Whether a reading of the woven rows and these counts keep every one of the matches.
pub spec fn are_kept(matched: [Twins], track: Track, path: [Int], counts: [Int]) -> Bool {
  every it in matched {
    it.is_left(track, path)
      and counts.get(it.band) == it.repeats
      and counts.get(it.twin) == it.repeats
  }
}

// Whether these are all of the rug's matches, if this reading leaves any way to keep them all.
pub spec fn loses_none(matched: [Twins], rug: Rug, track: Track, path: [Int]) -> Bool {
  sought = twins_in(rug.design, rug.matches)
  every counts: List<Int> {
    if shortening.are_open(rug, track, path, counts) and are_kept(sought, track, path, counts) {
      matched == sought
    }
  }
}

spec fn Twins.is_left(self, track: Track, path: [Int]) -> Bool {
  step = path.get(@above) else return false
  line = track.lines.get(step) else return false
  line.place.band > @twin
}

// The matches whose bands are still twins in this design, and the same way round.
pub fn twins_in(design: Design, matches: [Match]) -> List<Twins> {
  claim every it in result { it.is_for(design, matches) }

  matches.filter_map(it => {
    band = try design.bands.find_where(other => other.id == it.band)
    twin = try lower_twin(design, band)
    if design.bands[twin].id != it.twin { return none }
    Twins { band, twin, repeats: it.repeats, above: it.above }
  })
}

pub fn lower_twin(design: Design, band: Int) -> Size? {
  twin = design.twin_of(band)
  if twin < band { twin } else { none }
}

pub fn Twins.as_match(self, design: Design) -> Match {
  Match {
    band: design.bands[@band].id,
    twin: design.bands[@twin].id,
    repeats: @repeats,
    above: @above,
  }
}

// Whether these leave a band free to have this many repeats.
pub fn allow(matched: [Twins], band: Int, repeats: Int) -> Bool {
  matched.all(it => (band != it.band and band != it.twin) or repeats == it.repeats)
}

// Whether they can all be kept if the woven rows take the lines in `path`.
pub fn can_hold(matched: [Twins], track: Track, path: [Int]) -> Bool {
  claim if result {
    every it in matched { it.is_left(track, path) }
  }

  claim every rug: Rug {
    every counts: List<Int> {
      if track.is_for(rug)
          and shortening.are_open(rug, track, path, counts)
          and are_kept(matched, track, path, counts) {
        result
      }
    }
  }

  if matched.is_empty() { return true }
  spans = track.spans(path)
  matched.all(it => it.can_hold(track, path, spans))
}

fn Twins.can_hold(self, track: Track, path: [Int], spans: [Span]) -> Bool {
  step = path.get(@above) else return false
  track.lines[step].place.band > @twin
    and spans[@twin].least <= @repeats <= spans[@twin].most
    and spans[@band].least <= @repeats <= spans[@band].most
}

// The most matches that any reading of the woven rows can keep. If the twin is now read as having
// other repeats, its match follows. The order has no say, so a measurement can't end a match.
pub fn holding(rug: Rug, track: Track, paths: [List<Int>]) -> List<Twins> {
  proved require track.is_for(rug)
  claim every it in result { it.is_for(rug.design, rug.matches) }
  claim every path in paths { loses_none(result, rug, track, path) }

  sought = twins_in(rug.design, rug.matches)
  if paths.any(path => can_hold(sought, track, path)) { return sought }
  ways = paths.map(path => {
    spans = track.spans(path)
    sought.filter_map(it => {
      followed = Twins { ..it, repeats: spans[it.twin].least, above: path.size - 1 }
      [it, followed].first_where(one => one.can_hold(track, path, spans))
    })
  })

  ways.min_by(way => {
    changed = way.filter(it => not sought.has(it))
    (-way.size, changed.count(it => not allow(sought, it.band, it.repeats)), changed.size)
  }) else []
}

// The match's mark in a plan, if it holds there.
pub fn Match.mark_in(self, plan: Plan, design: Design) -> Twins? {
  plan.matched.first_where(it => it.as_match(design).is_among([self]))
}

// The match with the reading that it has in this plan, if it's marked there.
pub fn Match.up_to_date(self, plan: Plan, design: Design) -> Match {
  mark = @mark_in(plan, design) else return self
  Match { ..self, repeats: mark.repeats, above: mark.above }
}
