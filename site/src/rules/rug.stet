// A rug on the loom: what was ordered, its design, the rows that have been woven, and the
// departures among them that the weaver has accepted. Matching, swapping, a new design and Undo
// each have a part in rug/, and the claims on the type cover those too.
import json { Json }
import ./amendments { Accepted, Departure }
import ./clashes
import ./departures
import ./design { Design }
import ./gauge { Gauge, Millimeters }
import ./matches { Match, Twins }
import ./meetings
import ./plan { Plan }
import ./readings { Reading }
import ./swaps { Spot, Swap }
import ./track { Track }
import ./weighings { Grams, Weighing }
import ./wool { Row, Wool }
import ./work { Work }
import ./yarn { Yarn }

part rug/matching, rug/redesigning, rug/swapping, rug/undoing

// This leaves room for a rug that overruns the longest design by half.
pub const max_woven = 1500

pub data Order { name: Text, length: Millimeters, planned: Gauge, yarn: Yarn = Yarn {} }

// `is_unpicked` says that the row which it was taken at has come out, even if she has woven that
// far again.
pub data Measurement { gauge: Gauge, is_unpicked: Bool }

pub type Rug {
  pub order: Order,
  pub readonly design: Design,
  pub readonly woven: List<Row> = [],

  // These two are brought up to date only when rows are added, so read them through `measurement`.
  measured: Gauge? = none,
  is_rewoven: Bool = false,

  pub readonly accepted: List<Accepted> = [],
  pub readonly reading: Reading = Reading(),
  pub readonly weighings: List<Weighing> = [],
  pub readonly swaps: List<Swap> = [],

  // No id is used twice, so that Undo can't take a new swap for one that has been removed.
  swaps_made: Size = 0,

  pub readonly matches: List<Match> = [],
}
  // Every woven row has the design's number of knots.
  claim wool.all_have_width(@woven, @design.width)
  claim @woven.size <= max_woven
  claim every it in @accepted { it.fits(@design) }
  // A departure is never carried forward once its rows have been unpicked.
  claim every it in @accepted { it.departure.end <= @woven.size }
  claim every it in @swaps { it.id < @swaps_made }
  // Woven rows never change unless they're unpicked. This covers any method that's added later.
  claim every method except [unpick] { @woven.starts_with(old @woven) }
  // Nor is a choice ever dropped, but by one of the ways that she can take it back.
  claim every method except [unpick, reconsider, redesign, take_back] {
    @accepted.starts_with(old @accepted)
  }
  // Only the tape and unpicking change the measurement, or what's said of its row.
  claim every method except [measure, unpick] {
    measurement_of(@measured, @is_rewoven, @woven.size)
      == measurement_of(old @measured, old @is_rewoven, old @woven.size)
  }
  // Only the scales and the knots that she ties change a weighing, so unpicking gives none back.
  claim every method except [weigh, weave] { @weighings == old @weighings }
  // A swap goes only if it's removed, and its wools never change.
  claim every method except [swap, remove_swap] { swaps.are_same(@swaps, old @swaps) }
  // Unpicking, measuring and choosing leave each swap with its row of the pattern.
  claim every method except [swap, remove_swap, weave, redesign, take_back] {
    @swaps.map(it => it.start) == (old @swaps).map(it => it.start)
  }
  // A match comes only from Match or Undo, and goes only if it's released or ended.
  claim every method except [match_band, release, settle_matches, unpick, take_back] {
    @matches == old @matches
  }
  // Nothing that's done to a rug brings two of its echoes into a clash. Undo has its own claim.
  claim every method except [take_back] {
    if clashes.are_compatible(old @design, old @accepted) {
      clashes.are_compatible(@design, @accepted)
    }
  }

pub Rug is Json { is_saved = true }

pub table Refusal | message: Str {
  wrong_width     | "Every row has to have the same number of knots."
  not_woven       | "Those rows have been unpicked."
  not_in_design   | "That part of the design has changed."
  loom_is_full    | "A rug can have up to 1,500 rows."
  same_wool       | "A wool can't stand in for itself."
  no_such_row     | "The rug doesn't have that row."
  under_a_choice  | "A swap has to start above every departure that you've accepted."
  no_lower_twin   | "That band has no twin lower in the rug."
  is_matched      | "That band is matched already."
  twin_not_left   | "A band can't be matched until you've woven a row above its twin."
  not_flexible    | "That band isn't flexible, so it can't be given its twin's repeats."
  outside_limits  | "That band's limits, under Design, don't allow as many repeats as its twin has."
  no_room         | "That band needs more repeats than its twin has, for its echoes or departures."
  woven_otherwise | "With what you've woven of that band, it can't have the same repeats as its twin."
}

// An echo is refused because it would spoil that of a departure which has been accepted.
pub data Clash { in_the_way: Accepted }

pub fn Rug.new(take order: Order, take design: Design) -> Rug {
  claim result.woven.is_empty() and result.accepted.is_empty()

  Rug { order, design }
}

// Adds all of the rows or none of them.
pub fn Rug.weave(edit self, rows: [Row]) {
  spec do_fit = every row in rows { row.knots.size == old @design.width }
  claim succeeds == (do_fit and old @woven.size + rows.size <= max_woven)
  claim if succeeds { @woven == old @woven + rows } else { identical(self, old self) }
  claim if succeeds {
    @weighings == (old @weighings).map(it => it.after_tying(rows))
  }

  if not wool.all_have_width(rows, @design.width) { fail Refusal.wrong_width }
  if @woven.size + rows.size > max_woven { fail Refusal.loom_is_full }
  if swaps.are_out_of_order(@swaps) {
    plan = Plan(self)
    gathered = swaps.gathered(@swaps, plan.spots(), @woven.size + rows.size)
    if gathered != @swaps {
      (@reading, @swaps) = (readings.pinned_to(self, plan, @woven.size), gathered)
    }
  }

  if readings.casts_doubt(self, rows) { @reading.doubt_top_row() }
  last = @measurement()
  (@measured, @is_rewoven) = (last?.gauge, last?.is_unpicked else false)
  @woven.extend(rows)
  @weighings = @weighings.map(it => it.after_tying(rows))
}

// Takes rows off the top, and leaves the first `kept` as they were.
pub fn Rug.unpick(edit self, kept: Size) {
  claim @woven == (old @woven)[..min(kept, old @woven.size)]
  claim every it in old @accepted { @accepted.has(it) == (it.departure.end <= kept) }

  // A match stays just if one of the rows that are kept was above its twin.
  claim matches.are_same(@matches, (old self).matches_below(kept))

  // A measurement stays while any row does.
  claim match old @measurement() {
    some(was) if kept > 0 => {
      @measurement() == Measurement { ..was, is_unpicked: was.is_unpicked or kept < was.gauge.rows }
    }
    else => @measurement() is none and @gauge() == @order.planned
  }

  @matches = @matches_below(kept)
  @woven.truncate(kept)
  @accepted.retain(it => it.departure.end <= kept)
  @reading.truncate(kept)
  @swaps = @swaps.map(it => Swap { ..it, woven: min(it.woven, kept) })
  @matches = @matches_up_to_date()
}

// Records the length of all the rows that are woven now.
pub fn Rug.measure(edit self, length: Millimeters) {
  claim if @woven.size > 0 { @gauge().rows == @woven.size and @gauge().length == length }
  claim @measurement()?.is_unpicked != true

  if @woven.size > 0 {
    (@measured, @is_rewoven) = (Gauge { rows: @woven.size, length }, false)
  }
}

// The last one, unless the loom has been emptied since.
pub fn Rug.measurement(self) -> Measurement? { measurement_of(@measured, @is_rewoven, @woven.size) }

fn measurement_of(measured: Gauge?, is_rewoven: Bool, woven: Int) -> Measurement? {
  gauge = try measured
  if woven == 0 {
    none
  } else {
    Measurement { gauge, is_unpicked: is_rewoven or gauge.rows > woven }
  }
}

// The rest of the rug is expected to grow as the measured part did.
pub fn Rug.gauge(self) -> Gauge { @measurement()?.gauge else @order.planned }

// Starts afresh with what she has of a wool now, or forgets it if that's none.
pub fn Rug.weigh(edit self, weighed: Wool, grams: Grams?) {
  claim identical(self, Rug { ..old self, weighings: @weighings })
  claim @weighing_of(weighed)
    == grams.map(it => Weighing { wool: weighed, grams: it, woven: @woven.size })
  claim every it in old @weighings { it.wool == weighed or @weighings.has(it) }

  @weighings.retain(it => it.wool != weighed)
  if grams is some(it) {
    @weighings.push(Weighing { wool: weighed, grams: it, woven: @woven.size })
  }
}

pub fn Rug.weighing_of(self, weighed: Wool) -> Weighing? {
  @weighings.first_where(it => it.wool == weighed)
}

pub fn Rug.accept(edit self, accepted: Accepted) {
  spec is_valid = accepted.fits(old @design) and accepted.departure.end <= old @woven.size
  spec is_clear = every earlier in old @accepted {
    not clashes.must_refuse(old @design, earlier, accepted)
  }

  claim succeeds == (is_valid and (accepted.choice == :keep or is_clear))
  claim if succeeds { @accepted == old @accepted + [accepted] } else { identical(self, old self) }

  if not accepted.fits(@design) { fail Refusal.not_in_design }
  if accepted.departure.end > @woven.size { fail Refusal.not_woven }
  if accepted.choice != :keep
      and @accepted.first_where(earlier => meetings.clash(@design, earlier, accepted))
        is some(earlier) {
    fail Clash { in_the_way: earlier }
  }

  plan = Plan(self)
  @reading = readings.before_accepting(self, plan, accepted)
  @accepted.push(accepted)
  @reading = readings.clear_of_echo(self, plan)
}

// Takes back a choice, so that its departure is found again.
pub fn Rug.reconsider(edit self, accepted: Accepted) {
  claim every it in old @accepted { @accepted.has(it) == (it != accepted) }

  @reading = readings.before_reconsidering(self, accepted)
  @accepted.retain(it => it != accepted)
}
