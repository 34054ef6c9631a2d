// A whole repeat with one wool put for another is that repeat varied, however like another band its
// rows then are. The wool may be changed right across, or just inside the border.
import ./costs { Lead, Source, cheaper }
import ./mismatches { Mismatches }
import ./track { Track, Window }
import ./wool { Row, Wool }

// It's one departure, and costs less than any two. With another slip it still costs more than an
// added row, so a stripe doesn't draw her to a plain band. Doing the same in the band's next repeat
// costs little more.
const recoloring = 91
const recoloring_again = 2

pub data Recoloring { was: Wool, now: Wool }

pub fn between(charted: Row, woven: Row, border: Int) -> Recoloring? {
  first = charted.knots.common_prefix(woven.knots).size
  found = Recoloring { was: try charted.knots.get(first), now: woven.knots[first] }
  if found.gives(charted, woven, 0) or found.gives(charted, woven, border) { found } else { none }
}

fn Recoloring.gives(self, charted: Row, woven: Row, border: Int) -> Bool {
  for column, wool in charted.knots {
    is_changed = wool == @was and border <= column < charted.knots.size - border
    if woven.knots[column] != if is_changed { @now } else { wool } { return false }
  }

  true
}

// Whether the old wool is still in any of these rows, inside the border.
fn Recoloring.is_partial(self, rows: [Row], border: Int) -> Bool {
  rows.any(row => row.knots[border..row.knots.size - border].has(@was))
}

// A row that's one of the chart's recolored is no nearer to any other. Otherwise a motif that's
// nearly alike could take the place of a whole repeat.
pub fn least_mismatch(is_recolored: Bool) -> Int {
  if is_recolored { recoloring } else { 0 }
}

// A woven row is a line's own but for this `change`, if any. `cost` is for taking it as that line.
pub data Likeness { change: Recoloring?, cost: Int }

// Rows that have gone straight on from the start of a repeat to `line`, each as charted or with one
// `change`. `lead` is what they come to if the repeat is finished that way.
data Streak { line: Int, lead: Lead, change: Recoloring? = none }

// The streak with a row at its line, if that's as charted or has the streak's change.
fn Streak.with_row(self, likenesses: [Likeness]) -> Streak? {
  like = try (likenesses.first_where(it => it.change is none)
    else likenesses.first_where(it => @change is none or it.change == @change))
  lead = Lead { ..@lead.plus(like.cost), from: Source { ..@lead.from, rows: @lead.from.rows + 1 } }
  Streak { line: @line, lead, change: like.change else @change }
}

// The streaks that reach the row which is being aligned.
pub type Streaks {
  // For each line of the track, its band and how many lines come before it in its repeat.
  bands: List<Size>,
  offsets: List<Int>,
  border: Int,
  open: List<Streak> = [],
}

pub fn Streaks.new(track: Track) -> Streaks {
  repeats = track.lines.chunks_by(line => line.place.its_repeat())
  Streaks {
    bands: track.lines.map(line => line.place.band),
    offsets: repeats.flat_map(repeat => List.filled_by(repeat.size, offset => offset)),
    border: track.border,
  }
}

// Takes each streak on by a row. A new one begins only at a repeat that's charted next, whose lead
// comes `forward` at the `least` cost so far. If one could begin anywhere, finishing it could move
// the chart while she follows that.
pub fn Streaks.take_row(
  edit self,
  row: Row,
  forward: [Lead],
  least: Int,
  edit compared: Mismatches,
) {
  var next = @open.filter_map(it => @at_next_line(it))
  for line, lead in forward {
    if lead.cost == least and @offsets[line] == 0 {
      begun = Lead { ..lead.plus(recoloring), from: Source { ..lead.from, rows: 0 } }
      next.push(Streak { line, lead: begun })
    }
  }

  @open = next.filter_map(it => it.with_row(compared.likenesses(row, it.line)))
}

// A streak goes on into its band's next repeat, and no further.
fn Streaks.at_next_line(self, streak: Streak) -> Streak? {
  line = streak.line + 1
  if try @offsets.get(line) > 0 { return Streak { ..streak, line } }
  if @bands[line] != @bands[streak.line] { return none }
  Streak { ..streak, line, lead: streak.lead.plus(recoloring_again) }
}

// Gives a line the lead of a recolored repeat that's cheaper than its own. A streak is dropped if
// it ends a repeat without counting, or if its row is pinned to another `window`.
pub fn Streaks.offer(edit self, woven: [Row], window: Window, edit leads: List<Lead>) {
  for streak in replace(edit @open, []) {
    counts = @counts(streak, woven)
    if counts {
      leads[streak.line] = cheaper(leads[streak.line], streak.lead)
    }

    may_go_on = counts or not @ends_repeat(streak.line)
    if may_go_on and window.has(streak.line) { @open.push(streak) }
  }
}

// Whether it's a whole repeat recolored, up to the last of these rows. A repeat's first row counts
// too, or it would be taken for more of a plain band below.
fn Streaks.counts(self, streak: Streak, woven: [Row]) -> Bool {
  (change, offset) = (streak.change else return false, @offsets[streak.line])
  (offset == 0 or @ends_repeat(streak.line))
    and not change.is_partial(woven.last_items(offset + 1), @border)
}

fn Streaks.ends_repeat(self, line: Int) -> Bool { (@offsets.get(line + 1) else 0) == 0 }
