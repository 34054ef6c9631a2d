// Finds which line of the chart each woven row stands for. Of all the paths along the track, it
// takes those that explain the rows with the fewest and the smallest departures.
import ./costs { Lead, Source, adding, cheaper, each_line_jumped, going_back, skipping, unpinning }
import ./mismatches { Mismatches }
import ./recolorings { Streaks }
import ./track { Shortcut, Track, Window }
import ./wool { Row }

// Each path has a line of the track for each woven row. There are several if the rows fit equally
// well in several ways, as when a plain band is followed by a motif that starts with a plain row.
pub fn best_paths(track: Track, woven: [Row]) -> List<List<Int>> {
  claim every path in result {
    path.size == if track.lines.is_empty() { 0 } else { woven.size }
  }

  if woven.is_empty() or track.lines.is_empty() { return [[]] }

  barred = barred_restarts(track)
  var compared = Mismatches(track, 0), streaks = Streaks(track)

  // `onward` has the lead that goes on from each line, if the row before stood for that.
  var onward = List.filled_by(track.lines.size, line => Lead { from: Source { line } })
  var sources = List<List<Source>>(), least = 0
  for index, row in woven {
    compared.move_to(track, index)
    var leads = leads_forward(track, onward, is_first: index == 0)
    streaks.take_row(row, leads, least, edit compared)
    add_leads_back(track, onward, barred, edit leads)
    for line, mismatch in compared.costs_of(row) {
      leads[line] = cheaper(leads[line].plus(mismatch), onward[line].plus(adding))
    }

    window = track.window_for(index)
    streaks.offer(woven[..=index], window, edit leads)
    sources.push(leads.map(lead => lead.from))
    least = go_on(leads, window, edit onward)
  }

  onward.filter(lead => lead.cost == least).map(end => trace_back(sources, end.from.line))
}

// Makes a row's leads the ones to go on from, and gives the least that any costs. Those that are
// outside its window break a pin.
fn go_on(leads: [Lead], window: Window, edit onward: List<Lead>) -> Int {
  var least = Int.max_value()
  for line, lead in leads {
    cost = if window.has(line) { lead.cost } else { lead.cost + unpinning }
    onward[line] = Lead { cost, strain: lead.strain, from: onward[line].from }
    least = min(least, cost)
  }

  least
}

// Comes to each line from an earlier one: straight on, by a shortcut, or by leaving lines out.
fn leads_forward(track: Track, onward: [Lead], is_first: Bool) -> List<Lead> {
  var leads = List.filled(onward.size, Lead {})
  var direct = if is_first { Lead { cost: 0 } } else { Lead {} }, skipped = Lead {}

  // The best leads that have taken a shortcut to the line `exit`. Of two that tie, the later is
  // kept. That leaves the bands before it shorter, which is how `fit` breaks a tie.
  var exit = 0, direct_exit = Lead {}, skipped_exit = Lead {}
  for line, shortcut in track.shortcuts {
    if line == exit {
      direct = cheaper(direct, replace(edit direct_exit, Lead {}))
      skipped = cheaper(skipped, replace(edit skipped_exit, Lead {}))
    }

    if shortcut is some(Shortcut { to, strain }) {
      exit = to
      direct_exit = cheaper(direct.strained(strain), direct_exit)
      skipped_exit = cheaper(skipped.strained(strain), skipped_exit)
    }

    leads[line] = cheaper(direct, skipped)
    skipped = cheaper(direct.plus(skipping), skipped).plus(each_line_jumped)
    direct = onward[line]
  }

  leads
}

// Comes to each line from itself or a later one in the same repeat of its motif.
fn add_leads_back(track: Track, onward: [Lead], barred: [Int?], edit leads: List<Lead>) {
  var back = Lead {}
  for line in reverse 0..onward.size {
    // To go back over an added row is to add it again, which is no likelier for its being accepted.
    jump = if track.is_added[line] { adding } else { each_line_jumped }
    back = cheaper(onward[line].plus(going_back), back).plus(jump)
    if barred[line] != back.from.line { leads[line] = cheaper(leads[line], back) }
    if line > 0 and not track.lines[line - 1].place.is_with(track.lines[line].place) {
      back = Lead {}
    }
  }
}

// For each line, the one from which there's no going back to it. A weaver who finishes a repeat and
// weaves the same again is in the next one, even if a choice has given that one other rows.
fn barred_restarts(track: Track) -> List<Int?> {
  var barred = List<Int?>.filled(track.lines.size, none), first = 0
  repeats = track.lines.chunks_by(line => line.place.its_repeat())
  for index, repeat in repeats {
    if repeats.get(index + 1) is some(next)
        and next[0].place.band == repeat[0].place.band
        and next.map(line => line.row) != repeat.map(line => line.row) {
      barred[first] = first + repeat.size - 1
    }

    first += repeat.size
  }

  barred
}

// The path that ends with the top row at the line `top`. `sources` has one for each row and line.
fn trace_back(sources: [List<Source>], top: Int) -> List<Int> {
  claim result.size == sources.size

  var path = List.filled(sources.size, 0), row = sources.size - 1, line = top
  while row >= 0 {
    source = sources[row][line]
    for below in 0..source.rows { path[row - below] = line - below }
    (row, line) = (row - source.rows, source.line)
  }

  path
}
