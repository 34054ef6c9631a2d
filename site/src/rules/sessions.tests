// Makes random sessions at the loom: weaving, slipping, choosing, measuring and unpicking. The
// tests that play them are in the files whose names end in _sessions.
import random
import ./amendments { Accepted }
import ./choices { offered }
import ./departures
import ./design { Band, Design, Leeway, Motif }
import ./editing { Edit }
import ./helpers { rug_for, sampler }
import ./patterns { Pattern }
import ./plan { Plan }
import ./rug { Clash, Rug }
import ./slides
import ./wool { Wool }
import ./work { Work }

// A drawn design takes all of its rows from a few, so its neighboring bands often share some.
pub type Loom = sampler | azilal | beni_ourain | drawn

const shared_rows = helpers.rows("15I / 15R / 7I C 7I / 6I CMC 6I / 5N 5T 5N / 2I 3M 5I 3M 2I")

fn drawn_design(seed: Int) -> Design {
  var rng = random.new(seed)
  motifs = List.filled_by(1 + rng.below(4), index => Motif {
    name: "Motif {index}",
    rows: List.filled_by(1 + rng.below(5), _ => shared_rows[rng.below(shared_rows.size)]),
  })

  bands = List.filled_by(1 + rng.below(7), id => {
    repeats = 1 + rng.below(4)
    leeway = Leeway { least: 1 + rng.below(repeats), most: repeats + rng.below(4) }
    Band {
      id,
      motif: rng.below(motifs.size),
      repeats,
      is_flipped: rng.below(2) == 0,
      leeway: if rng.below(2) == 0 { leeway } else { none },
    }
  })

  Design(helpers.width, motifs, bands) catch flaw { panic("{flaw.message}") }
}

// A rug that's ordered as long as its design, with its first rows woven as they were designed.
pub fn Loom.rug(self, seed: Int, woven: Int = 0) -> Rug {
  design = match self {
    :sampler => sampler()
    :azilal => Pattern.azilal.design(helpers.width)
    :beni_ourain => Pattern.beni_ourain.design(helpers.width)
    :drawn => drawn_design(seed)
  }

  var rug = rug_for(design)
  rug.weave(design.rows().first_items(woven)) catch refusal { panic("{refusal.message}") }
  rug
}

pub type Small = Int where 0 <= it <= 7

pub type Move =
  | follow(rows: Small)
  | repeat_rows(rows: Small)
  | skip_rows(rows: Small)
  | vary(column: Small, wool: Wool)
  | recolor(rows: Small, wool: Wool)
  | shift(rows: Small)
  | choose(departure: Small, choice: Small)
  | reconsider(Small)
  | unpick(rows: Small)
  | measure(row_height: Small)
  | go_back(rows: Small, again: Small)
  | add_row(Small)

// Makes a move by the way that the page would.
pub fn make_move(edit rug: Rug, move: Move) {
  plan = Plan(rug)
  ahead = plan.remaining_rows()
  work: Work = match move {
    :follow(count) => :weave(ahead.first_items(count))
    :repeat_rows(count) => :weave(rug.woven.last_items(count / 2))
    :go_back(count, again) => :weave(rug.woven.last_items(count).first_items(1 + again / 3))
    :add_row(which) => :weave([shared_rows[which % shared_rows.size]])
    :skip_rows(count) => :weave(ahead.first_items(count).last_items(1))
    :vary(column, new_wool) => {
      var varied = ahead.first() else return
      varied.knots[column] = new_wool
      :weave([varied])
    }
    :recolor(count, new_wool) => {
      was = ahead.first()?.knots[0] else return
      :weave(helpers.recolored(ahead.first_items(count), was, new_wool))
    }
    :shift(count) => {
      slide = slides.Slide { from: 0, to: helpers.width, by: 1 }
      :weave(ahead.first_items(count).map(it => slide.apply(it)))
    }
    :choose(which, choice) => {
      departure = departures.find(rug, plan).first_items(which + 1).last() else return
      offers = offered(rug, plan, departure)
      return accept(edit rug, offers[choice % offers.size]) catch Clash(_) {
        accept(edit rug, offers[0])
      }
    }
    :reconsider(which) => :reconsider(rug.accepted.get(which) else return)
    :unpick(count) => return rug.unpick(max(rug.woven.size - count, 0))
    :measure(height) => :measure(max(rug.woven.size, 1) * (7 + height))
  }

  _ = work.carry_out(edit rug)
}

// Only an echo can end a match, so the page has other work for Keep.
pub fn accept(edit rug: Rug, offer: Accepted) {
  work: Work = if offer.choice == :keep { :keep(offer) } else { :echo(offer, rug) }
  _ = work.carry_out(edit rug)
}

// Plays the moves, and then accepts whatever departures are left.
pub fn settled_rug(take rug: Rug, moves: [Move], choice: Int) -> Rug {
  for move in moves.first_items(20) { make_move(edit rug, move) }
  for _ in 0..=rug.woven.size + rug.design.rows().size {
    if departures.find(rug, Plan(rug)).is_empty() { return rug }
    make_move(edit rug, :choose(0, choice))
  }

  panic("accepting the departures never settles them")
}

// Generated lists of moves are mostly short, so these are drawn to keep many departures open.
pub fn random_session(seed: Int) -> List<Move> {
  var rng = random.new(seed)
  List.filled_by(40, _ => {
    (first, second) = (rng.below(8), rng.below(8))
    new_wool = [Wool.olive, :walnut][rng.below(2)]
    match rng.below(20) {
      0..=3 => :follow(first)
      4 => :repeat_rows(first)
      5 => :skip_rows(first / 2)
      6..=7 => :vary(first, new_wool)
      8..=10 => :recolor(first, new_wool)
      11 => :shift(first / 2)
      12..=15 => :choose(first / 2, second)
      16..=17 => :reconsider(first / 2)
      18 => :unpick(first / 2)
      else => :measure(first)
    }
  })
}

// In these the weaver often goes back over rows, and stops partway through weaving them again.
pub fn backtracking_session(seed: Int) -> List<Move> {
  var rng = random.new(seed)
  random_session(seed)
    .flat_map(move => match rng.below(8) {
      0 => [move, Move.go_back(rows: rng.below(8), again: rng.below(8))].list()
      1 => [move, Move.repeat_rows(rng.below(8))].list()
      2 => [move, Move.add_row(rng.below(8))].list()
      else => [move].list()
    })
    .first_items(40)
    .list()
}

// Echoes are likeliest to meet if they come from the first bands, and if few are only kept.
pub fn echoing_session(seed: Int) -> List<Move> {
  random_session(seed).map(move => match move {
    :follow(count) => Move.follow(count / 2)
    :choose(which, choice) => :choose(which, max(choice, 1))
    else => move
  })
}

// One of the changes that the Design tab can make.
pub fn random_edit(design: Design, seed: Int) -> Edit {
  var rng = random.new(seed)
  band = design.bands[rng.below(design.bands.size)]
  var motif = design.motifs[band.motif]
  match rng.below(12) {
    0..=1 => return :set_band(editing.with_repeats(band, 1 + rng.below(band.repeats + 2)))
    2..=3 => return :set_band(editing.with_flexibility(band, band.leeway is none))
    4 => return :set_band(Band { ..band, is_flipped: not band.is_flipped })
    5 => return :set_band(Band { ..band, motif: rng.below(design.motifs.size) })
    6 => return :add_band
    7 => return :remove_band(band.id)
    8 => return :order_bands(design.bands.map(it => it.id).filter(id => id != band.id))
    9 => motif.rows[0].knots[rng.below(design.width)] = :olive
    10 => motif.rows.push(copy motif.rows[0])
    else => motif.rows.truncate(max(motif.rows.size - 1, 1))
  }

  :set_motif(band.motif, motif)
}

pub fn edit_at_random(edit rug: Rug, seed: Int) {
  design = editing.apply(rug.design, random_edit(rug.design, seed)) catch _ { return }
  _ = Work.redesign(design).carry_out(edit rug)
}

// Swaps a wool that the rug has for any other, near the row at `near` if it can. Returns its first
// row.
pub fn swap_at_random(edit rug: Rug, near: Int, seed: Int) -> Int? {
  var rng = random.new(seed)
  rows = rug.woven + Plan(rug).remaining_rows()
  first = near + [0, 0, 1, 2, 3, rng.below(40)][rng.below(6)]
  knots = (try rows.get(first)).knots
  work = Work.swap(knots[rng.below(knots.size)], Wool.all[rng.below(10)], first)
  _ = work.carry_out(edit rug) catch _ { return none }
  first
}
