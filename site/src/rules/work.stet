// All that the weaver can do to a rug, but for unpicking it or putting another in its place. The
// page changes the rug only through these, so that none of its controls can lose a woven row.
import ./amendments { Accepted }
import ./design { Design }
import ./gauge { Millimeters }
import ./rug { Order, Rug, Step }
import ./weighings { Grams }
import ./wool { Row, Wool }

pub type Work =
  | weave(List<Row>)
  | measure(Millimeters)
  | set_order(Order)
  | weigh(Wool, Grams?)
  | swap(Wool, stand_in: Wool, first: Int)
  | remove_swap(id: Size)
  | match_band(id: Int)
  | release(id: Int)
  | keep(Accepted)
  | echo(Accepted, seen: Rug)
  | reconsider(Accepted)
  | redesign(Design)
  | take_back(Step)

// An echo is for the rug as it was `seen`, since that's the one whose length was judged.
pub data HasChanged {}

pub fn Work.carry_out(self, edit rug: Rug) -> Step {
  claim rug.woven.starts_with(old rug.woven)

  before = copy rug
  match self {
    :weave(rows) => rug.weave(rows)
    :measure(length) => rug.measure(length)
    :set_order(order) => rug.order = order
    :weigh(wool, grams) => rug.weigh(wool, grams)
    :swap(wool, stand_in, first) => rug.swap(wool, stand_in, first)
    :remove_swap(id) => rug.remove_swap(id)
    :match_band(id) => rug.match_band(id)
    :release(id) => rug.release(id)
    :keep(accepted) => rug.accept(accepted)
    :echo(accepted, seen) => if rug == seen { rug.accept(accepted) } else { fail HasChanged {} }
    :reconsider(accepted) => rug.reconsider(accepted)
    :redesign(design) => rug.redesign(copy design)
    :take_back(step) => rug.take_back(step)
  }

  if self.may_end_a_match() { rug.review_matches() }
  Step { before, left: rug.accepted, matches_left: rug.matches }
}

// These others change neither the rows nor what they're aligned with.
fn Work.may_end_a_match(self) -> Bool {
  self is not :measure(_) | :set_order(_) | :weigh(_, _) | :match_band(_) | :release(_)
}
