// `Work` is all that the weaver can do to a rug, but for unpicking it or putting another in its
// place. The page's other controls go only through that, so none of them can lose a woven row.
import ./amendments { Accepted }
import ./design { Design }
import ./gauge { Millimeters }
import ./rug { Order, Rug, Step }
import ./weighings { Grams }
import ./wool { Row, Wool }

pub type Work =
  | weave(List<Row>)
  | measure(Millimeters)
  | set_order(Order)
  | weigh(Wool, Grams?)
  | swap(Wool, stand_in: Wool, first: Int)
  | remove_swap(id: Size)
  | match_band(id: Int)
  | release(id: Int)
  | keep(Accepted)
  | echo(Accepted, seen: Rug)
  | reconsider(Accepted)
  | redesign(Design)
  | take_back(Step)

// An echo is for the rug as it was `seen`, since that's the one whose length was judged.
pub data HasChanged {}

pub fn Work.carry_out(self, edit rug: Rug) -> Step {
  claim rug.woven.starts_with(old rug.woven)
  claim if self is :measure(_) | :set_order(_) { rug.matches == old rug.matches }

  // So releasing a match straight after making it leaves the very same rug, with the same chart.
  claim if self is :match_band(id) and succeeds { rug.releases_to(old rug, id) }
  claim if self is :release(id) { succeeds and (old rug).releases_to(rug, id) }

  // However her rows are read, only Release, an echo or a change to the design ends a match.
  claim self is :release(_) | :echo(_, _) | :redesign(_) | :take_back(_)
    or every it in old rug.matches { it.is_among(rug.matches) }

  // The page is given every match that goes, to tell her of it.
  claim if succeeds {
    every it in old rug.matches { it.is_among(rug.matches) or result.ended().has(it) }
  }

  before = copy rug
  match self {
    :weave(rows) => rug.weave(rows)
    :measure(length) => rug.measure(length)
    :set_order(order) => rug.order = order
    :weigh(wool, grams) => rug.weigh(wool, grams)
    :swap(wool, stand_in, first) => rug.swap(wool, stand_in, first)
    :remove_swap(id) => rug.remove_swap(id)
    :match_band(id) => rug.match_band(id)
    :release(id) => rug.release(id)
    :keep(accepted) => rug.accept(accepted)
    :echo(accepted, seen) => if rug == seen { rug.accept(accepted) } else { fail HasChanged {} }
    :reconsider(accepted) => rug.reconsider(accepted)
    :redesign(design) => rug.redesign(copy design)
    :take_back(step) => rug.take_back(step)
  }

  rug.settle_matches(self, before)
  Step(before, rug)
}

// This is no `Work`, since it takes rows off, but the page is given its step in the same way.
pub fn unpick(edit rug: Rug, kept: Size) -> Step {
  claim every it in old rug.matches { it.is_among(rug.matches) or result.ended().has(it) }

  before = copy rug
  rug.unpick(kept)
  Step(before, rug)
}
