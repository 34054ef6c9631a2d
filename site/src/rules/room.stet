// How short a band may be, given its amendments. This is only for claims, which hold `track` to it.
import ./amendments { Amendment }
import ./rug { Rug }

// Whether just the last `tail` repeats of a band hold or follow an amendment that's counted from
// its end.
pub spec fn is_tail(rug: Rug, band: Int, tail: Int) -> Bool {
  most = rug.design.bands.get(band)?.most() else return false
  0 <= tail <= most
    and (tail == most or every accepted in rug.accepted {
      every amendment in accepted.amendments { tail_for(amendment, band) <= tail }
    })
    and (tail == 0 or needs_tail(rug, band, tail))
}

pub spec fn needs_head(rug: Rug, band: Int, head: Int) -> Bool {
  any accepted in rug.accepted {
    any amendment in accepted.amendments { head_for(amendment, band) >= head }
  }
}

pub spec fn needs_tail(rug: Rug, band: Int, tail: Int) -> Bool {
  any accepted in rug.accepted {
    any amendment in accepted.amendments { tail_for(amendment, band) >= tail }
  }
}

// Whether a band with this many repeats keeps its tail clear of the amendments that are counted
// from its start. At its longest, it can do no better.
pub spec fn has_room(rug: Rug, band: Int, repeats: Int, tail: Int) -> Bool {
  repeats == rug.design.bands.get(band)?.most()
    or (tail <= repeats and every accepted in rug.accepted {
      every amendment in accepted.amendments {
        head_for(amendment, band) + tail <= repeats and tail_for(amendment, band) <= tail
      }
    })
}

// How many repeats an amendment needs at the start of a band.
pub spec fn head_for(amendment: Amendment, band: Int) -> Int {
  if amendment.band != band { return 0 }
  match amendment.reach {
    :from_start(index) => index + 1
    :onward(index) => index
    :from_end(_) => 0
  }
}

pub spec fn tail_for(amendment: Amendment, band: Int) -> Int {
  if amendment.band == band and amendment.reach is :from_end(index) { index + 1 } else { 0 }
}

// Where a repeat is when its band is at its longest.
pub spec fn lengthened(repeat: Int, repeats: Int, most: Int, tail: Int) -> Int {
  if repeat < repeats - tail { repeat } else { repeat + most - repeats }
}

// While a band has room, shortening it changes none of the repeats that it keeps.
pub proof fn keeps_its_amendments(rug: Rug, band: Int, repeat: Int, repeats: Int, tail: Int) {
  require 0 <= band < rug.design.bands.size and 0 <= tail
  require 0 <= repeat < repeats <= rug.design.bands[band].most()
  require has_room(rug, band, repeats, tail)

  spec most = rug.design.bands[band].most()
  claim every accepted in rug.accepted {
    every amendment in accepted.amendments {
      amendment.is_for(band, repeat, repeats)
        == amendment.is_for(band, lengthened(repeat, repeats, most, tail), most)
    }
  }
}
