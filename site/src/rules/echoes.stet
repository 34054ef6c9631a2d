// The harm that the rule for clashes is there to prevent: an echo that the page has accepted, and
// that isn't in the chart.
import ./amendments { Accepted }
import ./chart { Cell, Place }
import ./clashes
import ./layers
import ./room
import ./rug { Rug }

// Whether a cell has every echo that reaches it, knot for knot, unless it was varied further.
pub spec fn are_all_in(cell: Cell, rug: Rug, repeats: Int) -> Bool {
  every index in 0..rug.accepted.size { is_in(index, cell, rug, repeats) }
}

spec fn is_in(index: Int, cell: Cell, rug: Rug, repeats: Int) -> Bool {
  Place { band, repeat, row } = cell.place
  accepted = rug.accepted.get(index) else return false
  designed = rug.design.drawing_of(band).get(row) else return false
  (amendment, change) = accepted.at(band, repeat, row, repeats) else return true
  not amendment.is_echo
    or layers.holds(cell.rows, change.rows, designed)
    or any later in index + 1..rug.accepted.size {
      varies_further(rug, rug.accepted[later], accepted, cell.place, repeats)
    }
}

// Whether `later` reaches this place too, and was either woven on the earlier echo, or woven or
// kept in this very repeat.
spec fn varies_further(
  rug: Rug,
  later: Accepted,
  earlier: Accepted,
  place: Place,
  repeats: Int,
) -> Bool {
  (amendment, _) = later.at(place.band, place.repeat, place.row, repeats) else return false
  later.choice == :keep
    or clashes.source(later, amendment) != :echoed
    or clashes.is_woven_on(rug.design, earlier, later)
}

pub proof fn none_is_lost(cell: Cell, rug: Rug, repeats: Int, tail: Int) {
  require clashes.are_compatible(rug.design, rug.accepted)
  require chart.is_faithful(cell, rug, repeats)
  require cell.place.band < rug.design.bands.size
  require cell.place.repeat < repeats <= rug.design.bands[cell.place.band].most()
  require 0 <= tail and room.has_room(rug, cell.place.band, repeats, tail)
  claim are_all_in(cell, rug, repeats)

  prove every at, layer in cell.layers { is_in(layer.accepted, cell, rug, repeats) } by {
    prove every later in cell.layers[..at] {
      layer.source == :woven
        or layers.agree(
          later.rows,
          layer.rows,
          rug.design.drawing_of(cell.place.band)[cell.place.row],
        )
        or varies_further(
          rug,
          rug.accepted[later.accepted],
          rug.accepted[layer.accepted],
          cell.place,
          repeats,
        )
    } by {
      agree_or_vary(cell.place, rug, repeats, tail, layer.accepted, later.accepted)
    }
  }
}

// Two echoes that meet in the chart meet at the band's longest too, where clashes are looked for.
proof fn agree_or_vary(place: Place, rug: Rug, repeats: Int, tail: Int, earlier: Int, later: Int) {
  require clashes.are_compatible(rug.design, rug.accepted)
  require 0 <= earlier < later < rug.accepted.size
  require place.band < rug.design.bands.size and place.row < rug.design.drawing_of(place.band).size
  require place.repeat < repeats <= rug.design.bands[place.band].most()
  require 0 <= tail and room.has_room(rug, place.band, repeats, tail)
  claim if rug.accepted[earlier].at(place.band, place.repeat, place.row, repeats)
        is some((echo, theirs))
      and rug.accepted[later].at(place.band, place.repeat, place.row, repeats) is some((_, ours)) {
    not echo.is_echo
      or layers.agree(ours.rows, theirs.rows, rug.design.drawing_of(place.band)[place.row])
      or varies_further(rug, rug.accepted[later], rug.accepted[earlier], place, repeats)
  }

  room.keeps_its_amendments(rug, place.band, place.repeat, repeats, tail)
  if rug.accepted[earlier].at(place.band, place.repeat, place.row, repeats) is some((echo, theirs))
      and rug.accepted[later].at(place.band, place.repeat, place.row, repeats)
        is some((amendment, ours))
      and echo.is_echo {
    prove clashes.meets(rug.design, amendment, echo)
  }
}
