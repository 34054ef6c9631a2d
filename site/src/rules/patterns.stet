// Designs to start from. Each motif is drawn as a small tile, which is repeated outward from the
// middle of the rug, so a pattern fits any width.
import ./design { Band, Design, Leeway, Motif, Repeats, Width }
import ./wool { Row, Wool }

pub table Pattern | label: Str                       | border: List<Wool> {
  azilal          | "Azilal, in many colors"         | [:charcoal, :madder, :saffron]
  beni_ourain     | "Beni Ourain, a dark lattice"    | [:ivory]
  blank           | "Blank, to draw your own motifs" | []
}

pub fn Pattern.design(self, width: Width) -> Design {
  (tiles, half) = match self {
    :azilal => (azilal_tiles, azilal_bands)
    :beni_ourain => (lattice_tiles, lattice_bands)
    :blank => (blank_tiles, blank_bands)
  }

  motifs = tiles.map(tile => tile.motif(width, @border))
  Design(width, motifs, mirrored(half)) catch flaw { panic("{flaw.message}") }
}

// `drawing` has a wool's letter for each knot, or a dot for the ground, with the last row to be
// woven at the top. It's the left half of the tile, up to and including the middle column.
data Tile { name: Text, ground: Wool, drawing: Text }

fn Tile.motif(self, width: Width, border: [Wool]) -> Motif {
  rows = @drawing.lines().reversed().map(line => Row {
    knots: List.filled_by(width, column => {
      border.get(min(column, width - 1 - column)) else @wool_at(line, column - width / 2)
    }),
  })

  Motif { name: @name, rows }
}

fn Tile.wool_at(self, line: Str, from_middle: Int) -> Wool {
  period = 2 * line.size - 1
  offset = from_middle.floor_mod(period)
  letter = line[line.size - 1 - min(offset, period - offset)]
  wool.with_letter(Char(letter)) else @ground
}

// Takes the bands up to the middle one, and adds their reflections.
fn mirrored(half: [Band]) -> List<Band> {
  var bands = half.list()
  for band in reverse half[..half.size - 1] { bands.push(Band { ..band, is_flipped: true }) }
  for index, edit band in bands { band.id = index }
  bands
}

fn fixed(motif: Size, repeats: Repeats) -> Band { Band { id: 0, motif, repeats } }

fn flexible(motif: Size, repeats: Repeats, least: Repeats, most: Repeats) -> Band {
  Band { id: 0, motif, repeats, leeway: Leeway { least, most } }
}

const azilal_bands: List<Band> = [
  fixed(0, 1),
  flexible(1, 6, 2, 10),
  fixed(2, 2),
  flexible(3, 4, 2, 6),
  fixed(4, 1),
  flexible(5, 5, 1, 9),
  fixed(6, 1),
]

const azilal_tiles: List<Tile> = [
  Tile {
    name: "Saw teeth",
    ground: :ivory,
    drawing: """
      ..C
      .CC
      CCC
      SSS
      MMM
      CCC
      """,
  },
  Tile { name: "Ivory ground", ground: :ivory, drawing: "." },
  Tile {
    name: "Lozenges",
    ground: :ivory,
    drawing: """
      ........
      .......C
      ......CM
      .....CMM
      ....CMM.
      ...CMM.S
      ..CMM.SS
      ...CMM.S
      ....CMM.
      .....CMM
      ......CM
      .......C
      ........
      """,
  },
  Tile {
    name: "River",
    ground: :teal,
    drawing: """
      ....II
      ..II..
      II....
      """,
  },
  Tile {
    name: "Barley seeds",
    ground: :saffron,
    drawing: """
      CCCCC
      .....
      ....M
      ...MM
      ..MMI
      ...MM
      ....M
      .....
      CCCCC
      """,
  },
  Tile { name: "Madder ground", ground: :madder, drawing: "." },
  Tile {
    name: "The eye",
    ground: :madder,
    drawing: """
      ......................I
      .....................IC
      ....S...............ICC
      ...SIS.............ICCS
      ....S.............ICCSS
      .................ICCSSN
      ................ICCSSNN
      ...............ICCSSNNI
      ..............ICCSSNNII
      .............ICCSSNNIIM
      ............ICCSSNNIIMM
      ...........ICCSSNNIIMMS
      ..........ICCSSNNIIMMSC
      .........ICCSSNNIIMMSCC
      ..........ICCSSNNIIMMSC
      ...........ICCSSNNIIMMS
      ............ICCSSNNIIMM
      .............ICCSSNNIIM
      ..............ICCSSNNII
      ...............ICCSSNNI
      ................ICCSSNN
      .................ICCSSN
      ....S.............ICCSS
      ...SIS.............ICCS
      ....S...............ICC
      .....................IC
      ......................I
      """,
  },
]

const lattice_bands: List<Band> = [
  flexible(0, 4, 2, 12),
  fixed(1, 1),
  flexible(0, 3, 1, 6),
  flexible(2, 7, 5, 9),
]

const lattice_tiles: List<Tile> = [
  Tile { name: "Ivory ground", ground: :ivory, drawing: "." },
  Tile {
    name: "Comb",
    ground: :ivory,
    drawing: """
      .W
      .W
      WW
      """,
  },
  Tile {
    name: "Lattice",
    ground: :ivory,
    drawing: """
      C........
      .C.......
      ..C......
      ...C.....
      ....C....
      .....C...
      ......C..
      W......C.
      WW......C
      W......C.
      ......C..
      .....C...
      ....C....
      ...C.....
      ..C......
      .C.......
      C........
      """,
  },
]

const blank_bands: List<Band> = [flexible(0, 10, 2, 20), flexible(1, 10, 6, 14)]

const blank_tiles: List<Tile> = [
  Tile { name: "Madder ground", ground: :madder, drawing: "." },
  Tile { name: "My motif", ground: :ivory, drawing: ".\n".repeat(11) },
]

test "every pattern fits every width" (width: Width, pattern: Pattern) {
  expect wool.all_have_width(pattern.design(width).rows(), width)
}

test "a tile is centered, inside its border" {
  teeth = Pattern.azilal.design(15).rows_of(0)
  expect teeth[5].stand_in() == "CMSIIIICIIIISMC"
  expect teeth[4].stand_in() == "CMSCIICCCIICSMC"
}

test "the Azilal pattern is the same from either end" {
  rows = Pattern.azilal.design(51).rows()
  expect rows.size == 155 and rows == rows.reversed()
}
