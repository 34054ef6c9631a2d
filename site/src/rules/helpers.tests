// Small designs, whose answers can be worked out by hand.
import ./design { Band, Design, Leeway, Motif }
import ./gauge { Gauge, Millimeters }
import ./notation
import ./rug { Order, Rug }
import ./wool { Row }

pub const width = 15

pub fn row(text: Str) -> Row { rows(text)[0] }

// Reads rows that are separated by slashes.
pub fn rows(text: Str) -> List<Row> {
  notation.read_rows(text.replace("/", "\n"), width) catch bad { panic("bad line {bad.line}") }
}

pub const hem = rows("15C / 15S / 15M")
pub const ground = row("15R")
pub const wave = rows("5N 5T 5N / 5T 5N 5T")

pub const diamond =
  rows("7I C 7I / 6I CMC 6I / 5I CMSMC 5I / 4I CMSSSMC 4I / 5I CMSMC 5I / 6I CMC 6I / 7I C 7I")

// A hem, two diamonds, two waves (1 to 4), three rows of ground (1 to 6), and then the same back
// again without the ground. That's 45 rows.
pub fn sampler() -> Design {
  motifs: List<Motif> = [
    Motif { name: "Hem", rows: hem },
    Motif { name: "Diamond", rows: diamond },
    Motif { name: "Wave", rows: wave },
    Motif { name: "Ground", rows: [ground] },
  ]

  bands: List<Band> = [
    Band { id: 0, motif: 0, repeats: 1 },
    Band { id: 1, motif: 1, repeats: 2 },
    Band { id: 2, motif: 2, repeats: 2, leeway: Leeway { least: 1, most: 4 } },
    Band { id: 3, motif: 3, repeats: 3, leeway: Leeway { least: 1, most: 6 } },
    Band { id: 4, motif: 2, repeats: 2, leeway: Leeway { least: 1, most: 4 }, is_flipped: true },
    Band { id: 5, motif: 1, repeats: 2, is_flipped: true },
    Band { id: 6, motif: 0, repeats: 1, is_flipped: true },
  ]

  Design(width, motifs, bands) catch flaw { panic("{flaw.message}") }
}

// The sampler on the loom, with rows that are planned to be 1 cm each.
pub fn rug_with(woven: [Row], ordered: Millimeters = 450) -> Rug {
  planned = Gauge { rows: 10, length: 100 }
  var made = Rug(Order { name: "Sampler", length: ordered, planned }, sampler())
  made.weave(woven) catch refusal { panic("{refusal.message}") }
  made
}
