// Changes to a design. Each one either gives a sound design or fails with its flaw.
import ./design { Band, Design, Flaw, Leeway, Motif, Repeats, max_repeats }
import ./wool { Row }

const new_motif_height = 7

pub type Edit =
  | set_band(Band)
  | add_band
  | remove_band(id: Int)
  | order_bands(ids: List<Int>)
  | set_motif(index: Size, motif: Motif)
  | add_motif
  | remove_motif(index: Size)

pub fn apply(design: Design, change: Edit) -> Design {
  claim if succeeds { result.width == design.width }

  var bands = design.bands, motifs = design.motifs
  match change {
    :set_band(changed) => if edit bands.first_where(it => it.id == changed.id) is some(band) {
      band = changed
    }
    :add_band => {
      id = (bands.map(it => it.id).max() else 0) + 1
      bands.push(Band { id, motif: design.motifs.size - 1, repeats: 1 })
    }
    :remove_band(id) => bands.retain(it => it.id != id)
    :order_bands(ids) => bands.sort_by(it => ids.find(it.id) else ids.size)
    :set_motif(index, motif) => motifs[index] = motif
    :add_motif => motifs.push(Motif {
      name: "Motif {motifs.size + 1}",
      rows: List.filled(new_motif_height, bare_row(design)),
    })
    :remove_motif(index) => {
      if bands.any(band => band.motif == index) { fail Flaw.missing_motif }
      motifs.remove(index)
      for edit band in bands {
        if band.motif > index { band.motif -= 1 }
      }
    }
  }

  Design(design.width, motifs, bands)
}

// Ivory ground, inside the design's border.
fn bare_row(design: Design) -> Row {
  border = design.border()
  var row = design.motifs[0].rows[0]
  row.knots[border..design.width - border].fill(:ivory)
  row
}

// A flexible band's leeway is widened if the new number falls outside it.
pub fn with_repeats(band: Band, repeats: Repeats) -> Band {
  leeway =
    band.leeway.map(it => Leeway { least: min(it.least, repeats), most: max(it.most, repeats) })
  Band { ..band, repeats, leeway }
}

// A band that's newly marked flexible may shrink or grow by about half.
pub fn with_flexibility(band: Band, is_flexible: Bool) -> Band {
  if not is_flexible { return Band { ..band, leeway: none } }
  half = max(band.repeats / 2, 1)
  leeway = Leeway {
    least: max(band.repeats - half, 1),
    most: min(band.repeats + half, max_repeats),
  }

  Band { ..band, leeway }
}
