import ./helpers { diamond, ground, hem, sampler, wave }
import ./patterns { Pattern }

test "a design's rows are its bands in order, with the flipped ones upside down" {
  half = hem + diamond.repeat(2) + wave.repeat(2)
  expect sampler().rows() == half + [ground, ground, ground] + half.reversed()
}

test "bands that share a motif are paired from the two ends" {
  expect List.filled_by(7, band => sampler().twin_of(band)) == [6, 5, 4, 3, 2, 1, 0]
}

test "a design that breaks the rules is refused" {
  motifs: List<Motif> = [Motif { name: "Hem", rows: hem.repeat(6) }]
  band = Band { id: 0, motif: 0, repeats: 2 }
  narrow = Band { ..band, leeway: Leeway { least: 3, most: 4 } }
  long = Band { ..band, leeway: Leeway { least: 1, most: 56 } }
  expect Design(15, motifs, []) fails Flaw.no_bands
  expect Design(15, [Motif { name: "", rows: [] }], [band]) fails Flaw.empty_motif
  expect Design(16, motifs, [band]) fails Flaw.uneven_rows
  expect Design(15, motifs, [Band { ..band, motif: 1 }]) fails Flaw.missing_motif
  expect Design(15, motifs, [narrow]) fails Flaw.outside_leeway
  expect Design(15, motifs, [band, band]) fails Flaw.shared_id
  expect Design(15, motifs, [long]) fails Flaw.too_long
}

test "the border is the columns at each side that never change" {
  expect Pattern.azilal.design(51).border() == 3 and sampler().border() == 0
}
