// A strip is all that's in some columns, shifted as one. It's the shape of a shift that isn't of
// whole figures, as when she has moved the border too, or only part of a figure.
import ./grounds
import ./slides { Pair, Slide, widest_shift }
import ./wool { Row }

// Finds a slide that explains most of the pairs, if there is one. The weaver may have woven only
// the tip of a motif, so the strip is made wide enough to carry the whole of it.
pub fn find(motif: [Row], pairs: [Pair]) -> Slide? {
  claim if result is some(slide) { slide.is_within(motif[0].knots.size) }

  still = wool.still_columns(motif)
  var found = List<Slide>()
  for pair in pairs {
    if found.any(slide => slide.explains(pair)) { continue }
    found.append(slides_around(pair, still).filter(slide => slide.explains(pair)))
  }

  bare = grounds.bare_columns(motif, still)
  best = try found.min_by(slide => {
    explained = pairs.count(pair => slide.explains(pair))
    (-explained, tears(slide, bare), slide.to - slide.from, slide.by.abs())
  })

  if 2 * pairs.count(pair => best.explains(pair)) > pairs.size { best } else { none }
}

// The slides whose windows take in all of a pair's differences, and end beside still columns.
fn slides_around(pair: Pair, still: [Bool]) -> List<Slide> {
  claim every slide in result { slide.is_within(still.size) }

  changed = pair.woven.differences(pair.charted)
  edges = List.filled_by(still.size + 1, edge => edge).filter(edge => {
    edge == 0 or edge == still.size or still[edge - 1] or still[edge]
  })

  var slides = List<Slide>()
  for from in edges.filter(edge => edge <= changed[0]).last_items(widest_shift + 1) {
    for to in edges.filter(edge => edge > changed[changed.size - 1]).first_items(widest_shift + 1) {
      for by in 1..=widest_shift {
        slides.extend([Slide { from, to, by }, Slide { from, to, by: -by }])
      }
    }
  }

  slides
}

// Counts the ways in which a slide would tear a figure: by an edge of its window that passes
// through one, or by wrapping part of one round to the other side.
fn tears(slide: Slide, bare: [Bool]) -> Int {
  window = bare[slide.from..slide.to]
  wrapped = if slide.by > 0 { window.last_items(slide.by) } else { window.first_items(-slide.by) }
  cuts = [slide.from, slide.to].count(
    edge => 0 < edge < bare.size and not (bare[edge - 1] or bare[edge])
  )
  cuts + wrapped.count(is_bare => not is_bare)
}

// A strip reaches into the border only on a side where she has changed that.
pub fn kept_from_border(strip: Slide, inside: Slide, pairs: [Pair]) -> Slide {
  claim (inside.from <= result.from and result.to <= inside.to) or any it in pairs {
    any column, wool in it.woven.knots {
      not (inside.from <= column < inside.to) and it.charted.knots.get(column) != wool
    }
  }

  columns = pairs.flat_map(it => it.woven.differences(it.charted))
  Slide {
    from: if columns.any(it => it < inside.from) {
      strip.from
    } else {
      max(strip.from, inside.from)
    },
    to: if columns.any(it => it >= inside.to) { strip.to } else { min(strip.to, inside.to) },
    by: strip.by,
  }
}

// Whether the woven row is nearer to having the strip moved than in place, unless it's as near
// both.
pub fn has_moved(strip: Slide, pair: Pair) -> Bool? {
  if_in_place = pair.woven.differences(pair.charted).size
  if_moved = pair.woven.differences(strip.apply(pair.charted)).size
  if if_moved == if_in_place { none } else { if_moved < if_in_place }
}
