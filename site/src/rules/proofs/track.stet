// Why the spans are just the lengths that are open.
part of track

// Whether `path` has begun just `count` of the repeats before a band's tail.
spec fn Track.has_begun(self, path: [Int], band: Int, count: Int) -> Bool {
  count >= 0
    and (every step in path { @begins(step, band) <= count })
    and (count == 0 or any step in path { @begins(step, band) == count })
}

spec fn Track.begins(self, step: Int, band: Int) -> Int {
  place = @lines.get(step)?.place else return 0
  tail_start = @stretches.get(band)?.tail_start else return 0
  if place.band == band and step < tail_start { place.repeat + 1 } else { 0 }
}

proof fn span_is_open(rug: Rug, track: Track, path: [Int], band: Int, begun: Int, span: Span) {
  require track.is_for(rug)
    and 0 <= band < track.stretches.size
    and track.has_begun(path, band, begun)
  require every step in path { 0 <= step < track.lines.size }

  spec stretch = track.stretches[band]
  spec is_settled = path.last() is some(top) and top >= stretch.tail_start

  require span.least == max(stretch.least, begun + stretch.tail)
  require span.most == if is_settled { span.least } else { stretch.most }

  claim span.is_open(rug, track, path, band)
}
