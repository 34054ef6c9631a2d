import ./helpers { diamond, ground, hem, row, rows, rug_with, sampler, wave }

fn paths_of(woven: [Row]) -> List<List<Int>> { best_paths(Track(rug_with([])), woven) }

test "rows that follow the chart take its lines in order" {
  expect paths_of([]) == [[]]
  expect paths_of(hem + diamond[..2]) == [[0, 1, 2, 3, 4]]
}

test "a row that's woven twice takes its line twice" {
  expect paths_of([hem[0], hem[1], hem[1], hem[2]]) == [[0, 1, 1, 2]]
}

test "a weaver who has gone back a few rows is found where she now is" {
  expect paths_of(hem + hem[..2]) == [[0, 1, 2, 0, 1]]
}

test "a line that's left out is passed over" {
  expect paths_of(hem + [diamond[0], diamond[2], diamond[3]]) == [[0, 1, 2, 3, 5, 6]]
}

test "a motif that's shifted or in other colors keeps its own lines" {
  expect paths_of(hem + rows("9I C 5I / 8I CMC 4I / 7I CMSMC 3I")) == [[0, 1, 2, 3, 4, 5]]
  expect paths_of(hem + rows("7I N 7I / 6I NTN 6I / 5I NTRTN 5I")) == [[0, 1, 2, 3, 4, 5]]
}

test "a row like nothing in the chart is added to the line before it" {
  expect paths_of(hem + [diamond[0], row("15O"), diamond[1]]) == [[0, 1, 2, 3, 3, 4]]
}

test "a flexible band may end early, and its repeats are then settled" {
  track = Track(rug_with([]))
  [path] = best_paths(track, hem + diamond + diamond + wave + [ground, ground]) else panic("a tie")
  expect path[17..] == [17, 18, 25, 26]
  expect track.spans(path).map(span => (span.least, span.most))
    == [(1, 1), (2, 2), (1, 1), (2, 6), (1, 4), (2, 2), (1, 1)]
}

test "rows past the end of the design still get a line" {
  expect paths_of(sampler().rows() + [hem[0]]).all(path => path.size == 46)
}
