fn bounds(sources: [Bool]) -> List<(Int, Int)> {
  cut(sources).map(piece => (Int(piece.start), Int(piece.end)))
}

test "an unbroken set has a piece for each chromosome" {
  expect bounds([true; site_count]) == [(0, 25), (25, 45), (45, 60)]
}

test "a piece can be the first or the last site alone" {
  expect bounds(List.filled_by(site_count, site => site is 0 | 59))
    == [(0, 1), (1, 25), (25, 45), (45, 59), (59, 60)]
}

test "pieces are as long as they can be" (sources: [Bool; site_count]) {
  pieces = cut(sources)
  for at in 1..pieces.size {
    expect pieces[at].source != pieces[at - 1].source or pieces[at].start is 25 | 45
  }
}
