import ./invent
import ./model

test "the pieces, laid end to end, are what the ancestors copied down" (
  seed: Int,
  villager: Seat,
  depth: Depth,
) {
  history = invent.village(seed)
  traced = trace_back(history, villager, depth)
  labels = model.copy_down(history, depth, 0)[villager]
  for side in Side.all {
    expect traced.pieces(side).flat_map(piece => List.filled(piece.size(), piece.source))
      == labels.on(side)
  }
}

test "one step back, each set is all with the parent who gave it" (seed: Int, villager: Seat) {
  history = invent.village(seed)
  traced = trace_back(history, villager, 1)
  birth = history.births[0][villager]
  expect traced.from_mother.all(piece => piece.source.seat == birth.mother.parent)
  expect traced.from_father.all(piece => piece.source.seat == birth.father.parent)
}

test "the ancestors are the people in the family tree, once each" (
  seed: Int,
  villager: Seat,
  depth: Depth,
) {
  history = invent.village(seed)
  found = ancestors(history, villager, depth)
  row = model.tree_row(history, 0, villager, depth)
  expect found.map(ancestor => Int(ancestor.seat)) == Set.of(row).keys().sorted()
  for ancestor in found {
    expect ancestor.lines == row.count(seat => seat == ancestor.seat)
  }
}

test "the ancestors' shares are their pieces, and add up to the whole villager" (
  seed: Int,
  villager: Seat,
  depth: Depth,
) {
  history = invent.village(seed)
  found = ancestors(history, villager, depth)
  traced = trace_back(history, villager, depth)
  expect found.sum(ancestor => ancestor.sites) == 120
  for ancestor in found {
    theirs =
      (traced.from_mother + traced.from_father).filter(piece => piece.source.seat == ancestor.seat)
    expect ancestor.sites == theirs.sum(piece => piece.size())
    expect ancestor.left_no_trace() == theirs.is_empty()
  }
}

// The exhibit would be dull if a visitor had to hunt for its point.
test "nearly everyone has a gray ancestor and a repeated one within five generations" {
  var with_gray = 0, with_repeat = 0
  for seed in 0..100 {
    found = ancestors(invent.village(seed), seed % population, 5)
    if found.any(ancestor => ancestor.left_no_trace()) { with_gray += 1 }
    if found.any(ancestor => ancestor.lines > 1) { with_repeat += 1 }
  }

  expect with_gray >= 90 and with_repeat >= 90
}
