import ./invent
import ./model

test "the pieces, laid end to end, are what the ancestors copied down" (
  seed: Int,
  villager: Seat,
  depth: Depth,
) {
  history = invent.village(seed)
  traced = trace_back(history, villager, depth)
  labels = model.copy_down(history, depth, 0)[villager]
  for side in Side.all {
    expect traced.pieces(side).flat_map(piece => List.filled(piece.size(), piece.source))
      == labels.on(side)
  }
}

test "one step back, each set is all with the parent who gave it" (seed: Int, villager: Seat) {
  history = invent.village(seed)
  traced = trace_back(history, villager, 1)
  birth = history.births[0][villager]
  expect traced.from_mother.all(piece => piece.source.seat == birth.mother.parent)
  expect traced.from_father.all(piece => piece.source.seat == birth.father.parent)
}
