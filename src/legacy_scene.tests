import ./ancestry_scene
import ./invent
import ./model

test "descendants and strips show what the model copies down" (
  seed: Int,
  founder: Seat,
  depth: Depth,
  cursor: Seat,
) {
  history = invent.village(seed)
  shown = build(history, founder, depth, cursor)
  people = model.copy_down(history, 12, depth)
  for seat, card in shown.cards {
    has_piece = (people[seat].mother + people[seat].father).any(label => label.seat == founder)
    is_descendant = model.tree_row(history, depth, seat, 12).has(founder)
    expect (card.standing is :colored) == has_piece
    expect (card.standing is :gray) == (is_descendant and not has_piece)
  }

  for side in Side.all {
    original = Strand { seat: founder, side }
    for site in 0..site_count {
      holds =
        people.map(person => person.mother[site] == original or person.father[site] == original)
      covering = shown.strips[Int(side)].bands.filter(band => band.start <= site < band.end)
      expect covering.size == 1 and (covering[0].ink is not none) == holds.has(true)
      expect covering[0].is_selected == (holds[cursor] and depth < 12)
    }
  }
}

test "a founder and a villager say the same of each other" (
  seed: Int,
  villager: Seat,
  founder: Seat,
) {
  history = invent.village(seed)
  looking_back = ancestry_scene.build(history, villager, 12, 0).cards[founder]
  looking_forward = build(history, founder, 0, 0).cards[villager]
  expect looking_back.standing == looking_forward.standing
  expect looking_back.lines == looking_forward.lines
}
