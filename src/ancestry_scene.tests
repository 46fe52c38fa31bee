import ./invent
import ./model

test "the cards are colored, gray and blank as the model says" (
  seed: Int,
  villager: Seat,
  depth: Depth,
) {
  history = invent.village(seed)
  labels = model.copy_down(history, depth, 0)[villager]
  row = model.tree_row(history, 0, villager, depth)
  for seat, card in build(history, villager, depth, 0).cards {
    has_piece = (labels.mother + labels.father).any(label => label.seat == seat)
    other: scene.Standing = if depth == 0 { :candidate } else { :outsider }
    expect card.standing == if has_piece { :colored } else if row.has(seat) { :gray } else { other }
    expect card.lines == row.count(each => each == seat)
    for side in Side.all {
      strand = village.Strand { seat, side }
      for site in 0..60 {
        if card.paint.at(side, site) is some(ink) {
          expect Side.all.any(own => ink == :rainbow(own) and labels.on(own)[site] == strand)
        } else {
          expect labels.mother[site] != strand and labels.father[site] != strand
        }
      }
    }
  }
}

test "each site is in one band, which names its carrier" (
  seed: Int,
  villager: Seat,
  depth: Depth,
  cursor: Seat,
) {
  history = invent.village(seed)
  labels = model.copy_down(history, depth, 0)[villager]
  strips = build(history, villager, depth, cursor).strips
  for side in Side.all {
    for site, label in labels.on(side) {
      covering = strips[Int(side)].bands.filter(band => band.start <= site < band.end)
      expect covering.size == 1 and covering[0].ink == :rainbow(side)
      if depth > 0 {
        expect covering[0].label == history.person(depth, label.seat).name
      }

      expect covering[0].is_selected == (depth > 0 and label.seat == cursor)
    }
  }
}
