import ./invent
import ./model

test "gray, gold and stars are where the model puts them" (
  seed: Int,
  first: Seat,
  depth: Depth,
  cursor: Seat,
) {
  history = invent.village(seed)
  second = (first + 1) % 36
  shown = build(history, first, second, depth, cursor)
  today = model.copy_down(history, depth, 0)
  tree = model.tree_row(history, 0, first, depth) + model.tree_row(history, 0, second, depth)
  meetings = kinship.shared_stretches(history, first, second).map(stretch => stretch.meeting)
  for seat, card in shown.cards {
    var has_piece = false
    for side in Side.all {
      for site in 0..site_count {
        holders = [first, second].count(villager => {
          Side.all.any(own => today[villager].on(own)[site] == Strand { seat, side })
        })

        expect (card.paint.at(side, site) is not none) == (holders > 0)
        expect (card.paint.at(side, site) == :met) == (holders == 2)
        if holders > 0 { has_piece = true }
      }
    }

    expect (card.standing is :colored) == has_piece
    expect (card.standing is :gray) == (tree.has(seat) and not has_piece)
    expect card.is_starred == meetings.any(each => each.depth == depth and each.strand.seat == seat)
  }

  expect shown.strips.any(strip => strip.bands.any(band => band.is_selected))
    == shown.cards[cursor].is_starred
}

test "a strip is bright where it's shared, and gold where it has met" (
  seed: Int,
  second: Seat,
  depth: Depth,
) {
  history = invent.village(seed)
  first = (second + 7) % 36
  strips = build(history, first, second, depth, 0).strips
  (now, ever) = (model.copy_down(history, depth, 0), model.copy_down(history, 12, 0))
  for line, strip in strips {
    (partner, side) = (Partner.all[line / 2], Side.all[line % 2])
    (own, other) = if partner is :first { (first, second) } else { (second, first) }
    for site in 0..site_count {
      has_met = Side.all.any(theirs => now[other].on(theirs)[site] == now[own].on(side)[site])
      is_shared = Side.all.any(theirs => ever[other].on(theirs)[site] == ever[own].on(side)[site])
      ink: Ink = if has_met {
        :met
      } else if is_shared {
        :shared(partner)
      } else {
        :unshared(partner)
      }

      covering = strip.bands.filter(band => band.start <= site < band.end)
      expect covering.size == 1 and covering[0].ink == ink
    }
  }
}
