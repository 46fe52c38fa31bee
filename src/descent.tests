import ./invent
import ./model { Heir }
import ./samples { Comparison, Kin }

fn Line.heirs(self) -> List<Heir> {
  @links.map(link => Heir {
    depth: link.depth,
    strand: link.strand,
    strip: link.kept.map(set => set.map(side => side.name[..1]) else ".").join(""),
  })
}

test "the lines, and what each person on them kept, are the model's" (kin: Kin) {
  history = invent.village(kin.seed)
  pair = kin.pair(history)
  expect lines(history, pair).map(line => line.heirs())
    == model.lines(history, pair.top, pair.ancestor, pair.bottom, pair.descendant)
}

test "each inherited site arrives by one line, and no other arrives" (kin: Kin) {
  history = invent.village(kin.seed)
  pair = kin.pair(history)
  ends = lines(history, pair).map(line => line.end())
  labels = model.copy_down(history, pair.top, pair.bottom)[pair.descendant]
  for side in Side.all {
    for site, label in labels.on(side) {
      arrived = ends.filter(end => end.strand.side == side).filter_map(end => end.kept[site])
      expect arrived == if label.seat == pair.ancestor { [label.side].list() } else { [] }
    }
  }
}

test "no line leads to someone outside the family" {
  history = invent.village(2)
  tree = model.tree_row(history, 0, 0, 5)
  for ancestor in 0..36 {
    pair = Pair { top: 5, ancestor, bottom: 0, descendant: 0 }
    expect lines(history, pair).size == tree.count(seat => seat == ancestor)
  }
}

fn expect_order(history: Village, pair: Pair, other: Seat?) {
  meetings = other.map(
    seat => kinship.sites_meeting_in(history, pair.descendant, seat, pair.top, pair.ancestor)
  ) else Sites {}
  found = model.lines(history, pair.top, pair.ancestor, pair.bottom, pair.descendant)
  expect ranked(history, pair, meetings)
      .map(line => (line.heirs(), List.filled_by(60, site => line.has_star(meetings, site))))
    == model.in_order(history, found, other)
}

test "lines are ordered by sites, then by generations, then mother first" (kin: Kin) {
  history = invent.village(kin.seed)
  expect_order(history, kin.pair(history), none)
}

test "wherever two villagers meet, the lines have the model's stars, and those come first" (
  comparison: Comparison,
) {
  history = invent.village(comparison.seed)
  expect_order(history, comparison.pair(history) else return, comparison.other())
}
