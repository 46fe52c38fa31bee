import ./invent
import ./model { Heir }

// Any two generations, and someone in the later one with any of their ancestors in the earlier.
data Sample { seed: Int, depths: (Depth, Depth), descendant: Seat, place: u16 }

fn Sample.pair(self, history: Village) -> Pair {
  top = max(max(@depths.0, @depths.1), 1)
  bottom = min(min(@depths.0, @depths.1), top - 1)
  tree = model.tree_row(history, bottom, @descendant, top)
  Pair { top, ancestor: tree[Int(@place) % tree.size], bottom, descendant: @descendant }
}

fn Line.heirs(self) -> List<Heir> {
  @links.map(link => Heir {
    depth: link.depth,
    strand: link.strand,
    strip: link.kept.map(set => set.map(side => side.name[..1]) else ".").join(""),
  })
}

test "the lines, and what each person on them kept, are the model's" (sample: Sample) {
  history = invent.village(sample.seed)
  pair = sample.pair(history)
  expect lines(history, pair).map(line => line.heirs())
    == model.lines(history, pair.top, pair.ancestor, pair.bottom, pair.descendant)
}

test "each inherited site arrives by one line, and no other arrives" (sample: Sample) {
  history = invent.village(sample.seed)
  pair = sample.pair(history)
  ends = lines(history, pair).map(line => line.end())
  labels = model.copy_down(history, pair.top, pair.bottom)[pair.descendant]
  for side in Side.all {
    for site, label in labels.on(side) {
      arrived = ends.filter(end => end.strand.side == side).filter_map(end => end.kept[site])
      expect arrived == if label.seat == pair.ancestor { [label.side].list() } else { [] }
    }
  }
}

test "no line leads to someone outside the family" {
  history = invent.village(2)
  tree = model.tree_row(history, 0, 0, 5)
  for ancestor in 0..36 {
    pair = Pair { top: 5, ancestor, bottom: 0, descendant: 0 }
    expect lines(history, pair).size == tree.count(seat => seat == ancestor)
  }
}

fn expect_order(history: Village, pair: Pair, other: Seat?) {
  meetings = other.map(
    seat => kinship.sites_meeting_in(history, pair.descendant, seat, pair.top, pair.ancestor)
  ) else Sites {}
  found = model.lines(history, pair.top, pair.ancestor, pair.bottom, pair.descendant)
  expect ranked(history, pair, meetings)
      .map(line => (line.heirs(), List.filled_by(60, site => line.has_star(meetings, site))))
    == model.in_order(history, found, other)
}

test "lines are ordered by sites, then by generations, then mother first" (sample: Sample) {
  history = invent.village(sample.seed)
  expect_order(history, sample.pair(history), none)
}

test "wherever two villagers meet, the lines have the model's stars, and those come first" (
  seed: Int,
  own: Seat,
  apart: Seat,
  stretch: u8,
) {
  history = invent.village(seed)
  other: Seat = (own + max(apart, 1)) % 36
  stretches = kinship.shared_stretches(history, own, other)
  if stretches.is_empty() { return }
  place = stretches[Int(stretch) % stretches.size].meeting
  pair = Pair { top: place.depth, ancestor: place.strand.seat, bottom: 0, descendant: own }
  expect_order(history, pair, other)
}
