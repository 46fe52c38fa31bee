import ./invent
import ./model

test "shared stretches are where the model's labels first agree" (
  seed: Int,
  first: Seat,
  second: Seat,
) {
  history = invent.village(seed)
  stretches = shared_stretches(history, first, second)
  by_depth = List.filled_by(13, depth => model.copy_down(history, depth, 0))
  for a in Side.all {
    for b in Side.all {
      for site in 0..site_count {
        found = stretches
          .filter(each => each.first == a and each.second == b and each.start <= site < each.end)
          .map(each => each.meeting)
        depth = by_depth.find_where(
          today => today[first].on(a)[site] == today[second].on(b)[site]
        ) else {
          expect found.is_empty()
          continue
        }

        expect found == [Meeting { depth, strand: by_depth[depth][first].on(a)[site] }]
      }
    }
  }
}

test "about half of what siblings got from a parent meets in that parent" {
  var pairs = 0, sites = 0
  for seed in 0..100 {
    history = invent.village(seed)
    if history.parent(0, 0, :mother) != history.parent(0, 1, :mother) { continue }
    pairs += 1
    for stretch in shared_stretches(history, 0, 1) {
      if stretch.meeting.depth == 1 {
        expect stretch.meeting.strand.seat == history.parent(0, 0, stretch.first)
        sites += stretch.end - stretch.start
      }
    }
  }

  expect pairs > 30 and 54 * pairs < sites < 66 * pairs
}
