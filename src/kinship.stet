// Finds the stretches that two of today's villagers share, and the ancestors in whom they meet.
import ./genome { Side, Site, site_count }
import ./pieces { Piece }
import ./village { Depth, Seat, Strand, Village, founding_depth, true_origin }

// The ancestor's strand of which both villagers have a copy.
pub data Meeting { depth: Depth, strand: Strand }

// The two strands have one origin at this depth and site.
spec fn have_met(history: Village, a: Strand, b: Strand, site: Site, depth: Depth) -> Bool {
  true_origin(history, 0, a, site, depth) == true_origin(history, 0, b, site, depth)
}

// Follows one site of two strands back until they join. Returns none if they come from different
// strands of the founders.
pub fn meeting(history: Village, a: Strand, b: Strand, site: Site) -> Meeting? {
  claim (result is none)
    == every depth in 0..=founding_depth { not have_met(history, a, b, site, depth) }

  // Both really inherited the site from that ancestor, and from nobody later.
  claim if result is some(found) {
    found.strand == true_origin(history, 0, a, site, found.depth)
      and found.strand == true_origin(history, 0, b, site, found.depth)
  }

  claim if result is some(found) {
    every later in 0..found.depth { not have_met(history, a, b, site, later) }
  }

  for depth in 0..founding_depth + 1 {
    strand = history.origin(0, a, site, depth)
    if strand == history.origin(0, b, site, depth) { return Meeting { depth, strand } }
  }

  none
}

// The sites from `start` up to `end`, on one set of the first villager's and one of the second's.
pub data Stretch { first: Side, second: Side, start: Site, end: Size, meeting: Meeting }

// Compares each of one villager's two sets with each of the other's.
pub fn shared_stretches(history: Village, first: Seat, second: Seat) -> List<Stretch> {
  var found = List<Stretch>()
  for first_side in Side.all {
    for second_side in Side.all {
      (a, b) =
        (Strand { seat: first, side: first_side }, Strand { seat: second, side: second_side })
      meetings = List.filled_by(site_count, site => meeting(history, a, b, site))
      for piece in pieces.cut(meetings) {
        shared = piece.source else continue
        found.push(Stretch {
          first: first_side,
          second: second_side,
          start: piece.start,
          end: piece.end,
          meeting: shared,
        })
      }
    }
  }

  found
}
