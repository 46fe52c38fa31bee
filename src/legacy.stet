// Follows one founder's pieces forward to a later generation.
import ./genome { Side, Site, site_count }
import ./village { Depth, Seat, Strand, Village, founding_depth, population, true_origin }

// For each site of a strand, the founder's set that it's a copy of, or none if it isn't theirs.
pub fn inherited(history: Village, founder: Seat, depth: Depth, strand: Strand) -> List<Side?> {
  claim result.size == site_count

  // Stepping forward tells the same story as stepping back.
  claim every site: Site, side: Side {
    (result[site] == side)
      == (true_origin(history, depth, strand, site, founding_depth)
        == Strand { seat: founder, side })
  }

  List.filled_by(site_count, site => {
    origin = history.origin(depth, strand, site, founding_depth)
    if origin.seat == founder { origin.side } else { none }
  })
}

pub spec fn has_piece(history: Village, founder: Seat, depth: Depth, seat: Seat) -> Bool {
  any side: Side, site: Site {
    true_origin(history, depth, Strand { seat, side }, site, founding_depth).seat == founder
  }
}

// Whether anyone in this generation has a copy of one site of a founder's strand.
pub fn survives(history: Village, original: Strand, site: Site, depth: Depth) -> Bool {
  claim result == is_carried(history, original, site, depth)

  for seat in 0..population {
    if history.origin(depth, Strand { seat, side: :mother }, site, founding_depth) == original
        or history.origin(depth, Strand { seat, side: :father }, site, founding_depth) == original {
      return true
    }
  }

  false
}

spec fn carries(history: Village, original: Strand, site: Site, depth: Depth, seat: Seat) -> Bool {
  true_origin(history, depth, Strand { seat, side: :mother }, site, founding_depth) == original
    or true_origin(history, depth, Strand { seat, side: :father }, site, founding_depth) == original
}

pub spec fn is_carried(history: Village, original: Strand, site: Site, depth: Depth) -> Bool {
  any seat in 0..population { carries(history, original, site, depth, seat) }
}

// What has vanished from one generation is missing from all the later ones.
pub proof fn vanished_for_good(
  history: Village,
  original: Strand,
  site: Site,
  depth: Depth,
  later: Depth,
) {
  require later <= depth
  claim if not is_carried(history, original, site, depth) {
    not is_carried(history, original, site, later)
  }

  if later < depth { vanished_for_good(history, original, site, depth - 1, later) }
}
