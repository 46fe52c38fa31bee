// Walks one of today's villagers back to an earlier generation.
import arrays
import ./genome { Side, Site, site_count }
import ./pieces { Piece }
import ./village { Depth, Seat, Strand, Village, true_origin }

// The villager's two sets of chromosomes, cut up by the strand that carried each piece.
pub data Trace { from_mother: List<Piece<Strand>>, from_father: List<Piece<Strand>> }

pub fn Trace.pieces(self, side: Side) -> [Piece<Strand>] {
  match side {
    :mother => @from_mother
    :father => @from_father
  }
}

pub fn trace_back(history: Village, villager: Seat, depth: Depth) -> Trace {
  // The pieces cover the villager's chromosomes exactly once.
  claim every side: Side, site: Site {
    result.pieces(side).count(piece => piece.start <= site < piece.end) == 1
  }

  // All of a piece came from the ancestor that it names.
  claim every side: Side {
    every piece in result.pieces(side) {
      every site in piece.start..piece.end {
        piece.source == true_origin(history, 0, Strand { seat: villager, side }, site, depth)
      }
    }
  }

  Trace {
    from_mother: trace_strand(history, Strand { seat: villager, side: :mother }, depth),
    from_father: trace_strand(history, Strand { seat: villager, side: :father }, depth),
  }
}

fn trace_strand(history: Village, strand: Strand, depth: Depth) -> List<Piece<Strand>> {
  pieces.cut(arrays.filled_by(site => history.origin(0, strand, site, depth)))
}
