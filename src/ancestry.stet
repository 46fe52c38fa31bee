// Walks one of today's villagers back to an earlier generation.
import ./genome { Side, Site, site_count }
import ./pieces { Piece }
import ./village { Depth, LineCount, Seat, Strand, Village, population, true_lines, true_origin }

// The villager's two sets of chromosomes, cut up by the strand that carried each piece.
pub data Trace { from_mother: List<Piece<Strand>>, from_father: List<Piece<Strand>> }

pub fn Trace.pieces(self, side: Side) -> [Piece<Strand>] {
  match side {
    :mother => @from_mother
    :father => @from_father
  }
}

pub fn trace_back(history: Village, villager: Seat, depth: Depth) -> Trace {
  // The pieces cover the villager's chromosomes exactly once.
  claim every side: Side, site: Site {
    result.pieces(side).count(piece => piece.start <= site < piece.end) == 1
  }

  // All of a piece came from the ancestor that it names.
  claim every side: Side {
    every piece in result.pieces(side) {
      every site in piece.start..piece.end {
        piece.source == true_origin(history, 0, Strand { seat: villager, side }, site, depth)
      }
    }
  }

  Trace {
    from_mother: trace_strand(history, Strand { seat: villager, side: :mother }, depth),
    from_father: trace_strand(history, Strand { seat: villager, side: :father }, depth),
  }
}

fn trace_strand(history: Village, strand: Strand, depth: Depth) -> List<Piece<Strand>> {
  pieces.cut(List.filled_by(site_count, site => history.origin(0, strand, site, depth)))
}

// One person, however many `lines` lead to them. `sites` is how much of the villager they passed
// down.
pub data Ancestor { seat: Seat, lines: LineCount, sites: Size }

pub fn Ancestor.left_no_trace(self) -> Bool { @sites == 0 }

// Lists the villager's ancestors in one generation.
pub fn ancestors(history: Village, villager: Seat, depth: Depth) -> List<Ancestor> {
  // Each ancestor is listed once, and nobody else is.
  claim every seat: Seat {
    result.count(ancestor => ancestor.seat == seat)
      == if true_lines(history, 0, villager, depth, seat) > 0 { 1 } else { 0 }
  }

  claim every ancestor in result {
    ancestor.lines == true_lines(history, 0, villager, depth, ancestor.seat)
  }

  // An ancestor has left no trace exactly when nothing in the villager came from them.
  claim every ancestor in result {
    ancestor.left_no_trace() == not has_inherited(history, villager, depth, ancestor.seat)
  }

  sites = sites_by_ancestor(history, villager, depth)
  var found = List<Ancestor>()
  for seat in 0..population {
    invariant every other: Seat {
      found.count(ancestor => ancestor.seat == other)
        == if other < seat and true_lines(history, 0, villager, depth, other) > 0 { 1 } else { 0 }
    }

    lines = history.lines(0, depth, seat)[villager]
    if lines > 0 { found.push(Ancestor { seat, lines, sites: sites[seat] }) }
  }

  found
}

pub spec fn is_ancestor(history: Village, villager: Seat, depth: Depth, seat: Seat) -> Bool {
  true_lines(history, 0, villager, depth, seat) > 0
}

pub spec fn has_inherited(history: Village, villager: Seat, depth: Depth, ancestor: Seat) -> Bool {
  any site in 0..site_count { gave_site(history, villager, depth, ancestor, site) }
}

// The villager has a copy of this site of an ancestor's strand, on either of their own two.
pub spec fn passed_down(
  history: Village,
  villager: Seat,
  depth: Depth,
  strand: Strand,
  site: Site,
) -> Bool {
  true_origin(history, 0, Strand { seat: villager, side: :mother }, site, depth) == strand
    or true_origin(history, 0, Strand { seat: villager, side: :father }, site, depth) == strand
}

// Nobody who passed something down can be missing from the list of ancestors.
pub proof fn givers_are_ancestors(history: Village, villager: Seat, depth: Depth) {
  claim every seat: Seat {
    if has_inherited(history, villager, depth, seat) { is_ancestor(history, villager, depth, seat) }
  }

  prove every site: Site {
    is_ancestor(
      history,
      villager,
      depth,
      true_origin(history, 0, Strand { seat: villager, side: :mother }, site, depth).seat,
    )
      and is_ancestor(
        history,
        villager,
        depth,
        true_origin(history, 0, Strand { seat: villager, side: :father }, site, depth).seat,
      )
  } by {
    village.origin_is_an_ancestor(history, 0, Strand { seat: villager, side: :mother }, site, depth)

    // The same goes for the father's side.
    village.origin_is_an_ancestor(history, 0, Strand { seat: villager, side: :father }, site, depth)
  }
}

spec fn gave_site(
  history: Village,
  villager: Seat,
  depth: Depth,
  ancestor: Seat,
  site: Site,
) -> Bool {
  true_origin(history, 0, Strand { seat: villager, side: :mother }, site, depth).seat == ancestor
    or true_origin(history, 0, Strand { seat: villager, side: :father }, site, depth).seat
      == ancestor
}

fn sites_by_ancestor(history: Village, villager: Seat, depth: Depth) -> [Size; population] {
  claim every seat: Seat {
    (result[seat] > 0) == has_inherited(history, villager, depth, seat)
  }

  var sites: [Size; population] = [0; population]
  for site in 0..site_count {
    sites[history.origin(0, Strand { seat: villager, side: :mother }, site, depth).seat] += 1
    sites[history.origin(0, Strand { seat: villager, side: :father }, site, depth).seat] += 1
  }

  sites
}
