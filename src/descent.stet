// Finds each line of descent between two people, and what came down it.
import arrays
import ./genome { Side, Site, site_count }
import ./kinship { Sites }
import ./village { Depth, Seat, Strand, Village }

// Someone in the generation at depth `top`, and someone in the later one at depth `bottom`.
pub data Pair { top: Depth, ancestor: Seat, bottom: Depth, descendant: Seat } where bottom < top

// For each site, the ancestor's set that it's a copy of, or none if it didn't come down this line.
pub type Kept = [Side?; site_count]

// Someone below the ancestor, and the set that they got from the person above them.
pub data Link { depth: Depth, strand: Strand, kept: Kept }

pub fn Link.sites(self) -> Size { @kept.count(set => set is not none) }

// The links run from the ancestor's child down to the descendant.
pub data Line { links: List<Link> } where links.size > 0

pub fn Line.end(self) -> read Link { @links[@links.size - 1] }

// `meetings` has the descendant's sites that meet another villager's in the ancestor.
pub fn Line.has_star(self, meetings: Sites, site: Site) -> Bool {
  @end().kept[site] is not none and meetings.has(@end().strand.side, site)
}

// Lists the lines in the order that a visitor sees them. The sort leaves ties as they were.
pub fn ranked(history: Village, pair: Pair, meetings: Sites) -> List<Line> {
  lines(history, pair).sorted_by(line => {
    stars =
      List.filled_by(site_count, site => line.has_star(meetings, site)).count(is_star => is_star)
    generations = line.links.count(link => link.sites() > 0)
    (-stars, -line.end().sites(), -generations)
  })
}

// Read upward from the descendant, a line through a mother comes before one through a father.
fn lines(history: Village, pair: Pair) -> List<Line> {
  lines_into(history, pair, pair.bottom, Strand { seat: pair.descendant, side: :mother })
    + lines_into(history, pair, pair.bottom, Strand { seat: pair.descendant, side: :father })
}

// The lines from the ancestor that end in this strand.
fn lines_into(history: Village, pair: Pair, depth: Depth, strand: Strand) -> List<Line> {
  require depth < pair.top

  parent = history.parent(depth, strand.seat, strand.side)
  if depth + 1 == pair.top {
    if parent != pair.ancestor { return [] }
    kept: Kept = arrays.filled_by(site => history.source(depth, strand, site).side)
    return [Line { links: [Link { depth, strand, kept }] }]
  }

  above = lines_into(history, pair, depth + 1, Strand { seat: parent, side: :mother })
    + lines_into(history, pair, depth + 1, Strand { seat: parent, side: :father })
  above.map(line => line.extended(history, depth, strand))
}

// A child keeps a site only if it's copied from the set that their parent got on this line.
fn Line.extended(self, history: Village, depth: Depth, strand: Strand) -> Line {
  require depth < village.founding_depth

  above = @end()
  kept: Kept = arrays.filled_by(site => {
    if history.source(depth, strand, site) == above.strand { above.kept[site] } else { none }
  })

  Line { links: @links + [Link { depth, strand, kept }] }
}
