// Finds each line of descent between two people, and what came down it.
import ./genome { Side, Site, site_count }
import ./kinship { Sites }
import ./village { Depth, Seat, Strand, Village, true_lines, true_origin }

// Someone in the generation at depth `top`, and someone in the later one at depth `bottom`.
pub data Pair { top: Depth, ancestor: Seat, bottom: Depth, descendant: Seat } where bottom < top

// For each site, the ancestor's set that it's a copy of, or none if it didn't come down this line.
pub type Kept = [Side?; site_count]

// Someone below the ancestor, and the set that they got from the person above them.
pub data Link { depth: Depth, strand: Strand, kept: Kept }

pub fn Link.sites(self) -> Size {
  claim result <= site_count
  claim (result > 0) == any site: Site { @kept[site] is not none }

  @kept.count(set => set is not none)
}

// The links run from the ancestor's child down to the descendant.
pub type Line { pub readonly links: List<Link> } where links.size > 0
  // A site that's lost never returns further down, and one that's kept never changes its color.
  claim every below in 0..@links.size, above in 0..below, site: Site {
    @links[below].kept[site] is none or @links[below].kept[site] == @links[above].kept[site]
  }

pub fn Line.end(self) -> read Link { @links[@links.size - 1] }

pub spec fn Line.brings(self, side: Side, site: Site) -> Bool {
  @end().strand.side == side and @end().kept[site] is not none
}

spec fn Line.route(self) -> [Strand] { @links.map(link => link.strand) }

// The strands of `route` lead from parent to child, from the ancestor down to this person.
spec fn leads_to(
  history: Village,
  top: Depth,
  ancestor: Seat,
  depth: Depth,
  seat: Seat,
  route: [Strand],
) -> Bool {
  if depth >= top { return route.size == 0 and seat == ancestor }
  last = route.last() else return false
  birth = history.births[depth][seat]
  parent = if last.side is :mother { birth.mother.parent } else { birth.father.parent }
  last.seat == seat and leads_to(history, top, ancestor, depth + 1, parent, route[..route.size - 1])
}

// Every line between the two is there exactly once, and nothing else is.
pub spec fn has_each_line_once(history: Village, pair: Pair, found: [Line]) -> Bool {
  every route: [Strand] {
    found.count(line => line.route() == route)
      == Int(leads_to(history, pair.top, pair.ancestor, pair.bottom, pair.descendant, route))
  }
}

// Each site that the descendant inherited from the ancestor arrives by one line, and no other does.
pub spec fn brings_each_site_once(history: Village, pair: Pair, found: [Line]) -> Bool {
  every side: Side, site: Site {
    found.count(line => line.brings(side, site)) == Int(
      true_origin(history, pair.bottom, Strand { seat: pair.descendant, side }, site, pair.top).seat
        == pair.ancestor
    )
  }
}

// Each person keeps just the sites that came from the ancestor through everyone above them, and
// knows from which of the ancestor's sets.
pub spec fn is_true_line(history: Village, top: Depth, ancestor: Seat, line: Line) -> Bool {
  every at, link in line.links {
    link.depth == top - 1 - at and is_true_link(history, top, ancestor, link, line.links[..at])
  }
}

spec fn is_true_link(
  history: Village,
  top: Depth,
  ancestor: Seat,
  link: Link,
  above: [Link],
) -> Bool {
  every site: Site {
    origin = true_origin(history, link.depth, link.strand, site, top)
    if came_through(history, link, site, above) {
      origin.seat == ancestor and link.kept[site] == origin.side
    } else {
      link.kept[site] is none
    }
  }
}

spec fn came_through(history: Village, link: Link, site: Site, above: [Link]) -> Bool {
  every other in above {
    true_origin(history, link.depth, link.strand, site, other.depth) == other.strand
  }
}

// `meetings` has the descendant's sites that meet another villager's in the ancestor.
pub fn Line.has_star(self, meetings: Sites, site: Site) -> Bool {
  @end().kept[site] is not none and meetings.has(@end().strand.side, site)
}

// Lists the lines in the order that a visitor sees them. The sort leaves ties as they were.
pub fn ranked(history: Village, pair: Pair, meetings: Sites) -> List<Line> {
  claim has_each_line_once(history, pair, result)
  claim brings_each_site_once(history, pair, result)
  claim every line in result { is_true_line(history, pair.top, pair.ancestor, line) }
  claim result.size == true_lines(history, pair.bottom, pair.descendant, pair.top, pair.ancestor)

  lines(history, pair).sorted_by(line => {
    stars =
      List.filled_by(site_count, site => line.has_star(meetings, site)).count(is_star => is_star)
    generations = line.links.count(link => link.sites() > 0)
    (-stars, -line.end().sites(), -generations)
  })
}

// Read upward from the descendant, a line through a mother comes before one through a father.
fn lines(history: Village, pair: Pair) -> List<Line> {
  claim has_each_line_once(history, pair, result)
  claim brings_each_site_once(history, pair, result)
  claim every line in result {
    is_true_line(history, pair.top, pair.ancestor, line)
      and line.end().depth == pair.bottom
      and line.end().strand.seat == pair.descendant
  }

  claim result.size == true_lines(history, pair.bottom, pair.descendant, pair.top, pair.ancestor)

  lines_into(history, pair, :mother) + lines_into(history, pair, :father)
}

// The lines that end in one of the descendant's two sets.
fn lines_into(history: Village, pair: Pair, side: Side) -> List<Line> {
  spec own = Strand { seat: pair.descendant, side }
  claim every route: [Strand] {
    result.count(line => line.route() == route) == Int(
      route.last() == own
        and leads_to(history, pair.top, pair.ancestor, pair.bottom, pair.descendant, route)
    )
  }

  claim every other: Side, site: Site {
    result.count(line => line.brings(other, site)) == Int(
      other == side and true_origin(history, pair.bottom, own, site, pair.top).seat == pair.ancestor
    )
  }

  claim every line in result {
    is_true_line(history, pair.top, pair.ancestor, line)
      and line.end().depth == pair.bottom
      and line.end().strand == own
  }

  claim result.size == true_lines(
    history,
    pair.bottom + 1,
    history.parent(pair.bottom, pair.descendant, side),
    pair.top,
    pair.ancestor,
  )

  (depth, strand) = (pair.bottom, Strand { seat: pair.descendant, side })
  parent = history.parent(depth, strand.seat, side)
  if depth + 1 == pair.top {
    if parent != pair.ancestor { return [] }
    var kept: Kept = [none; site_count]
    for site in 0..site_count { kept[site] = history.source(depth, strand, site).side }
    prove every site: Site {
      kept[site] == true_origin(history, depth, strand, site, pair.top).side
    }

    return [Line { links: [Link { depth, strand, kept }] }]
  }

  above = lines(history, Pair { ..pair, bottom: depth + 1, descendant: parent })
  found = above.map(line => line.extended(history, depth, strand))
  prove every route: [Strand] {
    found.count(line => line.route() == route)
      == if route.last() == strand {
        above.count(line => line.route() == route[..route.size - 1])
      } else {
        0
      }
  }

  prove every site: Site {
    found.count(line => line.brings(side, site))
      == above.count(line => line.brings(history.source(depth, strand, site).side, site))
  }

  // Nothing arrives in the descendant's other set.
  prove every other: Side, site: Site {
    if other != side { found.count(line => line.brings(other, site)) == 0 }
  }

  prove every line in above {
    is_true_line(history, pair.top, pair.ancestor, line.extended(history, depth, strand))
  } by {
    stays_true(history, pair.top, pair.ancestor, line, line.extended(history, depth, strand))
  }

  found
}

// `longer` is `line` with one more child, who keeps what they copied from the end of it.
spec fn extends(history: Village, longer: Line, line: Line) -> Bool {
  link = longer.end()
  link.depth < village.founding_depth and longer.links == line.links + [link] and every site: Site {
    link.kept[site]
      == if history.source(link.depth, link.strand, site) == line.end().strand {
        line.end().kept[site]
      } else {
        none
      }
  }
}

proof fn stays_true(history: Village, top: Depth, ancestor: Seat, line: Line, longer: Line) {
  require is_true_line(history, top, ancestor, line), extends(history, longer, line)
  require longer.end().depth + 1 == line.end().depth
  claim is_true_line(history, top, ancestor, longer)
}

// A child keeps a site only if it's copied from the set that their parent got on this line.
fn Line.extended(self, history: Village, depth: Depth, strand: Strand) -> Line {
  require depth < village.founding_depth
  claim extends(history, result, self)
  claim result.end().depth == depth and result.end().strand == strand
  claim result.route() == @route() + [strand]

  above = @end()
  var kept: Kept = [none; site_count]
  for site in 0..site_count {
    if history.source(depth, strand, site) == above.strand { kept[site] = above.kept[site] }
  }

  Line { links: @links + [Link { depth, strand, kept }] }
}
