// A slow and obvious model for the tests. The program follows sites back in time, so this goes the
// other way: it labels one generation's chromosomes and copies the labels down, as the births did.
import ./genome { Side }
import ./village { Depth, Inheritance, Seat, Strand, Village }

// The label at each site of one person's two sets.
pub data Labels { mother: List<Strand>, father: List<Strand> }

pub fn Labels.on(self, side: Side) -> [Strand] {
  if side is :mother { @mother } else { @father }
}

// How many of this person's 120 sites came from one of the people who were labeled.
pub fn Labels.sites_from(self, seat: Int) -> Int {
  (@mother + @father).count(label => label.seat == seat)
}

pub fn percent(sites: Int) -> Text { "{(F64(100 * sites) / 120.0).round()}%" }

fn passed_down(parents: [Labels], inherited: Inheritance) -> List<Strand> {
  List.filled_by(60, site => parents[inherited.parent].on(inherited.shuffle[site])[site])
}

// Returns the labels of everyone at depth `to`, after labeling everyone at the earlier depth
// `from`.
pub fn copy_down(history: Village, from: Depth, to: Depth) -> List<Labels> {
  var people = List.filled_by(36, seat => Labels {
    mother: List.filled(60, Strand { seat, side: :mother }),
    father: List.filled(60, Strand { seat, side: :father }),
  })

  for depth in reverse to..from {
    people = history.births[depth].map(birth => Labels {
      mother: passed_down(people, birth.mother),
      father: passed_down(people, birth.father),
    })
  }

  people
}

// Returns the row of the family tree at depth `to`, in which one person may fill several places.
pub fn tree_row(history: Village, from: Depth, person: Int, to: Depth) -> List<Int> {
  var row: List<Int> = [person]
  for depth in from..to {
    var above = List<Int>()
    for child in row {
      above.push(history.births[depth][child].mother.parent)
      above.push(history.births[depth][child].father.parent)
    }

    row = above
  }

  row
}

// Someone below the ancestor on a line. Their strip has m or f for each site that came down the
// line from the ancestor's mother's or father's set, and a dot for any other.
pub data Heir { depth: Depth, strand: Strand, strip: Text }

pub fn Heir.sites(self) -> Int { 60 - @strip.count(".") }

// Returns a line for each place that the ancestor fills in the family tree, from the mother's side
// to the father's. Each runs from the ancestor's child down.
pub fn lines(
  history: Village,
  top: Depth,
  ancestor: Int,
  bottom: Depth,
  descendant: Int,
) -> List<List<Heir>> {
  tree = List.filled_by(top + 1, depth => tree_row(history, bottom, descendant, max(depth, bottom)))
  var found = List<List<Heir>>()
  for top_place, seat in tree[top] {
    if seat != ancestor { continue }
    var line = List<Heir>(), place = top_place, sets = ["m".repeat(60), "f".repeat(60)]
    for depth in reverse bottom..top {
      strand = Strand { seat: tree[depth][place / 2], side: Side.all[place % 2] }
      birth = history.births[depth][strand.seat]
      shuffle = if strand.side is :mother { birth.mother.shuffle } else { birth.father.shuffle }
      strip = List.filled_by(60, site => sets[Int(shuffle[site])][site..site + 1]).join("")
      line.push(Heir { depth, strand, strip })
      sets = [".".repeat(60), ".".repeat(60)]
      sets[place % 2] = strip
      place /= 2
    }

    found.push(line)
  }

  found
}

// Which sites of the set at the end of this line meet the other villager's in the ancestor. Labels
// that agree at the ancestor's generation, and not at the next, have met there.
pub fn stars(history: Village, line: [Heir], other: Int) -> List<Bool> {
  (top, end) = (Depth(line[0].depth + 1), line[line.size - 1])
  (there, below) = (copy_down(history, top, 0), copy_down(history, top - 1, 0))
  List.filled_by(
    60,
    site => end.strip[site] != '.' and Side.all.any(theirs => {
      there[end.strand.seat].on(end.strand.side)[site] == there[other].on(theirs)[site]
        and below[end.strand.seat].on(end.strand.side)[site] != below[other].on(theirs)[site]
    }),
  )
}

// The same lines in the order of the page, each with its stars.
pub fn in_order(
  history: Village,
  found: [List<Heir>],
  other: Seat?,
) -> List<(List<Heir>, List<Bool>)> {
  starred = found.map(line => match other {
    some(seat) if line[line.size - 1].sites() > 0 => (copy line, stars(history, line, seat))
    else => (copy line, List.filled(60, false))
  })

  starred.sorted_by(
    ((line, marks)) => (
      marks.count(is_star => not is_star),
      60 - line[line.size - 1].sites(),
      line.count(heir => heir.sites() == 0),
      line.reversed().map(heir => heir.strand.side is :father),
    )
  )
}
