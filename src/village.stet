// A village's whole history: who was born to whom, and what each parent passed down.
import ./genome { Shuffle, Side, Site }

// The number of people in each generation.
pub const population = 36

// The founders lived this many generations before today's villagers.
pub const founding_depth = 12

const present_year = 2000
const years_per_generation = 25

// A generation, counted back from today's, which is 0.
pub type Depth = Int where 0 <= it <= founding_depth

// A person's place in their generation. A depth and a seat together identify one person.
pub type Seat = Int where 0 <= it < population

pub type Sex = female | male
pub data Person { name: Text, sex: Sex }

// One of a person's two sets of chromosomes: the one that they got from this side.
pub data Strand { seat: Seat, side: Side }

// What a child got from one parent, who is in the generation before.
pub data Inheritance { parent: Seat, shuffle: Shuffle }
pub data Birth { mother: Inheritance, father: Inheritance }

// Something for each person in a generation.
pub type BySeat<T> = List<T> where it.size == population

// Both lists are indexed by depth. The founders' births aren't known.
pub data Village { name: Text, people: List<BySeat<Person>>, births: List<BySeat<Birth>> }
  where people.size == founding_depth + 1 and births.size == founding_depth

pub fn birth_year(depth: Depth) -> Int { present_year - depth * years_per_generation }

pub fn Village.person(self, depth: Depth, seat: Seat) -> read Person { @people[depth][seat] }

pub fn Village.parent(self, depth: Depth, child: Seat, side: Side) -> Seat {
  require depth < founding_depth

  match side {
    :mother => @births[depth][child].mother.parent
    :father => @births[depth][child].father.parent
  }
}

// Returns the strand in the generation before from which this site of `strand` was copied.
pub fn Village.source(self, depth: Depth, strand: Strand, site: Site) -> Strand {
  require depth < founding_depth
  claim result.seat == @parent(depth, strand.seat, strand.side)

  match strand.side {
    :mother => @births[depth][strand.seat].mother.source(site)
    :father => @births[depth][strand.seat].father.source(site)
  }
}

fn Inheritance.source(self, site: Site) -> Strand { Strand { seat: @parent, side: @shuffle[site] } }

// What it means for a site of a strand at depth `from` to have come from a strand at depth `to`.
// This reads the births by itself, so that it's a check on `source` too.
pub spec fn true_origin(
  village: Village,
  from: Depth,
  strand: Strand,
  site: Site,
  to: Depth,
) -> Strand {
  if to <= from { return strand }
  birth = village.births[from][strand.seat]
  inherited = if strand.side is :mother { birth.mother } else { birth.father }
  copied = Strand { seat: inherited.parent, side: inherited.shuffle[site] }
  true_origin(village, from + 1, copied, site, to)
}

// Follows one site of a strand at depth `from` back to the strand that carried it at depth `to`.
pub fn Village.origin(self, from: Depth, strand: Strand, site: Site, to: Depth) -> Strand {
  require from <= to
  claim result == true_origin(self, from, strand, site, to)

  var carrier = strand
  for depth in from..to { carrier = @source(depth, carrier, site) }

  carrier
}

// No more lines can lead to one person than there are places in the top row of a family tree.
pub type LineCount = Size where it <= 1 << founding_depth

// The number of ways up the family tree from a person at depth `from` to one at depth `to`.
pub spec fn true_lines(
  village: Village,
  from: Depth,
  person: Seat,
  to: Depth,
  ancestor: Seat,
) -> Int {
  claim result >= 0
  claim result <= 1 << max(to - from, 0)

  if to <= from {
    return if person == ancestor { 1 } else { 0 }
  }

  birth = village.births[from][person]
  true_lines(village, from + 1, birth.mother.parent, to, ancestor)
    + true_lines(village, from + 1, birth.father.parent, to, ancestor)
}

// For everyone at depth `from`, counts the lines that lead from them to one person at depth `to`.
pub fn Village.lines(self, from: Depth, to: Depth, ancestor: Seat) -> BySeat<Size> {
  require from <= to
  claim every person: Seat {
    result[person] == true_lines(self, from, person, to, ancestor)
  }

  var counts: BySeat<Size> = List.filled(population, 0)
  counts[ancestor] = 1
  for depth in reverse from..to {
    counts = List.filled_by(population, child => {
      counts[@parent(depth, child, :mother)] + counts[@parent(depth, child, :father)]
    })
  }

  counts
}

// Nobody inherits anything from someone who isn't their ancestor.
pub proof fn origin_is_an_ancestor(
  village: Village,
  from: Depth,
  strand: Strand,
  site: Site,
  to: Depth,
) {
  claim true_lines(
    village,
    from,
    strand.seat,
    to,
    true_origin(village, from, strand, site, to).seat,
  ) > 0

  if from < to {
    origin_is_an_ancestor(village, from + 1, village.source(from, strand, site), site, to)
  }
}
