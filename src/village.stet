// A village's whole history: who was born to whom, and what each parent passed down.
import ./genome { Shuffle, Side, Site }

// The number of people in each generation.
pub const population = 36

// The founders lived this many generations before today's villagers.
pub const founding_depth = 12

const present_year = 2000
const years_per_generation = 25

// A generation, counted back from today's, which is 0.
pub type Depth = Int where 0 <= it <= founding_depth

// A person's place in their generation. A depth and a seat together identify one person.
pub type Seat = Int where 0 <= it < population

pub type Sex = female | male
pub data Person { name: Text, sex: Sex }

// One of a person's two sets of chromosomes: the one that they got from this side.
pub data Strand { seat: Seat, side: Side }

// What a child got from one parent, who is in the generation before.
pub data Inheritance { parent: Seat, shuffle: Shuffle }
pub data Birth { mother: Inheritance, father: Inheritance }

// Both are indexed by depth, and then by seat. The founders' births aren't known.
pub data Village {
  name: Text,
  people: [[Person; population]; founding_depth + 1],
  births: [[Birth; population]; founding_depth],
}

pub fn birth_year(depth: Depth) -> Int { present_year - depth * years_per_generation }

pub fn Village.person(self, depth: Depth, seat: Seat) -> read Person { @people[depth][seat] }

pub fn Village.parent(self, depth: Depth, child: Seat, side: Side) -> Seat {
  require depth < founding_depth

  match side {
    :mother => @births[depth][child].mother.parent
    :father => @births[depth][child].father.parent
  }
}

// Returns the strand in the generation before from which this site of `strand` was copied.
pub fn Village.source(self, depth: Depth, strand: Strand, site: Site) -> Strand {
  require depth < founding_depth
  claim result.seat == @parent(depth, strand.seat, strand.side)

  match strand.side {
    :mother => @births[depth][strand.seat].mother.source(site)
    :father => @births[depth][strand.seat].father.source(site)
  }
}

fn Inheritance.source(self, site: Site) -> Strand { Strand { seat: @parent, side: @shuffle[site] } }

// What it means for a site of a strand at depth `from` to have come from a strand at depth `to`.
// This reads the births by itself, so that it's a check on `source` too.
pub spec fn true_origin(
  village: Village,
  from: Depth,
  strand: Strand,
  site: Site,
  to: Depth,
) -> Strand {
  if to <= from { return strand }
  child = true_origin(village, from, strand, site, to - 1)
  birth = village.births[to - 1][child.seat]
  inherited = if child.side is :mother { birth.mother } else { birth.father }
  Strand { seat: inherited.parent, side: inherited.shuffle[site] }
}

// Follows one site of a strand at depth `from` back to the strand that carried it at depth `to`.
pub fn Village.origin(self, from: Depth, strand: Strand, site: Site, to: Depth) -> Strand {
  require from <= to
  claim result == true_origin(self, from, strand, site, to)

  var carrier = strand
  for depth in from..to {
    invariant carrier == true_origin(self, from, strand, site, depth)

    carrier = @source(depth, carrier, site)
  }

  carrier
}
