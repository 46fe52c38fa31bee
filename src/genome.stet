// The chromosomes of this invented people, and how a parent shuffles them for a child.
//
// One set of chromosomes is laid end to end as a row of sites. A site is never split.
import random { Rng }

pub const site_count = 60

// The site at which each chromosome begins.
pub const chromosome_starts = [0, 25, 45]

// This gives a child about two crossovers from each parent. Real people have many more, so it takes
// them longer to lose an ancestor than a visitor would care to wait.
const crossover_chance = 0.035

pub type Site = Int where 0 <= it < site_count

// Everyone has two sets of chromosomes, one from each parent.
pub type Side = mother | father

pub table Side.other(self) -> Side {
  :mother => :father
  :father => :mother
}

// For each site of the set that a parent passes down, which of the parent's own two sets it copies.
pub type Shuffle = [Side; site_count]

pub fn starts_chromosome(site: Int) -> Bool { chromosome_starts.has(site) }

// Chromosomes are numbered from 0.
pub fn chromosome_of(site: Site) -> Int { chromosome_starts.count(start => start <= site) - 1 }

// Each chromosome starts from either of the parent's sets, and switches at each crossover.
pub fn shuffle(edit rng: Rng) -> Shuffle {
  var sides: Shuffle = [:mother; site_count], side = Side.mother
  for site in 0..site_count {
    if rng.chance(if starts_chromosome(site) { 0.5 } else { crossover_chance }) {
      side = side.other()
    }

    sides[site] = side
  }

  sides
}
