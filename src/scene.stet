// What one moment of the exhibit shows, apart from where it goes on the screen.
import ./genome { Side, Site, site_count }
import ./village { BySeat, Depth, Seat, Village, population }

// One of two villagers who are being compared.
pub type Partner = first | second

// What a site is colored with.
pub type Ink =
  // Each site of the picked person's two sets has its own color, which it keeps wherever it goes.
  | rainbow(Side)
  // With two villagers, each has a color, until a stretch that they share has met.
  | unshared(Partner)
  | shared(Partner)
  | met

// The ink on a person's two sets of chromosomes.
pub data Paint { sets: [[Ink?; site_count]; 2] = [[none; site_count]; 2] }

pub fn Paint.at(self, side: Side, site: Site) -> Ink? { @sets[Int(side)][site] }

pub fn Paint.put(edit self, side: Side, site: Site, ink: Ink) { @sets[Int(side)][site] = ink }

pub fn Paint.inked_sites(self) -> Size {
  claim (result > 0) == any side: Side, site: Site { @at(side, site) is not none }

  @sets.sum(set => set.count(ink => ink is not none))
}

// A candidate is waiting to be picked, and an outsider has no part in the story. Someone who's gray
// is family, but holds none of its pieces.
pub type Standing = candidate | outsider | gray | colored

// One person in the generation on show.
pub data Card {
  name: Text,
  standing: Standing = :outsider,
  lines: Size = 0,
  is_starred: Bool = false,
  paint: Paint = Paint {},
}

pub fn blank_cards(history: Village, depth: Depth, is_picking: Bool) -> BySeat<Card> {
  standing: Standing = if is_picking { :candidate } else { :outsider }
  List.filled_by(population, seat => Card { name: history.person(depth, seat).name, standing })
}

// The sites from `start` up to `end`. A band with no ink has vanished. After a step, a band is
// selected if it came from the person at the cursor (one villager), meets in them (two villagers)
// or has come down to them (a founder).
pub data Band { start: Site, end: Size, ink: Ink?, label: Text = "", is_selected: Bool = false }
  where start < end <= site_count

// One of a picked person's two sets of chromosomes.
pub data Strip { title: Text, bands: List<Band> }

pub data Scene {
  caption: Text,
  strips: List<Strip>,
  // Two lines about the whole generation, and two about the person at the cursor.
  summary: [Text; 2],
  detail: [Text; 2],
  cards: BySeat<Card>,
}

// The person who's most worth a look when a generation first appears. Among stars that's the first,
// because the tour of meetings goes on from the cursor.
pub fn Scene.most_notable(self) -> Seat {
  claim every seat: Seat {
    if @cards[seat].is_starred { @cards[result].is_starred and result <= seat }
  }

  seat = @cards.find_where(card => card.is_starred)
    else @cards.find_max_by(card => (card.paint.inked_sites(), card.lines))
  seat else panic("a generation has people")
}
