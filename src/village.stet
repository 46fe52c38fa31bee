// A village's whole history: who was born to whom, and what each parent passed down.
import ./genome { Shuffle, Side, Site }

// The number of people in each generation.
pub const population = 36

// The founders lived this many generations before today's villagers.
pub const founding_depth = 12

const present_year = 2000
const years_per_generation = 25

// A generation, counted back from today's, which is 0.
pub type Depth = Int where 0 <= it <= founding_depth

// A person's place in their generation. A depth and a seat together identify one person.
pub type Seat = Int where 0 <= it < population

pub type Sex = female | male
pub data Person { name: Text, sex: Sex }

// What a child got from one parent, who is in the generation before.
pub data Inheritance { parent: Seat, shuffle: Shuffle }
pub data Birth { mother: Inheritance, father: Inheritance }

// Both are indexed by depth, and then by seat. The founders' births aren't known.
pub data Village {
  name: Text,
  people: [[Person; population]; founding_depth + 1],
  births: [[Birth; population]; founding_depth],
}

pub fn birth_year(depth: Depth) -> Int { present_year - depth * years_per_generation }

pub fn Village.person(self, depth: Depth, seat: Seat) -> read Person { @people[depth][seat] }

pub fn Village.parent(self, depth: Depth, child: Seat, side: Side) -> Seat {
  require depth < founding_depth

  match side {
    :mother => @births[depth][child].mother.parent
    :father => @births[depth][child].father.parent
  }
}
