test "a seed always gives the same village, and another seed gives another" {
  expect village(7) == village(7)
  expect village(7).births != village(8).births
}

test "every child has a mother and a father, who have no other partner" (seed: Int) {
  place = village(seed)
  for depth in 0..founding_depth {
    for birth in place.births[depth] {
      (mother, father) = (birth.mother.parent, birth.father.parent)
      expect place.person(depth + 1, mother).sex is :female
      expect place.person(depth + 1, father).sex is :male
      expect place.births[depth].all(other => {
        (other.mother.parent == mother) == (other.father.parent == father)
      })
    }
  }
}

test "nobody's parents are sister and brother" (seed: Int) {
  place = village(seed)
  for depth in 1..founding_depth {
    for birth in place.births[depth - 1] {
      for side in genome.Side.all {
        expect place.parent(depth, birth.mother.parent, side)
          != place.parent(depth, birth.father.parent, side)
      }
    }
  }
}

test "names are short, and tell apart everyone in two generations in a row" (seed: Int) {
  place = village(seed)
  for depth in 0..founding_depth {
    both = place.people[depth].map(person => person.name)
      + place.people[depth + 1].map(person => person.name)
    expect Set.of(both).size == 2 * population and both.all(name => name.size <= 6)
  }
}

test "nobody else has the name of a founder, or of one of today's villagers" (seed: Int) {
  place = village(seed)
  everyone = place.people.flat_map(people => people.map(person => person.name))
  for person in place.people[each(0, founding_depth)] {
    expect everyone.count(name => name == person.name) == 1
  }
}

test "a generation has 18 women and 18 men, and nobody has more than five children" (seed: Int) {
  place = village(seed)
  expect place.people.all(people => people.count(person => person.sex is :female) == 18)
  for births in place.births {
    for seat in 0..population {
      expect births.count(birth => birth.mother.parent == seat or birth.father.parent == seat) <= 5
    }
  }
}
