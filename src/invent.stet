// Invents a village, from its founders down to today.
import random { Rng }
import ./genome
import ./names
import ./village {
  Birth, BySeat, Inheritance, Person, Seat, Sex, Village, founding_depth, population,
}

const max_children = 5

type Couple { wife: Seat, husband: Seat }

// The same seed always gives the same village.
pub fn village(seed: Int) -> Village {
  var rng = random.new(seed)
  name = names.place_name(edit rng)

  // A name is used again only after a gap, and never a founder's or one of today's. So whoever is
  // picked has no namesake in their story, and no child is named like a parent.
  today = generation([], edit rng)
  founders = generation(today, edit rng)
  var people: List<BySeat<Person>> = [today]
  for depth in 1..founding_depth {
    taken = copy today + copy founders + people[depth - 1]
    people.push(generation(taken, edit rng))
  }

  people.push(founders)

  // This grows from the founders down, and is turned around at the end.
  var births = List<BySeat<Birth>>()
  for depth in reverse 0..founding_depth {
    couples = marry(people[depth + 1], births.last(), edit rng)
    births.push(have_children(couples, edit rng))
  }

  Village { name, people, births: births.reversed() }
}

// Half are women. Nobody shares a name with another of them, or with anyone in `taken`.
fn generation(taken: [Person], edit rng: Rng) -> BySeat<Person> {
  var sexes = List.filled_by(population, seat => if seat % 2 == 0 { Sex.female } else { Sex.male })
  rng.shuffle(edit sexes)

  var named = copy taken
  for sex in sexes {
    named.push(Person { name: names.unused_name(sex, named, edit rng), sex })
  }

  named.split_off(taken.size)
}

// Pairs everyone off, and draws again if a sister and a brother were paired. Families are small, so
// that takes only a few draws. `births` is none for the founders, who aren't related.
fn marry(people: BySeat<Person>, births: BySeat<Birth>?, edit rng: Rng) -> List<Couple> {
  var women = List<Seat>(), men = List<Seat>()
  for seat in 0..population {
    if people[seat].sex is :female { women.push(seat) } else { men.push(seat) }
  }

  loop {
    rng.shuffle(edit men)
    couples = List.filled_by(women.size, at => Couple {
      wife: women[at],
      husband: men.get(at) else panic("half are men"),
    })

    known = births else return couples
    if couples.all(
      couple => known[couple.wife].mother.parent != known[couple.husband].mother.parent
    ) {
      return couples
    }
  }
}

// Some couples have several children and some have none. Brothers and sisters get seats in a row.
fn have_children(couples: [Couple], edit rng: Rng) -> BySeat<Birth> {
  tickets = List.filled_by(couples.size * max_children, ticket => ticket / max_children)
  drawn = rng.sample(tickets, population).sorted()
  List.filled_by(population, seat => {
    family = drawn.get(seat) else panic("there are enough couples to fill a generation")
    couple = couples[family]
    Birth {
      mother: Inheritance { parent: couple.wife, shuffle: genome.shuffle(edit rng) },
      father: Inheritance { parent: couple.husband, shuffle: genome.shuffle(edit rng) },
    }
  })
}
