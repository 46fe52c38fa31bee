import ./invent
import ./model

expect [1, 2, 3, 4, 12].map(generations => forebear(:male, generations)) == [
  "father",
  "grandfather",
  "great-grandfather",
  "2nd great-grandfather",
  "10th great-grandfather",
]

expect [0, 1, 60, 119, 120].map(sites => percent(sites)) == ["0%", "1%", "50%", "99%", "100%"]

test "a percentage is rounded to the nearest" {
  for sites in 0..=120 { expect percent(sites) == model.percent(sites) }
}

expect [1, 2, 3, 5, 6].map(generations => offspring(:female, generations)) == [
  "daughter",
  "granddaughter",
  "great-granddaughter",
  "3rd great-granddaughter",
  "4th great-granddaughter",
]

expect forebear(:female, 1) == "mother" and offspring(:male, 1) == "son"

test "an introduction names someone's real parents" (seed: Int, seat: Seat) {
  history = invent.village(seed)
  for depth, births in history.births {
    (person, birth) = (history.people[depth][seat], births[seat])
    mother = history.people[depth + 1][birth.mother.parent].name
    father = history.people[depth + 1][birth.father.parent].name
    role = if person.sex is :female { "daughter" } else { "son" }
    expect introduction(history, depth, seat)
      == "{person.name}, born in {2000 - 25 * depth}, is the {role} of {mother} and {father}."
  }

  expect introduction(history, 12, seat)
    == "{history.people[12][seat].name}, born in 1700, is one of the founders of {history.name}."
}
