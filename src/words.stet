// Phrases that the scenes share.
import ./village { Depth, Seat, Sex, Village, birth_year, founding_depth }

pub table child(sex: Sex) -> Str {
  :female => "daughter"
  :male   => "son"
}

pub fn introduction(history: Village, depth: Depth, seat: Seat) -> Text {
  person = history.person(depth, seat)
  born = "{person.name}, born in {birth_year(depth)}"
  if depth == founding_depth { return "{born}, is one of the founders of {history.name}." }

  mother = history.person(depth + 1, history.parent(depth, seat, :mother))
  father = history.person(depth + 1, history.parent(depth, seat, :father))
  "{born}, is the {child(person.sex)} of {mother.name} and {father.name}."
}
