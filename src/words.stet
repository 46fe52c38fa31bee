// Phrases that the scenes share.
import ./genome { site_count }
import ./village { Depth, Seat, Sex, Village, birth_year, founding_depth }

table child(sex: Sex) -> Str {
  :female => "daughter"
  :male   => "son"
}

pub fn introduction(history: Village, depth: Depth, seat: Seat) -> Text {
  person = history.person(depth, seat)
  born = "{person.name}, born in {birth_year(depth)}"
  if depth == founding_depth { return "{born}, is one of the founders of {history.name}." }

  mother = history.person(depth + 1, history.parent(depth, seat, :mother))
  father = history.person(depth + 1, history.parent(depth, seat, :father))
  "{born}, is the {child(person.sex)} of {mother.name} and {father.name}."
}

pub table them(sex: Sex) -> Str {
  :female => "her"
  :male   => "him"
}

pub table theirs(sex: Sex) -> Str {
  :female => "hers"
  :male   => "his"
}

table parent(sex: Sex) -> Str {
  :female => "mother"
  :male   => "father"
}

// The number of generations between someone and their ancestor.
pub type Steps = Int where it >= 1

// Extends a word such as "mother" or "son" over this many generations.
fn removed(relation: Str, steps: Steps) -> Text {
  match steps {
    1 => relation
    2 => "grand{relation}"
    3 => "great-grand{relation}"
    4 => "2nd great-grand{relation}"
    5 => "3rd great-grand{relation}"
    else => "{steps - 2}th great-grand{relation}"
  }
}

pub fn forebear(sex: Sex, steps: Steps) -> Text { removed(parent(sex), steps) }

pub fn offspring(sex: Sex, steps: Steps) -> Text { removed(child(sex), steps) }

pub fn generations(count: Int) -> Text { count.with_noun("generation", "generations") }

// Says nothing if there's just one.
pub fn along_lines(lines: Size) -> Text {
  if lines > 1 { " along {lines.with_commas()} lines" } else { "" }
}

// The share of one person's chromosomes that this many sites make up. A site is nearly 1%, so this
// never rounds something to nothing, or a part to the whole.
pub fn percent(sites: Size) -> Text { "{(100 * sites + site_count) / (2 * site_count)}%" }
