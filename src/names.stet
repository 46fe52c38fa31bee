// Names for the village and its people.
import random { Rng }
import ./village { Person, Sex }

// No name is longer than six letters, so that it fits on a card beside a count of lines.
const women = """
  Ada Aiko Alma Amara Anouk Asha Bea Bruna Cleo Dara Edda Elif Esme Eva Freya Greta Hana Ida Imani
  Ines Iris Juno Kaia Lena Lila Luz Mabel Maya Mei Mira Nadia Nell Nia Noor Olga Opal Petra Priya
  Rosa Ruth Sana Signe Tala Tess Una Vera Wren Yara Zara Zoe Agnes Carys Dalia Flora
  Gwen Hilda Jade Keiko Orla Thea Beth Celia Dina Faye Gita Ivy Leila Marta Nora Pia Rhea Sofia
  """

const men = """
  Abel Amir Anton Arlo Aziz Basil Bo Bruno Cato Dev Diego Eli Emil Enzo Ezra Felix Finn Gus Hiro
  Hugo Idris Ivo Jonas Jun Kofi Lars Leo Luca Malik Mateo Milo Nico Nils Odo Omar Otto Pavel Piet
  Ravi Rufus Sami Silas Tariq Theo Tomas Ugo Viggo Wim Yuri Zeke Alec Caleb Dario Gil Hamid Ian
  Kenji Ned Oscar Remy Axel Ben Colm Davit Elias Hal Igor Joel Karim Max Rolf Sven
  """

const place_starts = "Alder Ash Bram Crow Elder Fern Hazel Lark Moss Otter Rush Thorn Willow Yarrow"
const place_ends = "brook by combe dale fold ford hollow mere stead wick"

fn any_word(words: Str, edit rng: Rng) -> Text {
  rng.choice(words.words().list()) else panic("the list has words")
}

pub fn place_name(edit rng: Rng) -> Text {
  any_word(place_starts, edit rng) + any_word(place_ends, edit rng)
}

// Returns a name that nobody in `taken` has.
pub fn unused_name(sex: Sex, taken: [Person], edit rng: Rng) -> Text {
  names = match sex {
    :female => women
    :male => men
  }

  unused = names.words().filter(name => not taken.any(person => person.name == name))
  rng.choice(unused) else panic("there are enough names for four generations")
}
