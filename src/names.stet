// Names for the village and its people.
import random { Rng }
import ./village { Person, Sex }

// No name is longer than six letters, so that it fits on a card beside a count of lines.
const women = """
  Abby Ada Adele Agnes Aiko Alba Alma Amara Anja Anouk Aria Asha Astrid Ayla Bea Bess Beth Bindi
  Bruna Cara Carys Celia Chloe Cleo Cora Daisy Dalia Dara Deepa Dina Dora Ebba Edda Elif Elke Emi
  Erin Esme Eva Faye Fern Fiona Flora Freya Gaia Gemma Gita Greta Gwen Hana Hazel Helga Hilda Ida
  Imani Ines Inga Iris Isla Ivy Jade Jana Jill Josie Juno Kaia Keiko Kira Lara Leila Lena Lila
  Lotte Lucy Luz Mabel Marta Maud Maya Mei Mina Mira Nadia Naomi Nell Nia Nina Noor Nora Olga Oona
  Opal Orla Paula Petra Pia Priya Rhea Rita Romy Rosa Ruth Sadie Sana Signe Sofia Suki Tala Tess
  Thea Tove Uma Una Vera Willa Wren Xena Yara Zara Zoe
  """

const men = """
  Abel Adam Alec Ali Amir Andre Anton Arlo Arun Asher Axel Aziz Basil Ben Bo Bram Bruno Caleb Carl
  Cato Chen Colm Cyril Dan Dario Davit Dev Diego Dion Edgar Eli Elias Emeka Emil Enzo Erik Evan
  Ezra Farid Felix Finn Fritz Gil Glen Goran Gus Hal Hamid Hans Henry Hiro Hugo Ian Idris Igor
  Imran Isaac Ivo Jack Jai Joel Jonas Jorge Jun Kai Karim Kenji Kofi Kurt Kwame Lars Leo Levi Liam
  Luca Malik Marco Mateo Max Milo Musa Nasir Ned Nico Nils Noel Odo Olaf Omar Oscar Otto Owen
  Pablo Pavel Piet Quinn Rafi Ravi Remy Reza Rolf Rufus Said Sami Seth Silas Sven Tariq Taro Theo
  Tomas Ugo Ulf Viggo Vik Walt Wim Yuri Yusuf Zeke
  """

const place_starts = "Alder Ash Bram Crow Elder Fern Hazel Lark Moss Otter Rush Thorn Willow Yarrow"
const place_ends = "brook by combe dale fold ford hollow mere stead wick"

fn any_word(words: Str, edit rng: Rng) -> Text {
  rng.choice(words.words().list()) else panic("the list has words")
}

pub fn place_name(edit rng: Rng) -> Text {
  any_word(place_starts, edit rng) + any_word(place_ends, edit rng)
}

// Returns a name that nobody in `taken` has.
pub fn unused_name(sex: Sex, taken: [Person], edit rng: Rng) -> Text {
  names = match sex {
    :female => women
    :male => men
  }

  unused = names.words().filter(name => not taken.any(person => person.name == name))
  rng.choice(unused) else panic("there are enough names for four generations")
}
