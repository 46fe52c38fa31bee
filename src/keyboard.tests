// The keys that the exhibit knows, and what a terminal sends for each.

pub table Key | bytes: Str {
  space       | " "
  enter       | "\r"
  b           | "b"
  f           | "f"
  left        | "\x1b[D"
  right       | "\x1b[C"
  up          | "\x1b[A"
  down        | "\x1b[B"
  escape      | "\x1b"
  one         | "1"
  two         | "2"
  three       | "3"
  tab         | "\t"
  m           | "m"
  t           | "t"
  r           | "r"
  n           | "n"
  question    | "?"
  ctrl_c      | "\x03"
  ctrl_z      | "\x1a"
}

// A key that doesn't end or suspend the program.
pub type SafeKey = Key where it is not :ctrl_c | :ctrl_z

// In a string, a key stands for its bytes, so a test can type "bb{Key.right}t".
pub Key is Shown {
  fn text(self) -> Text { @bytes }
}
