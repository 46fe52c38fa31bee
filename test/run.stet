// Types into the built program, PROGRAM, on a terminal of its own, and checks what it draws.
//
// It walks each story to its end, in the smallest window and in a very large one. Then it goes
// through more than 500 lines of descent, and starts afresh.
import exec
import net
import tasks
import extra/tui

// What to type, and what the screen then shows, whichever village it is.
const steps: List<(Text, Text)> = [
  (" ", "1 generation back"),
  ("bbbbbbbbbbb", "12 generations back, 4,096 lines"),
  ("t", "Line 1 of "),
  ("2 ", "of chromosome"),
  ("bbbbbbbbbbbb", ", 0 still to meet"),
  ("t", "Line 1 of "),
  ("3", "Whose pieces will last?"),
  ("ffffffffffff", "12 generations on"),
  ("r", "Pick one"),
  ("?", "Press any key"),
]

// Plays the program's output on `screen`, which is a terminal emulator, until that shows `text`.
fn wait_for(terminal: net.Conn, edit screen: tui.Pane, text: Str) {
  while not screen.frame(0).text().contains(text) {
    output = tasks.limit_waits(10s, () => terminal.next()) catch _ { none }
    _ = screen.push(output else panic("it didn't show {text}, but {screen.frame(0).text()}"))
  }
}

// In village 1677, the first founder has 576 lines to the descendant with the most of her pieces.
fn tour_of_lines() -> List<(Text, Text)> {
  var tour: List<(Text, Text)> = [("3fffffffffffft", "Line 1 of 576 from Bess")]
  for line in 2..=576 { tour.push(("\x1b[C", "Line {line} of 576 from Bess")) }
  tour.push(("r", "Pick one"))
  tour
}

fn visit(program: exec.Command, columns: tui.Dimension, rows: tui.Dimension, tour: [(Text, Text)]) {
  options = exec.Start {
    input: :terminal,
    output: :terminal,
    rows,
    columns,
    input_permit: exec.any_input(),
  }

  :started(child) = exec.start(program, options) else panic("it didn't start")
  terminal = Exec.stream(child, :input) else panic("it has no terminal")
  var screen = tui.Pane.new(columns, rows, 0)
  wait_for(terminal, edit screen, "Pick one")
  for (keys, expected) in tour {
    terminal.add(keys.bytes)
    wait_for(terminal, edit screen, expected)
  }

  terminal.add("q".bytes)

  // Read to the end, since it can't end while the terminal's buffer is full.
  while tasks.limit_waits(10s, () => terminal.next()) is not none {}
  if not exec.wait_for_end(child) is :exited(0) { panic("it didn't end cleanly") }
}

fn main() {
  program = Env.get("PROGRAM") else panic("PROGRAM isn't set")
  visit("{program}", 80, 24, steps)
  visit("{program}", 400, 120, steps)

  // A key takes about 2 ms, so this leaves room for a slow machine.
  (tour, start) = (tour_of_lines(), Clock.monotonic())
  visit("{program} --village 1677", 80, 24, tour)
  if Clock.monotonic() - start > 50ms * tour.size { panic("keys are slow with many lines") }
}
