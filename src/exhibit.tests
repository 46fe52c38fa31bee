// Runs the whole program on a simulated machine, for the tests of what a Visit leaves out, such as
// Ctrl-C, signals and NO_COLOR.
import extra/tui
import server/scenarios { HostProcess, start_command, wait }
import ./keyboard { Key }
import ./main as program
import ./screen { Screen }

pub type Exhibit { pub process: HostProcess, pub pane: tui.Pane, bytes_shown: Size = 0 }

pub fn Exhibit.start(arguments: Str) -> Exhibit {
  process = start_command(arguments, has_terminal: true)
  var exhibit = Exhibit { process, pane: tui.Pane.new(80, 24, 0) }
  _ = exhibit.screen()
  exhibit
}

// Returns what the terminal shows once any pieces have landed.
pub fn Exhibit.screen(edit self) -> Text {
  wait(1s)
  output = @process.terminal_output()
  _ = @pane.push(output.bytes[@bytes_shown..])
  @bytes_shown = output.size
  @pane.frame(0).text()
}

pub fn Exhibit.press(edit self, keys: Str) -> Text {
  @process.type_text(keys)
  @screen()
}

pub fn Exhibit.resize(edit self, columns: tui.Dimension, rows: tui.Dimension) -> Text {
  @pane.resize(columns, rows)
  @process.resize(columns, rows)
  @screen()
}

// The row below this person's name.
fn Exhibit.card(self, name: Str) -> Text {
  seen = Screen.of(@pane.frame(0))
  for seat in 0..36 {
    (column, row) = seen.layout.card_corner(seat)
    end = column + seen.layout.card_width()
    if seen.text(row, column, end).starts_with("{name} ") { return seen.text(row + 1, column, end) }
  }

  panic("{name} has no card")
}

test "with no colors, a card shows both sets where both have a piece" with scenarios {
  rows = each(24, 35)
  scenarios.run(program.main, autostart: false, () => {
    var exhibit = Exhibit.start("NO_COLOR=1 --village 2")
    _ = exhibit.resize(80, rows)
    expect exhibit.card("Marco") == "████████████"
    _ = exhibit.press("bbbbb")
    expect exhibit.card("Astrid") == " ▄█▀▄▀▄▄▄   "
  })
}

test "with no colors, a piece that its name fills still has a dot" with scenarios {
  scenarios.run(program.main, autostart: false, () => {
    var exhibit = Exhibit.start("NO_COLOR=1 --village 3")
    shown = exhibit.press("bbbb{Key.right}{Key.right}")
    expect shown.contains("•Yusuf") and shown.count("•") == 1
    expect exhibit.press("{Key.right}").contains("▏Yusuf")
  })
}

// The program leaves the alternate screen when it ends, and when it's suspended.
pub fn Exhibit.has_given_terminal_back(self) -> Bool {
  @process.terminal_output().contains("\x1b[?1049l")
}
