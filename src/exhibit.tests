// Runs the whole program on a simulated machine, for the tests of what a Visit leaves out, such as
// Ctrl-C, signals and NO_COLOR.
import extra/tui
import server/scenarios { HostProcess, start_command, wait }

pub type Exhibit { pub process: HostProcess, pub pane: tui.Pane, bytes_shown: Size = 0 }

pub fn Exhibit.start(arguments: Str) -> Exhibit {
  process = start_command(arguments, has_terminal: true)
  var exhibit = Exhibit { process, pane: tui.Pane.new(80, 24, 0) }
  _ = exhibit.screen()
  exhibit
}

// Returns what the terminal shows once any pieces have landed.
pub fn Exhibit.screen(edit self) -> Text {
  wait(1s)
  output = @process.terminal_output()
  _ = @pane.push(output.bytes[@bytes_shown..])
  @bytes_shown = output.size
  @pane.frame(0).text()
}

pub fn Exhibit.press(edit self, keys: Str) -> Text {
  @process.type_text(keys)
  @screen()
}

pub fn Exhibit.resize(edit self, columns: tui.Dimension, rows: tui.Dimension) -> Text {
  @pane.resize(columns, rows)
  @process.resize(columns, rows)
  @screen()
}

// The program leaves the alternate screen when it ends, and when it's suspended.
pub fn Exhibit.has_given_terminal_back(self) -> Bool {
  @process.terminal_output().contains("\x1b[?1049l")
}
