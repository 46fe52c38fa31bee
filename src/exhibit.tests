// These tests type into the whole program on a simulated machine, and read its terminal back.
import extra/tui
import server/scenarios { HostProcess, start_command, wait }
import ./main as program
import ./screen { Screen }

type Exhibit { process: HostProcess, pane: tui.Pane, bytes_shown: Size = 0 }

fn Exhibit.start(arguments: Str) -> Exhibit {
  process = start_command(arguments, has_terminal: true)
  var exhibit = Exhibit { process, pane: tui.Pane.new(80, 24, 0) }
  _ = exhibit.screen()
  exhibit
}

// Returns what the terminal shows once any pieces have landed.
fn Exhibit.screen(edit self) -> Text {
  wait(1s)
  output = @process.terminal_output()
  _ = @pane.push(output.bytes[@bytes_shown..])
  @bytes_shown = output.size
  @pane.frame(0).text()
}

fn Exhibit.press(edit self, keys: Str) -> Text {
  @process.type_text(keys)
  @screen()
}

fn Exhibit.resize(edit self, columns: tui.Dimension, rows: tui.Dimension) -> Text {
  @pane.resize(columns, rows)
  @process.resize(columns, rows)
  @screen()
}

// The terminal library has its own uses for some of these, which a Session leaves out.
test "each control character but Ctrl-C and Ctrl-Z closes the help" with scenarios {
  scenarios.run(program.main, autostart: false, () => {
    var exhibit = Exhibit.start("--village 2")
    before = exhibit.press("b")
    for code in 0..32 {
      if code is 3 | 26 { continue }
      expect exhibit.press("?").contains("Press any key")
      expect exhibit.press("{Char(u8(code))}") == before
    }
  })
}

test "q and Ctrl-C keep their meaning on the help page" with scenarios {
  (key, status) = each(("q", 0), ("Q", 0), ("\x03", 130))
  scenarios.run(program.main, autostart: false, () => {
    var exhibit = Exhibit.start("--village 2")
    expect exhibit.press("b?").contains("Press any key")
    _ = exhibit.press(key)
    expect exhibit.process.exit_code() == status
  })
}

// The row below this person's name.
fn Exhibit.card(self, name: Str) -> Text {
  seen = Screen.of(@pane.frame(0))
  for seat in 0..36 {
    (column, row) = seen.layout.card_corner(seat)
    end = column + seen.layout.card_width()
    if seen.text(row, column, end).starts_with("{name} ") { return seen.text(row + 1, column, end) }
  }

  panic("{name} has no card")
}

test "with no colors, a card shows both sets where both have a piece" with scenarios {
  rows = each(24, 35)
  scenarios.run(program.main, autostart: false, () => {
    var exhibit = Exhibit.start("NO_COLOR=1 --village 2")
    _ = exhibit.resize(80, rows)
    expect exhibit.card("Marco") == "████████████"
    _ = exhibit.press("bbbbb")
    expect exhibit.card("Astrid") == " ▄█▀▄▀▄▄▄   "
  })
}
