// These tests type into the whole program on a simulated machine, and read its terminal back.
import extra/tui
import server/scenarios { HostProcess, start_command, wait }
import ./main as program

type Exhibit { process: HostProcess, pane: tui.Pane, bytes_shown: Size = 0 }

fn Exhibit.start(arguments: Str) -> Exhibit {
  process = start_command(arguments, has_terminal: true)
  var exhibit = Exhibit { process, pane: tui.Pane.new(80, 24, 0) }
  _ = exhibit.screen()
  exhibit
}

// Returns what the terminal shows once any pieces have landed.
fn Exhibit.screen(edit self) -> Text {
  wait(1s)
  output = @process.terminal_output()
  _ = @pane.push(output.bytes[@bytes_shown..])
  @bytes_shown = output.size
  @pane.frame(0).text()
}

fn Exhibit.press(edit self, keys: Str) -> Text {
  @process.type_text(keys)
  @screen()
}

// The terminal library has its own uses for some of these, which a Session leaves out.
test "each control character but Ctrl-C and Ctrl-Z closes the help" with scenarios {
  scenarios.run(program.main, autostart: false, () => {
    var exhibit = Exhibit.start("--village 2")
    before = exhibit.press("b")
    for code in 0..32 {
      if code is 3 | 26 { continue }
      expect exhibit.press("?").contains("Press any key")
      expect exhibit.press("{Char(u8(code))}") == before
    }
  })
}

test "q and Ctrl-C keep their meaning on the help page" with scenarios {
  (key, status) = each(("q", 0), ("Q", 0), ("\x03", 130))
  scenarios.run(program.main, autostart: false, () => {
    var exhibit = Exhibit.start("--village 2")
    expect exhibit.press("b?").contains("Press any key")
    _ = exhibit.press(key)
    expect exhibit.process.exit_code() == status
  })
}
