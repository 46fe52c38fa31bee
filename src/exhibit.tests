// These tests type into the whole program on a simulated machine, and read its terminal back.
import extra/tui
import server/scenarios { HostProcess, becomes_true, start_command }
import ./main as program

// Waits for the terminal to show this text.
fn shows(exhibit: HostProcess, text: Str) -> Bool {
  becomes_true(2s, () => {
    var pane = tui.Pane.new(80, 44, 0)
    _ = pane.push(exhibit.terminal_output().bytes)
    pane.frame(0).text().contains(text)
  })
}

fn press(exhibit: HostProcess, keys: Str, expected: Str) {
  exhibit.type_text(keys)
  expect shows(exhibit, expected)
}

// The terminal library has its own uses for some of these, which a Session leaves out.
test "each control character but Ctrl-C and Ctrl-Z closes the help" with scenarios {
  scenarios.run(program.main, autostart: false, () => {
    exhibit = start_command("--village 2", has_terminal: true)
    press(exhibit, "b", "[1975]")
    for code in 0..32 {
      if code is 3 | 26 { continue }
      press(exhibit, "?", "Press any key")
      press(exhibit, "{Char(u8(code))}", "[1975]")
    }
  })
}

test "q and Ctrl-C keep their meaning on the help page" with scenarios {
  (key, status) = each(("q", 0), ("Q", 0), ("\x03", 130))
  scenarios.run(program.main, autostart: false, () => {
    exhibit = start_command("--village 2", has_terminal: true)
    press(exhibit, "b?", "Press any key")
    exhibit.type_text(key)
    expect exhibit.wait_for_exit(1s) == status
  })
}
