// Runs the whole program on a simulated machine, for the tests of what a Visit leaves out, such as
// Ctrl-C, signals and NO_COLOR.
import extra/tui
import server/scenarios { HostProcess, run_command, start_command, wait }
import ./keyboard { Key }
import ./main as program
import ./screen { Screen }

pub type Exhibit { pub process: HostProcess, pub pane: tui.Pane, bytes_shown: Size = 0 }

pub fn Exhibit.start(arguments: Str) -> Exhibit {
  process = start_command(arguments, has_terminal: true)
  var exhibit = Exhibit { process, pane: tui.Pane.new(80, 24, 0) }
  _ = exhibit.screen()
  exhibit
}

// Returns what the terminal shows once any pieces have landed.
pub fn Exhibit.screen(edit self) -> Text {
  wait(1s)
  output = @process.terminal_output()
  _ = @pane.push(output.bytes[@bytes_shown..])
  @bytes_shown = output.size
  @pane.frame(0).text()
}

pub fn Exhibit.press(edit self, keys: Str) -> Text {
  @process.type_text(keys)
  @screen()
}

pub fn Exhibit.resize(edit self, columns: tui.Dimension, rows: tui.Dimension) -> Text {
  @pane.resize(columns, rows)
  @process.resize(columns, rows)
  @screen()
}

// The row below this person's name.
fn Exhibit.card(self, name: Str) -> Text {
  seen = Screen.of(@pane.frame(0))
  for seat in 0..36 {
    (column, row) = seen.layout.card_corner(seat)
    end = column + seen.layout.card_width()
    if seen.text(row, column, end).starts_with("{name} ") { return seen.text(row + 1, column, end) }
  }

  panic("{name} has no card")
}

test "with no colors, a card shows both sets where both have a piece" with scenarios {
  rows = each(24, 35)
  scenarios.run(program.main, autostart: false, () => {
    var exhibit = Exhibit.start("NO_COLOR=1 --village 2")
    _ = exhibit.resize(80, rows)
    expect exhibit.card("Marco") == "████████████"
    _ = exhibit.press("bbbbb")
    expect exhibit.card("Astrid") == " ▄█▀▄▀▄▄▄   "
  })
}

test "with no colors, a piece that its name fills still has a dot" with scenarios {
  scenarios.run(program.main, autostart: false, () => {
    var exhibit = Exhibit.start("NO_COLOR=1 --village 3")
    shown = exhibit.press("bbbb{Key.right}{Key.right}")
    expect shown.contains("•Yusuf") and shown.count("•") == 1
    expect exhibit.press("{Key.right}").contains("▏Yusuf")
  })
}

// The program leaves the alternate screen when it ends, and when it's suspended.
fn Exhibit.has_given_terminal_back(self) -> Bool {
  @process.terminal_output().contains("\x1b[?1049l")
}

test "an unattended exhibit ignores q, n, Ctrl-C and Ctrl-Z, and ends at SIGTERM" with scenarios {
  scenarios.run(program.main, autostart: false, () => {
    var exhibit = Exhibit.start("--unattended --village 2")
    before = exhibit.press("bb")
    expect before.contains("2 generations back, Marco has 4 ancestors.")
    for key in ["q", "Q", "n", "N", "{Key.ctrl_c}", "{Key.ctrl_z}"] {
      expect exhibit.press(key) == before
    }

    hints = exhibit.press("{Key.escape}").lines()[23].trim()
    expect hints == "←↑↓→ choose  Space step back  r restart  ? help"
    expect exhibit.process.exit_code() is none and not exhibit.has_given_terminal_back()

    exhibit.process.signal(:term)
    expect exhibit.process.wait_for_exit(1s) == 143 and exhibit.has_given_terminal_back()
  })
}

test "an unattended exhibit runs on from the help and from a small window" with scenarios {
  scenarios.run(program.main, autostart: false, () => {
    var exhibit = Exhibit.start("--unattended --village 2")
    first = exhibit.screen()
    expect first.contains("live in Ashmere") and first.contains("Marco, born in 2000")

    help = exhibit.press("?")
    expect help.contains("Ashmere is village 2.")
    expect not help.words().has("q") and not help.words().has("n")
    expect exhibit.press("{Key.ctrl_c}") == first

    expect exhibit.resize(60, 20).trim() == "Please enlarge the window\nto 80 by 24."
    _ = exhibit.press("qn{Key.ctrl_c}{Key.ctrl_z}")
    expect exhibit.resize(80, 24) == first
    expect exhibit.process.exit_code() is none and not exhibit.has_given_terminal_back()
  })
}

// q, n, Ctrl-C and Ctrl-Z, as plain bytes and in the two newer protocols, and then Ctrl-D, Ctrl-\
// and r.
const attempts =
  "qQnN{Key.ctrl_c}{Key.ctrl_z}\x1b[113;2u\x1b[99;5u\x1b[122;5u\x1b[27;5;99~\x04\x1crR"

test "no key gets out of an unattended exhibit, wherever the visitor is" with scenarios {
  // The attempts follow at once, so they come in the middle of any step.
  lead_in = each("", "b", "2", "2 b", "2 m", "3", "3f", "?", "b?", "bt", "bt?")
  columns = each(80, 1)
  scenarios.run(program.main, autostart: false, () => {
    var exhibit = Exhibit.start("--unattended")
    help = exhibit.press("?")
    expect help.contains(" is village ")
    _ = exhibit.press("?")

    _ = exhibit.resize(columns, 24)
    _ = exhibit.press(lead_in + attempts)
    _ = exhibit.resize(80, 24)
    expect exhibit.press("?") == help
    expect exhibit.process.exit_code() is none and not exhibit.has_given_terminal_back()
  })
}

test "unattended, the page of lines stays through the keys that do nothing" with scenarios {
  scenarios.run(program.main, autostart: false, () => {
    var exhibit = Exhibit.start("--unattended --village 2")
    first = exhibit.screen()
    expect exhibit.press("t") == first

    page = exhibit.press("bbbbbt{Key.right}")
    expect page.contains("Line 2 of 3 from Astrid to Marco.")
    expect page.lines()[23].trim() == "←→ other lines  Esc close  r restart  ? help"
    for key in ["q", "n", "{Key.ctrl_c}", "{Key.ctrl_z}", "{Key.up}", "{Key.down}"] {
      expect exhibit.press(key) == page
    }

    expect exhibit.press("?").contains("Press any key") and exhibit.press("{Key.escape}") == page
    expect exhibit.press("f").contains("[1900]")

    var cards = exhibit.press("b")
    for _ in 0..36 {
      if not cards.contains("Tariq, born in 1875") { cards = exhibit.press("{Key.right}") }
    }

    expect cards.contains("Tariq, born in 1875") and cards.contains("isn't descended from him")
    expect exhibit.press("t") == cards and not cards.lines()[23].words().has("t")
    expect exhibit.process.exit_code() is none and not exhibit.has_given_terminal_back()
  })
}

test "without --unattended, Ctrl-Z still suspends, even from the help" with scenarios {
  keys = each("{Key.ctrl_z}", "?{Key.ctrl_z}")
  scenarios.run(program.main, autostart: false, () => {
    var exhibit = Exhibit.start("")
    _ = exhibit.press(keys)
    expect exhibit.process.exit_code() is none and exhibit.has_given_terminal_back()
  })
}

test "--help says how to stop an unattended exhibit" with scenarios {
  scenarios.run(program.main, autostart: false, () => {
    usage = run_command("--help").stdout
    expect usage.contains("--unattended") and usage.contains("SIGTERM")
  })
}

// README.md gives the limits in the next three tests, and these ways to recover.
test "Alt and a letter count as Esc and then that letter" with scenarios {
  option = each("", "--unattended")
  scenarios.run(program.main, autostart: false, () => {
    var exhibit = Exhibit.start("--village 2 {option}")
    expect exhibit.press("bb?").contains("Press any key")
    before = exhibit.press("{Key.escape}b")
    expect before.contains("[1925]")
    expect exhibit.press("?").contains("Press any key") and exhibit.press("{Key.escape}O") == before
    expect exhibit.press("{Key.escape}O") == before
    expect exhibit.press("{Key.escape}b").contains("[1975]")
  })
}

test "Alt-] and 1 swallow letters until a pause, Enter or an arrow" with scenarios {
  start = each("\x1b]1", "\x1bP1", "\x1b_G")
  (way_out, then_shown) =
    each(("", "[1950]"), ("{Key.enter}", "[1925]"), ("{Key.right}", "Said, born in 1950"))
  scenarios.run(program.main, autostart: false, () => {
    var exhibit = Exhibit.start("--village 2")
    opening = exhibit.screen()
    _ = exhibit.press("bb")
    for keys in [start, "r", "r", "r"] {
      exhibit.process.type_text(keys)
      wait(500ms)
    }

    expect exhibit.press(way_out).contains(then_shown)
    expect exhibit.press("r") == opening
  })
}

test "after a typed paste marker, keys work again once the end marker is typed" with scenarios {
  option = each("", "--unattended")
  scenarios.run(program.main, autostart: false, () => {
    var exhibit = Exhibit.start("--village 2 {option}")
    for key in "\x1b[200~".chars { _ = exhibit.press("{key}") }
    stuck = exhibit.screen()
    expect exhibit.press("1bq{Key.ctrl_c}") == stuck and exhibit.process.exit_code() is none

    for key in "\x1b[201~".chars { _ = exhibit.press("{key}") }
    expect exhibit.press("1b").contains("1 generation back, Marco has 2 ancestors.")
  })
}
