import server/scenarios
import ./exhibit { Exhibit }
import ./keyboard { Key }
import ./main as program
import ./screen { has_line }
import ./visit { Visit, opening_screen }

test "the help has its explanation, every key and its footer, in a window of any height" {
  is_unattended = each(false, true)
  var visit = Visit.new(2, (80, each(24..=44)), is_unattended)
  lines = visit.press("bb?").text().lines().map(line => line.trim()).filter(line => line != "")
  expect lines[1].starts_with("Everyone has two sets") and lines[9].ends_with("further back.")
  expect lines[10..lines.size - 1].map(line => line.cut(' ').0).join(" ")
    == "←↑↓→ Space 1 m t Esc r" + if is_unattended { "" } else { " n q" }
  expect lines[16] == "r      restart: clear everything for the next visitor"
  expect lines[lines.size - 1] == "Ashmere is village 2. Press any key to go back."
}

test "the help explains t, and all of it fits the smallest window" {
  var visit = Visit.new(2)
  frame = visit.press("bt?")
  expect has_line(
    frame,
    "t      after a step, trace a relative's lines and see where they lost pieces",
  )
  expect has_line(frame, "Ashmere is village 2. Press any key to go back.")
}

test "the help names the village, and the key that closes it does nothing else" {
  var visit = Visit.new()
  expect visit.press(each("?", "h", "H")).text().contains("Otterford is village 1.")
  expect visit.press(each(" ", "b", "z", "?", "{Key.escape}")).text().contains("[2000]")
}

test "r only closes the help" {
  var visit = Visit.new(2)
  before = visit.press("bb")
  expect before.text().contains("[1950]") and visit.press("?").text().contains("Press any key")
  key = each("r", "R")
  expect visit.press(key).runs() == before.runs()
  expect visit.press(key).runs() == opening_screen(2).runs()
}

test "Shift-Tab, Shift-Up and Ctrl-A close the help" {
  var visit = Visit.new(2)
  before = visit.press("b")
  expect before.text().contains("[1975]") and visit.press("?").text().contains("Press any key")
  expect visit.press(each("\x1b[Z", "\x1b[1;2A", "\x01")).runs() == before.runs()
}

// These end or suspend the program.
fn is_way_out(key: tui.Key, mods: tui.Mods) -> Bool {
  (key, mods) is (:char('q' | 'Q'), :plain) | (:char('c' | 'z'), :ctrl)
}

test "any key but a way out closes the help, with any modifiers, and changes nothing else" (
  key: tui.Key,
  mods: tui.Mods,
  is_unattended: Bool,
) {
  var visit = Visit.new(is_unattended: is_unattended)
  before = visit.press(each("", "b{Key.right}", "2 m", "3f", "bbbbbt{Key.right}"))
  _ = visit.press("?")
  visit.session.send_event(:key(key, mods))
  expect (visit.render().runs() == before.runs()) == (is_unattended or not is_way_out(key, mods))
  expect visit.session.has_quit()
    == (not is_unattended and (key, mods) is (:char('q' | 'Q'), :plain))
}

type Letter = u8 where it is 'A'..='Z' | 'a'..='z'
type KeyNumber = Int where 1 <= it < 200  // The next two mark a paste.

// The ways in which terminals send a key that types no text. The library can name only some of
// them.
type SentKey = middle | console_middle | lettered(Letter) | numbered(KeyNumber) | kitty(u8)

fn SentKey.bytes(self, mods: tui.Mods) -> Text {
  held = if mods is :plain { "" } else { "{Int(mods) + 1}" }
  after_number = if mods is :plain { "" } else { ";{held}" }
  match self {
    :middle => if mods is :plain { "\x1b[E" } else { "\x1b[1;{held}E" }
    :console_middle => "\x1b[G"
    :lettered(letter) => "\x1bO{held}{Char(letter)}"
    :numbered(number) => "\x1b[{number}{after_number}~"
    :kitty(offset) => "\x1b[{57344 + Int(offset)}{after_number}u"
  }
}

test "a key closes the help however it's sent, and changes nothing else" (
  key: SentKey,
  mods: tui.Mods,
  is_unattended: Bool,
) {
  var visit = Visit.new(is_unattended: is_unattended)
  before = visit.press(each("", "bt"))
  expect visit.press("?").text().contains("Press any key")
  expect visit.press(key.bytes(mods)).runs() == before.runs() and not visit.session.has_quit()
}

// The terminal library has its own uses for some of these, which a Session leaves out.
test "each control character but Ctrl-C and Ctrl-Z closes the help" with scenarios {
  scenarios.run(program.main, autostart: false, () => {
    var exhibit = Exhibit.start("--village 2")
    before = exhibit.press("b")
    for code in 0..32 {
      if code is 3 | 26 { continue }
      expect exhibit.press("?").contains("Press any key")
      expect exhibit.press("{Char(u8(code))}") == before
    }
  })
}

test "the keypad's 5 closes the help, and otherwise does nothing" with scenarios {
  option = each("", "--unattended")
  scenarios.run(program.main, autostart: false, () => {
    var exhibit = Exhibit.start("--village 2 {option}")
    before = exhibit.press("bb")
    expect before.contains("[1950]")
    for key in ["\x1b[E", "\x1bOE", "\x1b[G"] {
      expect exhibit.press("?").contains("Press any key")
      expect exhibit.press(key) == before
      expect exhibit.press(key) == before
    }
  })
}

test "what a terminal sends that isn't a key leaves the help open" {
  var visit = Visit.new()
  help_page = visit.press("?")
  for sent in [
    "\x1b[I",               // focus
    "\x1b[<0;5;5M",         // a click
    "\x1b[200~b\x1b[201~",  // a paste
    "\x1b[201~",            // the end of one
    "\x1b[57427;1:3u",      // a key's release
    "\x1b]1r",              // Alt-], 1 and a letter
    "\x1b[?1u",             // and four replies
    "\x1b[0n",
    "\x1b[8;24;80t",
    "\x1b]11;rgb:0000/0000/0000\x07",
  ] {
    expect visit.press(sent).runs() == help_page.runs()
  }
}

test "q quits from the help" {
  var visit = Visit.new()
  _ = visit.press("?q")
  expect visit.session.has_quit()
}

test "q and Ctrl-C keep their meaning on the help page" with scenarios {
  (key, status) = each(("q", 0), ("Q", 0), ("{Key.ctrl_c}", 130))
  scenarios.run(program.main, autostart: false, () => {
    var exhibit = Exhibit.start("--village 2")
    expect exhibit.press("b?").contains("Press any key")
    _ = exhibit.press(key)
    expect exhibit.process.exit_code() == status
  })
}
