// The limits of the keys that README.md gives, and their ways out.
import server/scenarios { wait }
import ./exhibit { Exhibit }
import ./keyboard { Key }
import ./main as program

test "Alt and a letter count as Esc and then that letter" with scenarios {
  option = each("", "--unattended")
  scenarios.run(program.main, autostart: false, () => {
    var exhibit = Exhibit.start("--village 2 {option}")
    expect exhibit.press("bb?").contains("Press any key")
    before = exhibit.press("{Key.escape}b")
    expect before.contains("[1925]")
    expect exhibit.press("?").contains("Press any key") and exhibit.press("{Key.escape}O") == before
    expect exhibit.press("{Key.escape}O") == before
    expect exhibit.press("{Key.escape}b").contains("[1975]")
  })
}

test "Alt-] and 1 swallow letters until a pause, Enter or an arrow" with scenarios {
  start = each("\x1b]1", "\x1bP1", "\x1b_G")
  (way_out, then_shown) =
    each(("", "[1950]"), ("{Key.enter}", "[1925]"), ("{Key.right}", "Said, born in 1950"))
  scenarios.run(program.main, autostart: false, () => {
    var exhibit = Exhibit.start("--village 2")
    opening = exhibit.screen()
    _ = exhibit.press("bb")
    for keys in [start, "r", "r", "r"] {
      exhibit.process.type_text(keys)
      wait(500ms)
    }

    expect exhibit.press(way_out).contains(then_shown)
    expect exhibit.press("r") == opening
  })
}

test "after a typed paste marker, keys work again once the end marker is typed" with scenarios {
  option = each("", "--unattended")
  scenarios.run(program.main, autostart: false, () => {
    var exhibit = Exhibit.start("--village 2 {option}")
    for key in "\x1b[200~".chars { _ = exhibit.press("{key}") }
    stuck = exhibit.screen()
    expect exhibit.press("1bq{Key.ctrl_c}") == stuck and exhibit.process.exit_code() is none

    for key in "\x1b[201~".chars { _ = exhibit.press("{key}") }
    expect exhibit.press("1b").contains("1 generation back, Marco has 2 ancestors.")
  })
}
