// What --unattended changes. restart.tests has what r does with it.
import server/scenarios { run_command }
import ./exhibit { Exhibit }
import ./keyboard { Key }
import ./main as program
import ./visit { Visit }

test "an unattended exhibit ignores q, n, Ctrl-C and Ctrl-Z, and ends at SIGTERM" with scenarios {
  scenarios.run(program.main, autostart: false, () => {
    var exhibit = Exhibit.start("--unattended --village 2")
    before = exhibit.press("bb")
    expect before.contains("2 generations back, Marco has 4 ancestors.")
    for key in ["q", "Q", "n", "N", "{Key.ctrl_c}", "{Key.ctrl_z}"] {
      expect exhibit.press(key) == before
    }

    hints = exhibit.press("{Key.escape}").lines()[23].trim()
    expect hints == "←↑↓→ choose  Space step back  r restart  ? help"
    expect exhibit.process.exit_code() is none and not exhibit.has_given_terminal_back()

    exhibit.process.signal(:term)
    expect exhibit.process.wait_for_exit(1s) == 143 and exhibit.has_given_terminal_back()
  })
}

test "an unattended exhibit runs on from the help and from a small window" with scenarios {
  scenarios.run(program.main, autostart: false, () => {
    var exhibit = Exhibit.start("--unattended --village 2")
    first = exhibit.screen()
    expect first.contains("live in Ashmere") and first.contains("Marco, born in 2000")

    help = exhibit.press("?")
    expect help.contains("Ashmere is village 2.")
    expect not help.words().has("q") and not help.words().has("n")
    expect exhibit.press("{Key.ctrl_c}") == first

    expect exhibit.resize(60, 20).trim() == "Please enlarge the window\nto 80 by 24."
    _ = exhibit.press("qn{Key.ctrl_c}{Key.ctrl_z}")
    expect exhibit.resize(80, 24) == first
    expect exhibit.process.exit_code() is none and not exhibit.has_given_terminal_back()
  })
}

// q, n, Ctrl-C and Ctrl-Z, as plain bytes and in the two newer protocols, and then Ctrl-D, Ctrl-\
// and r.
const attempts =
  "qQnN{Key.ctrl_c}{Key.ctrl_z}\x1b[113;2u\x1b[99;5u\x1b[122;5u\x1b[27;5;99~\x04\x1crR"

test "no key gets out of an unattended exhibit, wherever the visitor is" with scenarios {
  // The attempts follow at once, so they come in the middle of any step.
  lead_in = each("", "b", "2", "2 b", "2 m", "3", "3f", "?", "b?", "bt", "bt?")
  columns = each(80, 1)
  scenarios.run(program.main, autostart: false, () => {
    var exhibit = Exhibit.start("--unattended")
    help = exhibit.press("?")
    expect help.contains(" is village ")
    _ = exhibit.press("?")

    _ = exhibit.resize(columns, 24)
    _ = exhibit.press(lead_in + attempts)
    _ = exhibit.resize(80, 24)
    expect exhibit.press("?") == help
    expect exhibit.process.exit_code() is none and not exhibit.has_given_terminal_back()
  })
}

test "unattended, the page of lines stays through the keys that do nothing" with scenarios {
  scenarios.run(program.main, autostart: false, () => {
    var exhibit = Exhibit.start("--unattended --village 2")
    first = exhibit.screen()
    expect exhibit.press("t") == first

    page = exhibit.press("bbbbbt{Key.right}")
    expect page.contains("Line 2 of 3 from Astrid to Marco.")
    expect page.lines()[23].trim() == "←→ other lines  Esc close  r restart  ? help"
    for key in ["q", "n", "{Key.ctrl_c}", "{Key.ctrl_z}", "{Key.up}", "{Key.down}"] {
      expect exhibit.press(key) == page
    }

    expect exhibit.press("?").contains("Press any key") and exhibit.press("{Key.escape}") == page
    expect exhibit.press("f").contains("[1900]")

    var cards = exhibit.press("b")
    for _ in 0..36 {
      if not cards.contains("Tariq, born in 1875") { cards = exhibit.press("{Key.right}") }
    }

    expect cards.contains("Tariq, born in 1875") and cards.contains("isn't descended from him")
    expect exhibit.press("t") == cards and not cards.lines()[23].words().has("t")
    expect exhibit.process.exit_code() is none and not exhibit.has_given_terminal_back()
  })
}

test "the hints, the help and a small window offer q and n only if they work" {
  is_unattended = each(false, true)
  var visit = Visit.new(is_unattended: is_unattended)
  first = visit.press(each("1", "2", "3")).text()
  underway = visit.press("  ").text()
  help_page = visit.press("?").text()
  visit.session.resize((60, 20))
  for (text, offer) in [
    (first, "n new village"),
    (first, "q quit"),
    (underway, "q quit"),
    (help_page, "n      invent a new village"),
    (help_page, "q      quit"),
    (visit.render().text(), "to 80 by 24, or press q to quit."),
  ] {
    expect text.contains(offer) == not is_unattended
  }
}

test "without --unattended, Ctrl-Z suspends, even from the help" with scenarios {
  keys = each("{Key.ctrl_z}", "?{Key.ctrl_z}")
  scenarios.run(program.main, autostart: false, () => {
    var exhibit = Exhibit.start("")
    _ = exhibit.press(keys)
    expect exhibit.process.exit_code() is none and exhibit.has_given_terminal_back()
  })
}

test "--help says how to stop an unattended exhibit" with scenarios {
  scenarios.run(program.main, autostart: false, () => {
    usage = run_command("--help").stdout
    expect usage.contains("--unattended") and usage.contains("SIGTERM")
  })
}
