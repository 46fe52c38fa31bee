// ancestors [--village NUMBER] [--unattended]
//
// Runs the exhibit on the terminal until the visitor quits or a signal stops it.

// No key or window size may break the exhibit, so every index, sum and conversion has to be proved.
must only panic explicitly

import cli
import io
import screen_io { ScreenIo }
import terminal
import extra/term_ui as ui
import ./app { App }
import ./setup { Setup }
import ./view

// Walks chromosomes back and forth through the generations of an invented village.
data Options {
  village: Int?,  // show the village with this number, and not one at random
  // ignore q, n, Ctrl-C and Ctrl-Z; stop it with a signal such as SIGTERM, which gives the terminal
  // back
  unattended: Bool,
}

Options is cli.Cli { village as "--village NUMBER" }

// How long the program has to finish after a signal such as SIGTERM.
const time_to_stop = 5s

// Takes over the terminal, runs the view until it ends, and then puts the terminal back.
fn run_on_screen(edit app: App, setup: Setup) -> ui.Ending {
  (ending, received) = terminal.full_screen(time_to_stop, screen => with ScreenIo = screen.io() {
    ui.run(
      edit app,
      ui.Options { uses_mouse: false, uses_alt: false },
      (edit draft, edit provider) => with ui.View = edit provider { view.show(edit draft, setup) },
    )
  })

  // If a signal stopped the program, it exits by that signal once main has returned.
  if received is some(signal) { Signals.exit_with_signal(signal) }
  ending
}

pub fn main() -> u8 {
  options = cli.read<Options>("ancestors") catch e { return cli.report(e) }
  setup = Setup {
    terminal: terminal.palette(:output),
    is_unattended: options.unattended,
    village: options.village,
  }

  var app = setup.launch()
  ending = run_on_screen(edit app, setup) catch e {
    return io.report(1, "ancestors: can't use the terminal: {e}")
  }

  match ending {
    :quit => 0
    :interrupted => 130  // as a shell reports Ctrl-C
  }
}
