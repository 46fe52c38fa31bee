// Runs the view in a Session, with no terminal, for the tests of what keys do to the screen.
import extra/term_ui as ui
import extra/tui { Frame }
import ./app { App }
import ./flight
import ./keyboard { Key, SafeKey }
import ./setup { Setup }
import ./view

pub data Visit { app: App, setup: Setup, session: ui.Session }

pub fn Visit.new(seed: Int = 1, size: (Int, Int) = (80, 24), is_unattended: Bool = false) -> Visit {
  setup = Setup { terminal: :true_color, is_unattended, village: seed }
  Visit { app: setup.launch(), setup, session: ui.Session.new(size) }
}

pub fn Visit.render(edit self) -> Frame {
  @session.render((edit provider) => with ui.View = edit provider { view.show(edit @app, @setup) })
}

// Returns the screen just after these keys are typed, when pieces may still be flying.
pub fn Visit.tap(edit self, keys: Str) -> Frame {
  @session.send_keys(keys, uses_alt: false)
  @render()
}

// Returns the screen after these keys are typed, and any pieces have landed.
pub fn Visit.press(edit self, keys: Str) -> Frame {
  _ = @tap(keys)
  while @app.flight is not none { _ = @next_frame() }
  @render()
}

pub fn Visit.next_frame(edit self) -> Frame {
  @session.advance(flight.frame_time)
  @render()
}

// The screen will change by itself.
pub fn Visit.is_animated(self) -> Bool { @session.next_timeout() is not none }

pub fn Visit.point_at(edit self, name: Str) -> Frame {
  seat = @app.history.people[@app.depth].find_where(person => person.name == name)
    else panic("no {name}")
  @press("{Key.right}".repeat((seat - @app.cursor).floor_mod(36)))
}

// A key, or a change of the window's size, or a pause of some frames.
pub type Action = key(SafeKey) | resize(u8, u8) | pause(u8)

pub fn Visit.act(edit self, action: Action) -> Frame {
  match action {
    :key(key) => @session.send_keys(key.bytes, uses_alt: false)
    :resize(columns, rows) => @session.resize((Int(columns), Int(rows)))
    :pause(frames) => @session.advance(flight.frame_time * Int(frames))
  }

  @render()
}

pub fn opening_screen(seed: Int) -> Frame {
  var visit = Visit.new(seed)
  visit.render()
}
