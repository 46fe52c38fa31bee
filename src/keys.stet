// What each key does.
import extra/term_ui as ui
import extra/tui
import ./app { App, Story }
import ./escapes
import ./setup { Setup, random_seed }

pub fn handle(edit app: App, setup: Setup) {
  if not setup.is_unattended and is_typed('q') { ui.quit() }
  if app.shows_help { return close_help_at_any_key(edit app, setup) }
  if setup.is_unattended { ui.intercept_keys(is_exit_key) }

  if app.descent is none { handle_on_cards(edit app) } else { handle_on_lines(edit app) }
  if ui.is_pressed(:char(' ')) or ui.is_pressed(:enter) { app.go(:onward) }
  if is_typed('b') { app.go(:back) }
  if is_typed('f') { app.go(:forward) }
  if is_typed('m') { app.go(:to_next_meeting) }
  if ui.is_pressed(:char('1')) { app.go(:to_story(:ancestors)) }
  if ui.is_pressed(:char('2')) { app.go(:to_story(:relatives)) }
  if ui.is_pressed(:char('3')) { app.go(:to_story(:legacy)) }
  if ui.is_pressed(:tab) {
    app.go(:to_story(Story.all[(Int(app.story) + 1) % Story.all.size]))
  }

  if not setup.is_unattended and is_typed('n') { app.go(:to_village(random_seed())) }
  if is_typed('r') { start_afresh(edit app, setup) }
  if ui.is_pressed(:char('?')) or is_typed('h') { app.shows_help = true }
}

fn handle_on_cards(edit app: App) {
  if ui.is_pressed(:left) { app.move_cursor(:left) }
  if ui.is_pressed(:right) { app.move_cursor(:right) }
  if ui.is_pressed(:up) { app.move_cursor(:up) }
  if ui.is_pressed(:down) { app.move_cursor(:down) }
  if ui.is_pressed(:escape) { app.go(:to_picking) }
  if is_typed('t') { app.open_lines() }
}

fn handle_on_lines(edit app: App) {
  if ui.is_pressed(:left) { app.turn_lines(-1) }
  if ui.is_pressed(:right) { app.turn_lines(1) }
  if ui.is_pressed(:up) or ui.is_pressed(:down) { app.switch_villager() }
  if ui.is_pressed(:escape) or is_typed('t') { app.close_lines() }
}

// No key may replace an unattended exhibit's village, even if that was chosen at random.
fn start_afresh(edit app: App, setup: Setup) {
  // Nothing is left of the last visit, and the village is the one that was asked for.
  claim if App.new(app.seed) returns fresh { identical(app, fresh) }
  claim if not setup.is_unattended and setup.village is some(seed) { app.seed == seed }
  claim if setup.is_unattended { app.seed == old app.seed }

  if setup.is_unattended { app.clear() } else { app = setup.launch() }
}

// Only q, Ctrl-C and Ctrl-Z keep their meaning, if they have one.
fn close_help_at_any_key(edit app: App, setup: Setup) {
  ui.intercept_keys(event => {
    if event is not :key(_, _) { return false }
    if is_exit_key(event) and not setup.is_unattended { return false }
    app.shows_help = false
    true
  })

  // A key that the terminal library can't name, such as the keypad's 5, only comes this way.
  ui.on_event(event => {
    :unknown(sent) = event else return false
    if not escapes.is_key(sent) { return false }
    app.shows_help = false
    true
  })
}

// The terminal library quits at Ctrl-C and suspends at Ctrl-Z, unless the view takes them.
fn is_exit_key(event: tui.Event) -> Bool {
  event is :key(:char('q' | 'Q'), :plain) | :key(:char('c' | 'z'), :ctrl)
}

// Caps Lock makes no difference.
fn is_typed(letter: Char) -> Bool {
  ui.is_pressed(:char(letter)) or ui.is_pressed(:char(letter.upper_ascii()))
}
