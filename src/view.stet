// What the screen shows, and what each key does.
import extra/term_ui as ui
import extra/tui { Frame }
import ./app { App, Story }
import ./draw
import ./draw_descent
import ./escapes
import ./flight
import ./help
import ./hints
import ./layout { Layout, min_columns, min_rows }
import ./palette
import ./setup { Setup, random_seed }

// This runs again after every key or timer, so it changes the state only inside a handler.
pub fn show(edit app: App, setup: Setup) {
  // An unattended exhibit never quits, and keeps its village.
  claim if setup.is_unattended { ui.quit never called }
  claim if setup.is_unattended {
    app.seed == old app.seed and identical(app.history, old app.history)
  }

  handle_keys(edit app, setup)
  if app.flight is not none and ui.every("flight", flight.frame_time) { app.animate() }
  ui.canvas((edit frame) => draw_screen(edit frame, app, setup))
}

fn handle_keys(edit app: App, setup: Setup) {
  if not setup.is_unattended and is_typed('q') { ui.quit() }
  if app.shows_help { return close_help_at_any_key(edit app, setup) }
  if setup.is_unattended { ui.intercept_keys(is_exit_key) }

  if app.descent is none { handle_card_keys(edit app) } else { handle_line_keys(edit app) }
  if ui.is_pressed(:char(' ')) or ui.is_pressed(:enter) { app.go_on() }
  if is_typed('b') { app.step_back() }
  if is_typed('f') { app.step_forward() }
  if is_typed('m') { app.go_to_next_meeting() }
  if ui.is_pressed(:char('1')) { app.begin(:ancestors) }
  if ui.is_pressed(:char('2')) { app.begin(:relatives) }
  if ui.is_pressed(:char('3')) { app.begin(:legacy) }
  if ui.is_pressed(:tab) { app.begin(Story.all[(Int(app.story) + 1) % Story.all.size]) }
  if not setup.is_unattended and is_typed('n') { app.move_to_village(random_seed()) }
  if is_typed('r') { start_afresh(edit app, setup) }
  if ui.is_pressed(:char('?')) or is_typed('h') { app.shows_help = true }
}

fn handle_card_keys(edit app: App) {
  if ui.is_pressed(:left) { app.move_cursor(:left) }
  if ui.is_pressed(:right) { app.move_cursor(:right) }
  if ui.is_pressed(:up) { app.move_cursor(:up) }
  if ui.is_pressed(:down) { app.move_cursor(:down) }
  if ui.is_pressed(:escape) { app.pick_again() }
  if is_typed('t') { app.open_lines() }
}

fn handle_line_keys(edit app: App) {
  if ui.is_pressed(:left) { app.turn_lines(-1) }
  if ui.is_pressed(:right) { app.turn_lines(1) }
  if ui.is_pressed(:up) or ui.is_pressed(:down) { app.switch_villager() }
  if ui.is_pressed(:escape) or is_typed('t') { app.close_lines() }
}

// No key may replace an unattended exhibit's village, even if that was chosen at random.
fn start_afresh(edit app: App, setup: Setup) {
  // Nothing is left of the last visit, and the village is the one that was asked for.
  claim if App.new(app.seed) returns fresh { identical(app, fresh) }
  claim if not setup.is_unattended and setup.village is some(seed) { app.seed == seed }
  claim if setup.is_unattended { app.seed == old app.seed }

  if setup.is_unattended { app.clear() } else { app = setup.launch() }
}

// Only q, Ctrl-C and Ctrl-Z keep their meaning, if they have one.
fn close_help_at_any_key(edit app: App, setup: Setup) {
  ui.intercept_keys(event => {
    if event is not :key(_, _) { return false }
    if is_exit_key(event) and not setup.is_unattended { return false }
    app.shows_help = false
    true
  })

  // A key that the terminal library can't name, such as the keypad's 5, only comes this way.
  ui.on_event(event => {
    :unknown(sent) = event else return false
    if not escapes.is_key(sent) { return false }
    app.shows_help = false
    true
  })
}

// The terminal library quits at Ctrl-C and suspends at Ctrl-Z, unless the view takes them.
fn is_exit_key(event: tui.Event) -> Bool {
  event is :key(:char('q' | 'Q'), :plain) | :key(:char('c' | 'z'), :ctrl)
}

// Caps Lock makes no difference.
fn is_typed(letter: Char) -> Bool {
  ui.is_pressed(:char(letter)) or ui.is_pressed(:char(letter.upper_ascii()))
}

fn draw_screen(edit frame: Frame, app: App, setup: Setup) {
  draw.background(edit frame)
  layout = Layout.fit(frame.columns, frame.rows) else {
    or_quit = if setup.is_unattended { "" } else { ", or press q to quit" }
    frame.put(0, 0, "Please enlarge the window", palette.plain)
    frame.put(0, 1, "to {min_columns} by {min_rows}{or_quit}.", palette.plain)
    return
  }

  frame.put(layout.left, layout.title_row, "Ancestors Who Left No Trace", palette.accent)
  if app.shows_help {
    return help.draw(edit frame, layout, app.history.name, app.seed, setup.is_unattended)
  }

  draw_stories(edit frame, layout, app.story)
  if app.descent is some(descent) {
    draw_descent.draw(edit frame, layout, descent.page(app.history.value))
  } else {
    draw.timeline(edit frame, layout, app.depth)
    draw.scene(edit frame, layout, app.scene(), app.cursor, app.flight, setup.terminal)
  }

  hints.draw(edit frame, layout, app, setup)
}

fn draw_stories(edit frame: Frame, layout: Layout, current: Story) {
  var column = layout.left + layout.width
  for index, story in reverse Story.all {
    tab = " {index + 1} {story.title} "
    column -= tab.size
    frame.put(
      column,
      layout.title_row,
      tab,
      if story == current { palette.selected } else { palette.muted },
    )
  }
}
