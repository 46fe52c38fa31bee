// Passes on the keys, runs the animation, and puts the screen together from its parts.
import extra/term_ui as ui
import extra/tui { Frame }
import ./app { App, Story }
import ./draw
import ./draw_descent
import ./flight
import ./help
import ./hints
import ./keys
import ./layout { Layout, min_columns, min_rows }
import ./palette
import ./setup { Setup }

// This runs again after every key or timer, so it changes the state only inside a handler.
pub fn show(edit app: App, setup: Setup) {
  // An unattended exhibit never quits, and keeps its village.
  claim if setup.is_unattended { ui.quit never called }
  claim if setup.is_unattended {
    app.seed == old app.seed and identical(app.history, old app.history)
  }

  keys.handle(edit app, setup)
  if app.flight is not none and ui.every("flight", flight.frame_time) { app.animate() }
  ui.canvas((edit frame) => draw_screen(edit frame, app, setup))
}

fn draw_screen(edit frame: Frame, app: App, setup: Setup) {
  draw.background(edit frame)
  layout = Layout.fit(frame.columns, frame.rows) else {
    or_quit = if setup.is_unattended { "" } else { ", or press q to quit" }
    frame.put(0, 0, "Please enlarge the window", palette.plain)
    frame.put(0, 1, "to {min_columns} by {min_rows}{or_quit}.", palette.plain)
    return
  }

  frame.put(layout.left, layout.title_row, "Ancestors Who Left No Trace", palette.accent)
  if app.shows_help {
    return help.draw(edit frame, layout, app.history.name, app.seed, setup.is_unattended)
  }

  draw_stories(edit frame, layout, app.story)
  if app.descent is some(descent) {
    draw_descent.draw(edit frame, layout, descent.page(app.history.value))
  } else {
    draw.timeline(edit frame, layout, app.depth)
    draw.scene(edit frame, layout, app.scene(), app.cursor, app.flight, setup.terminal)
  }

  hints.draw(edit frame, layout, app, setup)
}

fn draw_stories(edit frame: Frame, layout: Layout, current: Story) {
  var column = layout.left + layout.width
  for index, story in reverse Story.all {
    tab = " {index + 1} {story.title} "
    column -= tab.size
    frame.put(
      column,
      layout.title_row,
      tab,
      if story == current { palette.selected } else { palette.muted },
    )
  }
}
