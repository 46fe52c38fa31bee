// The row of hints at the bottom of the screen, which offers the keys that are most useful now.
import extra/tui { Frame, Run }
import ./app { App }
import ./descent_scene { Descent }
import ./layout { Layout }
import ./palette
import ./setup { Setup }

// A key, and what it does.
type Hint = (Str, Str)

// The row includes r only if all of it then fits the window.
pub fn draw(edit frame: Frame, layout: Layout, app: App, setup: Setup) {
  first = if app.descent is some(descent) { for_lines(app, descent) } else { for_cards(app, setup) }
  var last: List<Hint> = [("?", "help")]
  if not setup.is_unattended { last.push(("q", "quit")) }

  whole = spaced(first + [("r", "restart")] + last)
  fits = tui.row_width(whole) <= frame.columns - layout.left
  frame.put_row(layout.left, layout.keys_row, if fits { whole } else { spaced(first + last) })
}

fn for_lines(app: App, descent: Descent) -> List<Hint> {
  var hints = List<Hint>()
  if descent.lines.size > 1 { hints.push(("←→", "other lines")) }
  if app.can_switch_villager() { hints.push(("↑↓", "other villager")) }
  hints.push(("Esc", "close"))
  hints
}

// With two villagers, these leave no column to spare in the narrowest window.
fn for_cards(app: App, setup: Setup) -> List<Hint> {
  var hints: List<Hint> = if app.needs_companion() {
    [("←↑↓→", "choose"), ("Space", "pick")]
  } else if app.is_picking() {
    [("←↑↓→", "choose"), ("Space", if app.story is :legacy { "step forward" } else { "step back" })]
  } else {
    [("←↑↓→", "look"), ("b", "back"), ("f", "forward")]
  }

  if app.companion is not none { hints.push(("m", "meeting")) }
  if app.can_open_lines() { hints.push(("t", "line")) }
  is_underway = app.companion is not none or not app.is_picking()
  if is_underway { hints.push(("Esc", "pick again")) }
  if not is_underway and not setup.is_unattended { hints.push(("n", "new village")) }
  hints
}

// One space follows a key, and two separate the hints.
fn spaced(hints: [Hint]) -> List<Run> {
  var runs = List<Run>()
  for (key, action) in hints {
    if not runs.is_empty() { runs.push(Run { text: "  ", style: palette.plain }) }
    runs.push(Run { text: key, style: palette.strong })
    runs.push(Run { text: " ", style: palette.plain })
    runs.push(Run { text: action, style: palette.muted })
  }

  runs
}
