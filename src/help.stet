// The page that explains the exhibit.
import extra/tui { Frame }
import ./layout { Layout }
import ./palette

const explanation = """
  Everyone has two sets of chromosomes, one from each parent. A parent passes
  down a patchwork of their own two sets, and the other half is left behind.
  So your ancestors double at each step, but some of them gave you nothing.

  Each card is one person, with their mother's set above their father's.
  Color marks the pieces that you're following. Gray is family who hold none.
  ×3 means that three lines of the family tree lead to this one person.
  ★ is where two villagers' copies of a stretch meet in one ancestor.

  These people have 3 short pairs of chromosomes. You have 23 longer ones, so
  your own ancestors start to go gray a few generations further back.
  """

const keys = [
  ("←↑↓→", "point at someone to dot their pieces (with two villagers, at a ★)"),
  ("Space", "go on, or use b for back in time and f for forward"),
  ("1 2 3", "follow one villager, two villagers or a founder"),
  ("m", "with two villagers, jump to the next meeting"),
  ("t", "after a step, trace a relative's lines and see where they lost pieces"),
  ("Esc", "pick again"),
  ("r", "restart: clear everything for the next visitor"),
]

// An unattended exhibit ignores these.
const staff_keys = [("n", "invent a new village"), ("q", "quit")]

pub fn draw(edit frame: Frame, layout: Layout, village_name: Str, seed: Int, is_unattended: Bool) {
  var row = layout.title_row + 2
  for line in explanation.lines() {
    frame.put(layout.left, row, line, palette.plain)
    row += 1
  }

  offered = if is_unattended { keys.list() } else { keys.list() + staff_keys.list() }
  for (key, action) in offered {
    row += 1
    frame.put(layout.left + 2, row, key, palette.accent)
    frame.put(layout.left + 9, row, action, palette.plain)
  }

  footer = "{village_name} is village {seed}. Press any key to go back."

  // In the shortest window, the full list of keys leaves no row to spare above this.
  gap = if row + 2 < frame.rows { 1 } else { 0 }
  frame.put(layout.left, row + 1 + gap, footer, palette.muted)
}
