// Draws a scene.
import extra/tui { Frame }
import ./layout { Layout }
import ./palette
import ./scene { Card, Scene }
import ./village { Seat }

pub fn background(edit frame: Frame) {
  blank = " ".repeat(frame.columns)
  for row in 0..frame.rows { frame.put(0, row, blank, palette.plain) }
}

pub fn scene(edit frame: Frame, layout: Layout, shown: Scene, cursor: Seat) {
  frame.put(layout.left, layout.summary_row, shown.summary[0], palette.strong)
  frame.put(layout.left, layout.summary_row + 1, shown.summary[1], palette.plain)
  for seat, card in shown.cards { card_title(edit frame, layout, seat, card, seat == cursor) }
  for line, text in shown.detail {
    frame.put(layout.left, layout.detail_row + line, text, palette.accent)
  }
}

fn card_title(edit frame: Frame, layout: Layout, seat: Seat, card: Card, has_cursor: Bool) {
  (column, row) = layout.card_corner(seat)
  style = if has_cursor { palette.selected } else { palette.plain }
  frame.put(column, row, card.name.pad_end(layout.card_width()), style)
}
