// Draws the page of one line of descent.
import extra/tui { Frame, Style }
import ./descent_scene { Mark, Page, Row }
import ./genome { Site, site_count }
import ./layout { Layout }
import ./palette

const caption = "Color is what came down this line. At the top, mother's set is above father's."

pub fn draw(edit frame: Frame, layout: Layout, page: Page) {
  frame.put(layout.left, layout.line_summary_row(), page.summary[0], palette.strong)
  frame.put(layout.left, layout.line_summary_row() + 1, page.summary[1], palette.plain)
  frame.put(layout.left, layout.line_caption_row(), caption, palette.muted)
  for at, row in page.rows { draw_row(edit frame, layout, layout.line_set_row(at), row) }
  frame.put(layout.left, layout.line_outcome_row(page.rows.size), page.outcome, palette.accent)
}

fn draw_row(edit frame: Frame, layout: Layout, screen_row: Int, row: Row) {
  frame.put(
    layout.left,
    screen_row,
    row.title,
    palette.name(if row.is_gray { :gray } else { :colored }),
  )
  for site in 0..site_count {
    (from, to) = layout.line_columns(site)
    (glyph, fill, style) = look(row.marks[site], site, row.is_gray)
    for column in from..to {
      frame.put(column, screen_row, if column == from { glyph } else { fill }, style)
    }
  }
}

// Returns a site's glyph, what fills any more columns that it has, and its style. Each kind of site
// has its own glyph, so that they differ with no colors too.
fn look(mark: Mark, site: Site, is_gray: Bool) -> (Str, Str, Style) {
  match mark {
    :lost => ("·", "·", if is_gray { palette.no_trace } else { palette.lost(site) })
    :kept(set) => ("█", "█", palette.kept(:rainbow(set), site))
    :starred(set) => ("★", " ", palette.band(:rainbow(set), site, is_faded: false))
  }
}
