// A picture with two pixels to a cell, one above the other, that's laid over the screen's text.
import extra/tui { Color, Frame, Style }
import ./palette

type Pixel { color: Color, layer: Int }

// `backdrop` shows wherever a half has no pixel.
type Cell { top: Pixel? = none, bottom: Pixel? = none, backdrop: Color = palette.page }

pub type Pixels { cells: Map<(Int, Int), Cell> }

pub fn Pixels.new() -> Pixels { Pixels { cells: Map() } }

pub fn Pixels.shade(edit self, column: Int, row: Int, backdrop: Color) {
  @cells.get_or_insert((column, row), Cell {}).backdrop = backdrop
}

// `y` counts half rows. A pixel never covers one of a higher layer.
pub fn Pixels.put(edit self, column: Int, y: Int, color: Color, layer: Int) {
  edit cell = @cells.get_or_insert((column, y.floor_div(2)), Cell {})
  edit half = if y.floor_mod(2) == 0 { cell.top } else { cell.bottom }
  if half is some(earlier) and earlier.layer > layer { return }
  half = Pixel { color, layer }
}

// A pixel is a glyph wherever it can be, so that it still shows on a terminal with no colors.
// Of two in a cell the lower is the background, unless `joins_halves` makes one glyph of both.
pub fn Pixels.draw(self, edit frame: Frame, joins_halves: Bool) {
  for (column, row), cell in @cells {
    (glyph, color, background) = match (cell.top?.color, cell.bottom?.color) {
      (some(top), some(bottom)) => (if joins_halves { "█" } else { "▀" }, top, bottom)
      (some(top), none) => ("▀", top, cell.backdrop)
      (none, some(bottom)) => ("▄", bottom, cell.backdrop)
      (none, none) => (" ", cell.backdrop, cell.backdrop)
    }

    frame.put(column, row, glyph, Style { color, background })
  }
}
