// Reads a frame back cell by cell, as a visitor would see it.
import colors { ColorSupport }
import extra/term_ui as ui
import extra/tui { Color, Frame, Style }
import ./ancestry_scene
import ./app { Story }
import ./draw
import ./flight { Flight }
import ./invent
import ./kinship_scene
import ./layout { Layout }
import ./legacy_scene
import ./scene { Scene }
import ./village { Depth, Seat }

pub data Cell { glyph: Char, style: Style }
pub data Screen { layout: Layout, rows: List<List<Cell>> }

pub fn Screen.of(frame: Frame) -> Screen {
  var rows = List<List<Cell>>()
  for runs in frame.runs() {
    var row = List<Cell>()
    for run in runs {
      for glyph in run.text.chars { row.push(Cell { glyph, style: run.style }) }
    }

    row.grow_to(frame.columns, Cell { glyph: ' ', style: Style {} })
    rows.push(row)
  }

  Screen { layout: Layout.fit(frame.columns, frame.rows) else panic("it fits"), rows }
}

pub fn Screen.text(self, row: Int, from: Int, to: Int) -> Text {
  var text = ""
  for cell in @rows[row][from..to] { text.push_char(cell.glyph) }
  text
}

// A whole row, without its margins.
pub fn Screen.line(self, row: Int) -> Text { @text(row, 0, @rows[row].size).trim() }

pub fn Screen.find_line(self, start: Str) -> Int {
  for row in 0..@rows.size {
    if @line(row).starts_with(start) { return row }
  }

  panic("no line starts with {start}")
}

pub fn has_line(frame: Frame, text: Str) -> Bool {
  frame.text().lines().any(line => line.trim() == text)
}

// The last row, in a window of 24 rows.
pub fn hints_on(frame: Frame) -> Text { Screen.of(frame).line(23) }

// The cursor is on someone who has this name and a star, in the generation born that year.
pub fn is_at_star(frame: Frame, name: Str, year: Int) -> Bool {
  ui.highlighted_text(frame).contains("{name} ★") and frame.text().contains("[{year}]")
}

// The color that fills a blank cell of this style, on a terminal that may have few to choose from.
pub fn fill_on(terminal: ColorSupport, style: Style) -> Color {
  var pane = tui.Pane.new(1, 1, 0)
  _ = pane.push(tui.format_runs([tui.Run { text: "x", style }], terminal).bytes)
  shown = pane.row(0)[0].style
  if shown.reverse { shown.color } else { shown.background }
}

// These ranges reach past the sizes at which the layout stops growing.
pub type Columns = Int where 80 <= it <= 160
pub type Rows = Int where 24 <= it <= 44
pub data Window { columns: Columns, rows: Rows }

pub fn Window.show(
  self,
  shown: Scene,
  cursor: Seat,
  flight: Flight? = none,
  terminal: ColorSupport = :true_color,
) -> Screen {
  var frame = Frame.new((@columns, @rows))
  draw.background(edit frame)
  layout = Layout.fit(@columns, @rows) else panic("it fits")
  draw.scene(edit frame, layout, shown, cursor, flight, terminal)
  Screen.of(frame)
}

// Any moment of a story, for a test to generate. With two villagers, the second sits beside the
// first, and so is often a sister or a brother.
pub data Sample { seed: Int, picked: Seat, depth: Depth, cursor: Seat }

pub fn Sample.scene(self, story: Story) -> Scene {
  history = invent.village(@seed)
  match story {
    :ancestors => ancestry_scene.build(history, @picked, @depth, @cursor)
    :relatives => kinship_scene.build(history, @picked, (@picked + 1) % 36, @depth, @cursor)
    :legacy => legacy_scene.build(history, @picked, @depth, @cursor)
  }
}
