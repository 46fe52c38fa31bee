import ./descent { Pair }
import ./descent_scene { Descent }
import ./invent
import ./samples { Comparison, Kin }
import ./screen { Cell, Screen, Window }
import ./village { Village }

// The color of a site. A star is cut out of it, so reverse video has to be on for just those.
fn ink_of(cell: Cell) -> tui.Color {
  expect cell.style.reverse == (cell.glyph != '█')
  cell.style.color
}

fn expect_row(seen: Screen, at: Int, row: Row) {
  layout = seen.layout
  expect seen.text(at, 0, layout.line_columns(0).0).trim() == row.title
  expect (seen.rows[at][layout.left].style == palette.name(:gray)) == row.is_gray
  for site, mark in row.marks {
    (from, to) = layout.line_columns(site)
    expect seen.text(at, from, to) == match mark {
      :lost => "·".repeat(to - from)
      :kept(_) => "█".repeat(to - from)
      :starred(_) => "★".pad_end(to - from)
    }

    for cell in seen.rows[at][from..to] {
      match mark {
        :lost => expect cell.style.background
          == if row.is_gray { palette.no_trace.background } else { palette.empty(site) }
        :kept(set) | :starred(set) => expect ink_of(cell) == palette.color(:rainbow(set), site)
      }
    }
  }
}

fn expect_drawn(window: Window, history: Village, pair: Pair, other: Int?, turns: i8) {
  var tracing = Descent.of(history, pair, other) else panic("they're related")
  tracing.turn(turns)
  page = tracing.page(history)
  var frame = Frame.new((window.columns, window.rows))
  draw(edit frame, Layout.fit(window.columns, window.rows) else panic("it fits"), page)

  seen = Screen.of(frame)
  expect seen.line(seen.find_line(page.summary[0]) + 1) == page.summary[1]
  first = seen.find_line(caption) + 1
  for at, row in page.rows[..2] { expect_row(seen, first + at, row) }
  expect seen.line(first + 2) == ""
  for at, row in page.rows[2..] { expect_row(seen, first + 3 + at, row) }
  expect first + page.rows.size < seen.find_line(page.outcome) < seen.layout.keys_row
}

test "every site of every row is drawn, between the sentences" (
  kin: Kin,
  turns: i8,
  window: Window,
) {
  history = invent.village(kin.seed)
  expect_drawn(window, history, kin.pair(history), none, turns)
}

test "a starred site has one star, in its own color" (comparison: Comparison, window: Window) {
  history = invent.village(comparison.seed)
  expect_drawn(window, history, comparison.pair(history) else return, comparison.other(), 0)
}

test "the longest line fits above the hints at any height" {
  history = invent.village(2)
  ancestor =
    history.people[12].find_where(person => person.name == "Elias") else panic("he's there")
  pair = Pair { top: 12, ancestor, bottom: 0, descendant: 0 }
  expect_drawn(Window { columns: 80, rows: each(24..=44) }, history, pair, none, 0)
}
