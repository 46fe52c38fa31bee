import extra/tui { Color }
import server/scenarios
import ./app { Story }
import ./exhibit { Exhibit }
import ./invent
import ./main as program
import ./model
import ./screen { Sample, Screen, Window }
import ./visit { Visit }

// The color that shows in a column and a half row.
fn Screen.pixel(self, column: Int, y: Int) -> Color {
  cell = @rows[y / 2][column]
  half = if y % 2 == 0 { '▀' } else { '▄' }
  if cell.glyph == half { cell.style.color } else { cell.style.background }
}

fn Screen.card_line(self, seat: Seat, line: Int) -> Text {
  (column, row) = @layout.card_corner(seat)
  @text(row + line, column, column + @layout.card_width()).trim()
}

// The pixels down one column of a card, below its title.
fn Screen.card_pixels(self, seat: Seat, x: Int) -> List<Color> {
  (column, row) = @layout.card_corner(seat)
  List.filled_by(2 * @layout.strand_height(), y => @pixel(column + x, 2 * (row + 1) + y))
}

const blanks = [palette.page, palette.empty(0), palette.empty(25), palette.no_trace.background]

fn is_blank(color: Color) -> Bool { blanks.has(color) }

// A column may show any of its sites, but gold goes before bright, and bright before the rest.
fn colors_allowed(paint: Paint, side: Side, sites: [Site]) -> List<Color> {
  inked = sites.filter_map(site => paint.at(side, site).map(ink => (ink, site)))
  met = inked.filter(((ink, _)) => ink is :met)
  bright = inked.filter(((ink, _)) => ink is :shared(_))
  showing = if met.size > 0 { met } else if bright.size > 0 { bright } else { inked }
  showing.map(((ink, site)) => palette.color(ink, site))
}

fn Screen.sites_in_column(self, x: Int) -> List<Site> {
  List.filled_by(60, site => Site(site)).filter(site => site * @layout.card_width() / 60 == x)
}

fn expect_sets(seen: Screen, seat: Seat, paint: Paint) {
  for x in 0..seen.layout.card_width() {
    sites = seen.sites_in_column(x)
    pixels = seen.card_pixels(seat, x)
    for y, color in pixels {
      allowed = colors_allowed(paint, if y < pixels.size / 2 { :mother } else { :father }, sites)
      if allowed.is_empty() { expect is_blank(color) } else { expect allowed.has(color) }
    }
  }
}

test "a card has the mother's set above the father's, colored where its pieces are" (
  sample: Sample,
  window: Window,
) {
  shown = sample.scene(each(Story.all))
  seen = window.show(shown, sample.cursor)
  for seat, card in shown.cards { expect_sets(seen, seat, card.paint) }
}

// Whether a visitor sees a piece in this column and half row. With no colors, only a glyph shows.
fn Screen.shows_piece(self, terminal: ColorSupport, column: Int, y: Int) -> Bool {
  if terminal is :plain | :no_color {
    glyph = @rows[y / 2][column].glyph
    return glyph == '█' or glyph == if y % 2 == 0 { '▀' } else { '▄' }
  }

  color = screen.fill_on(terminal, Style { background: @pixel(column, y) })
  blanks.all(background => screen.fill_on(terminal, Style { background }) != color)
}

test "on any terminal, a card shows each set in just the columns where it has a piece" (
  sample: Sample,
  story: Story,
  window: Window,
) {
  terminal = each(ColorSupport.all)
  shown = sample.scene(story)
  seen = window.show(shown, sample.cursor, terminal: terminal)
  height = seen.layout.strand_height()
  for seat, card in shown.cards {
    (column, row) = seen.layout.card_corner(seat)
    for x in 0..seen.layout.card_width() {
      sites = seen.sites_in_column(x)
      pieces =
        List.filled_by(2 * height, y => seen.shows_piece(terminal, column + x, 2 * (row + 1) + y))
      expect pieces[..height].has(true)
        == sites.any(site => card.paint.at(:mother, site) is not none)
      expect pieces[height..].has(true)
        == sites.any(site => card.paint.at(:father, site) is not none)
    }
  }
}

test "a card has its name, its count of lines and its star, and is gray only if it should be" (
  sample: Sample,
  window: Window,
) {
  shown = sample.scene(each(Story.all))
  seen = window.show(shown, sample.cursor)
  for seat, card in shown.cards {
    mark = if card.is_starred { " ★" } else if card.lines >= 2 { " ×{card.lines}" } else { "" }
    expect seen.card_line(seat, 0) == card.name + mark

    (column, row) = seen.layout.card_corner(seat)
    expect seen.rows[row][column].style
      == if seat == sample.cursor { palette.selected } else { palette.name(card.standing) }

    pixels = List.filled_by(seen.layout.card_width(), x => seen.card_pixels(seat, x)).join([])
    is_gray = card.standing is :gray
    expect (seen.card_line(seat, 1) == "no trace") == is_gray
    expect pixels.all(color => (color == palette.no_trace.background) == is_gray)
    expect pixels.all(color => (color == palette.page) == (card.standing is :candidate | :outsider))
  }
}

test "each kind of title fits the narrowest card, with or without the cursor" {
  var shown = Sample { seed: 1, picked: 0, depth: 12, cursor: 0 }.scene(:ancestors)
  for seat, lines in [1, 2, 4096] { shown.cards[seat] = Card { name: "Astrid", lines } }
  shown.cards[3] = Card { name: "Astrid", is_starred: true }
  seen = Window { columns: 80, rows: 24 }.show(shown, cursor: each(1, 3))
  expect List.filled_by(4, seat => seen.card_line(seat, 0))
    == ["Astrid", "Astrid ×2", "Astrid ×4096", "Astrid ★"]
}

test "nothing is drawn over the sentences" (sample: Sample, window: Window) {
  shown = sample.scene(each(Story.all))
  seen = window.show(shown, sample.cursor)
  for line in 0..2 {
    expect seen.line(seen.layout.summary_row + line) == shown.summary[line]
    expect seen.line(seen.layout.detail_row + line) == shown.detail[line]
  }
}

// Where there's ink among the cards, as columns and half rows.
fn Screen.inked_pixels(self) -> Set<(Int, Int)> {
  var inked = Set<(Int, Int)>()
  for y in 2 * @layout.cards_row..2 * @layout.detail_row {
    for column, cell in @rows[y / 2] {
      if cell.glyph is '▀' | '▄' and not is_blank(@pixel(column, y)) { inked.add((column, y)) }
    }
  }

  inked
}

test "a step back takes off from the children's cards, and lands on the parents'" (
  sample: Sample,
  window: Window,
) {
  story = each(Story.ancestors, :relatives)
  depth = sample.depth % founding_depth
  children = Sample { ..sample, depth }.scene(story)
  parents = Sample { ..sample, depth: depth + 1 }.scene(story)
  var step = Flight.new(invent.village(sample.seed), depth, children, :to_parents)
  expect window.show(parents, 0, step).inked_pixels() == window.show(children, 0).inked_pixels()
  while not step.has_landed() { step.advance() }
  expect window.show(parents, 0, step).inked_pixels() == window.show(parents, 0).inked_pixels()
}

test "a step forward takes off from the parents' cards, and lands on the children's" (
  sample: Sample,
  window: Window,
) {
  story = each(Story.all)
  depth = sample.depth % founding_depth
  children = Sample { ..sample, depth }.scene(story)
  parents = Sample { ..sample, depth: depth + 1 }.scene(story)
  var step = Flight.new(invent.village(sample.seed), depth, children, :to_children)
  leaving = window.show(children, 0, step).inked_pixels()
  held = window.show(parents, 0).inked_pixels()

  // A founder's pieces that no child gets have nowhere to fly.
  if story is :legacy { expect held.has_all(leaving) } else { expect leaving == held }
  while not step.has_landed() { step.advance() }
  expect window.show(children, 0, step).inked_pixels() == window.show(children, 0).inked_pixels()
}

test "on the screen, an ancestor has color or says that they left no trace" (
  seed: Int,
  steps: Depth,
) {
  var visit = Visit.new(seed, each((80, 24), (133, 41)))
  frame = visit.press("b".repeat(steps))
  layout = Layout.fit(frame.columns, frame.rows) else panic("it fits")
  rows = frame.text().lines().map(line => line.pad_end(frame.columns).char_list())
  labels = model.copy_down(visit.app.history.value, steps, 0)[0]
  tree = model.tree_row(visit.app.history.value, 0, 0, steps)
  for seat in 0..36 {
    (column, row) = layout.card_corner(seat)
    var body = ""
    for line in 1..=layout.strand_height() {
      for char in rows[row + line][column..column + layout.card_width()] { body.push_char(char) }
    }

    has_piece = (labels.mother + labels.father).any(label => label.seat == seat)
    expect (body.contains("▀") or body.contains("▄")) == has_piece
    expect body.contains("no trace") == (tree.has(seat) and not has_piece)
  }
}

// The row below this person's name.
fn Exhibit.card(self, name: Str) -> Text {
  seen = Screen.of(@pane.frame(0))
  for seat in 0..36 {
    (column, row) = seen.layout.card_corner(seat)
    end = column + seen.layout.card_width()
    if seen.text(row, column, end).starts_with("{name} ") { return seen.text(row + 1, column, end) }
  }

  panic("{name} has no card")
}

test "with no colors, a card shows both sets where both have a piece" with scenarios {
  rows = each(24, 35)
  scenarios.run(program.main, autostart: false, () => {
    var exhibit = Exhibit.start("NO_COLOR=1 --village 2")
    _ = exhibit.resize(80, rows)
    expect exhibit.card("Marco") == "████████████"
    _ = exhibit.press("bbbbb")
    expect exhibit.card("Astrid") == " ▄█▀▄▀▄▄▄   "
  })
}
