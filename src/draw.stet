// Draws a scene.
import colors { ColorSupport }
import extra/tui { Frame, Style }
import ./draw_strips
import ./flight { Flight }
import ./genome { Side, Site, site_count }
import ./layout { Layout, Position }
import ./palette
import ./pixels { Pixels }
import ./scene { Card, Ink, Paint, Scene }
import ./village { Depth, Seat, Strand, birth_year, founding_depth }

pub fn background(edit frame: Frame) {
  blank = " ".repeat(frame.columns)
  for row in 0..frame.rows { frame.put(0, row, blank, palette.plain) }
}

// Lists the generations by year of birth, the earliest on the left.
pub fn timeline(edit frame: Frame, layout: Layout, current: Depth) {
  for depth in 0..=founding_depth {
    column = layout.left + (founding_depth - depth) * (layout.width - 6) / founding_depth
    (text, style) = if depth == current {
      ("[{birth_year(depth)}]", palette.accent)
    } else {
      (" {birth_year(depth)} ", palette.name(:outsider))
    }

    frame.put(column, layout.title_row + 1, text, style)
  }
}

pub fn scene(
  edit frame: Frame,
  layout: Layout,
  shown: Scene,
  cursor: Seat,
  flight: Flight?,
  terminal: ColorSupport,
) {
  draw_strips.draw(edit frame, layout, shown)
  frame.put(layout.left, layout.summary_row, shown.summary[0], palette.strong)
  frame.put(layout.left, layout.summary_row + 1, shown.summary[1], palette.plain)
  for line, text in shown.detail {
    frame.put(layout.left, layout.detail_row + line, text, palette.accent)
  }

  var picture = Pixels.new()
  for seat, card in shown.cards {
    // Nobody goes gray until the pieces have landed.
    standing = if card.standing is :gray and flight is not none { :colored } else { card.standing }
    style = if seat == cursor { palette.selected } else { palette.name(standing) }
    card_title(edit frame, layout, seat, card, style)
    match standing {
      :candidate | :outsider => {}
      :gray => gray_card(edit frame, layout, seat)
      :colored => empty_card(edit picture, layout, seat)
    }

    if flight is none { paint_card(edit picture, layout, seat, card.paint) }
  }

  if flight is some(current) { paint_flight(edit picture, layout, current) }

  // On a card of one row the two sets share each cell, and with no colors a background is lost.
  has_colors = terminal is not :plain | :no_color
  picture.draw(edit frame, joins_halves: layout.strand_height() == 1 and not has_colors)
}

fn card_title(edit frame: Frame, layout: Layout, seat: Seat, card: Card, style: Style) {
  (column, row) = layout.card_corner(seat)
  badge = if card.lines > 1 { " ×{card.lines}" } else { "" }
  frame.put(column, row, "{card.name}{badge}".pad_end(layout.card_width()), style)
  if card.is_starred {
    frame.put(
      column + card.name.size + 1,
      row,
      "★",
      if style.reverse { style } else { palette.accent },
    )
  }
}

fn gray_card(edit frame: Frame, layout: Layout, seat: Seat) {
  (column, row) = layout.card_corner(seat)
  for line in 1..=layout.strand_height() {
    text = if line == 1 { "  no trace" } else { "" }
    frame.put(column, row + line, text.pad_end(layout.card_width()), palette.no_trace)
  }
}

fn empty_card(edit picture: Pixels, layout: Layout, seat: Seat) {
  (column, row) = layout.card_corner(seat)
  for site in 0..site_count {
    for line in 1..=layout.strand_height() {
      picture.shade(column + layout.card_column(site), row + line, palette.empty(site))
    }
  }
}

fn paint_card(edit picture: Pixels, layout: Layout, seat: Seat, paint: Paint) {
  for side in Side.all {
    corner = layout.strand_corner(Strand { seat, side })
    for site in 0..site_count {
      if paint.at(side, site) is some(ink) { paint_site(edit picture, layout, corner, site, ink) }
    }
  }
}

fn paint_flight(edit picture: Pixels, layout: Layout, flight: Flight) {
  for mover in flight.movers {
    (from, to) = (layout.strand_corner(mover.from), layout.strand_corner(mover.to))
    corner = (flight.between(from.0, to.0), flight.between(from.1, to.1))
    paint_site(edit picture, layout, corner, mover.site, mover.ink)
  }
}

// Several sites share a column, which is colored if any of them is. So no piece is too small to
// see.
fn paint_site(
  edit picture: Pixels,
  layout: Layout,
  corner: (Position, Position),
  site: Site,
  ink: Ink,
) {
  color = palette.color(ink, site)
  for y in 0..layout.strand_height() {
    picture.put(corner.0 + layout.card_column(site), corner.1 + y, color, layer(ink))
  }
}

// Where inks compete for a pixel, the rarer one shows.
table layer(ink: Ink) -> Int {
  :rainbow(_) or :unshared(_) => 0
  :shared(_)                  => 1
  :met                        => 2
}
