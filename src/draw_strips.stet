// Draws the picked people's chromosomes at full size, above the cards.
import extra/tui { Frame }
import ./layout { Layout }
import ./palette
import ./scene { Band, Scene }

pub fn draw(edit frame: Frame, layout: Layout, shown: Scene) {
  // A single pair of strips has room to spare, and sits a row lower.
  top = layout.strips_row + if shown.strips.size <= 2 { 1 } else { 0 }
  frame.put(layout.left, top, shown.caption, palette.muted)

  has_selection = shown.strips.any(strip => strip.bands.any(band => band.is_selected))
  for line, strip in shown.strips {
    row = top + 1 + line
    frame.put(layout.left, row, strip.title, palette.plain)
    for band in strip.bands {
      draw_band(edit frame, layout, row, band, has_selection and not band.is_selected)
    }
  }
}

fn draw_band(edit frame: Frame, layout: Layout, row: Int, band: Band, is_faded: Bool) {
  (first, _) = layout.strip_columns(band.start)
  (_, end) = layout.strip_columns(band.end - 1)
  glyphs = band_text(band, end - first).char_list()
  for site in band.start..band.end {
    style = palette.band(band.ink, site, is_faded)
    (from, to) = layout.strip_columns(site)
    for column in from..to { frame.put(column, row, "{glyphs[column - first]}", style) }
  }
}

// A band begins with a crack, has its label if that fits, and is dotted if it's selected. Where
// there's no room for a dot, one takes the place of the crack.
fn band_text(band: Band, width: Int) -> Text {
  require width >= 1
  claim result.char_count() == width

  // Whatever its label and its width, a selected piece has a dot.
  claim if band.ink is not none and band.is_selected { utf8_chars(result).has(Int('•')) }

  if band.ink is none { return "·".repeat(width) }

  label = shorten(band.label, width - 1)
  spare = width - 1 - label.char_count()
  if not band.is_selected { return "▏{label}{" ".repeat(spare)}" }
  if spare == 0 { "•{label}" } else { "▏{label}{"•".repeat(spare)}" }
}

// Returns all of a label, or else its first word, or else nothing.
fn shorten(label: Str, room: Int) -> Str {
  if label.char_count() <= room { return label }
  (first_word, _) = label.cut(' ')
  if first_word.char_count() <= room { first_word } else { "" }
}
