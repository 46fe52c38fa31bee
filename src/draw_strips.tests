import colors { ColorSupport }
import ./app { Story }
import ./genome { Side }
import ./invent
import ./model
import ./screen { Sample, Screen, Window }
import ./village { Seat }

fn text(label: Str, is_selected: Bool, width: Int) -> Text {
  band_text(Band { start: 0, end: 1, ink: :rainbow(:mother), label, is_selected }, width)
}

expect text("Ada", false, 6) == "▏Ada  "
expect text("Ada", true, 6) == "▏Ada••"
expect text("Ada", true, 5) == "▏Ada•"
expect text("Ada", true, 4) == "•Ada"
expect text("Ada", false, 4) == "▏Ada"
expect text("Ada", true, 3) == "▏••"
expect text("Ada", true, 1) == "•"
expect text("Ada", false, 1) == "▏"
expect text("1925 Ada", false, 9) == "▏1925 Ada"
expect text("1925 Ada", false, 8) == "▏1925   "
expect text("1925 Ada", false, 5) == "▏1925"
expect text("1925 Ada", false, 4) == "▏   "
expect band_text(Band { start: 0, end: 1, ink: none }, 3) == "···"

// What's written on a band, in the row of its strip.
fn Screen.written_on(self, row: Int, band: Band) -> Text {
  @text(row, @layout.strip_columns(band.start).0, @layout.strip_columns(band.end - 1).1)
}

fn expect_strips(seen: Screen, shown: Scene) {
  layout = seen.layout
  has_selection = shown.strips.flat_map(strip => strip.bands).any(band => band.is_selected)
  for line, strip in shown.strips {
    row = seen.find_line(shown.caption) + 1 + line
    expect seen.text(row, 0, layout.strip_columns(0).0).trim() == strip.title
    for band in strip.bands {
      (from, to) = (layout.strip_columns(band.start).0, layout.strip_columns(band.end - 1).1)
      expect seen.text(row, from, to) == band_text(band, to - from)
      for site in band.start..band.end {
        style = palette.band(band.ink, site, is_faded: has_selection and not band.is_selected)
        (first, end) = layout.strip_columns(site)
        expect seen.rows[row][first..end].all(cell => cell.style == style)
      }
    }
  }
}

test "every site of every band is drawn, with the band's ink and text" (
  sample: Sample,
  window: Window,
) {
  shown = sample.scene(each(Story.all))
  expect_strips(window.show(shown, sample.cursor), shown)
}

// This goes by the screen alone, so a slip in the layout or the palette can't hide a hole.
test "a strip is three unbroken chromosomes, with a crack for each piece" (
  sample: Sample,
  window: Window,
) {
  shown = sample.scene(:ancestors)
  seen = window.show(shown, sample.cursor)
  for strip in shown.strips {
    line = seen.find_line(strip.title)
    row = seen.rows[line]
    chromosomes = row.split_where(cell => not cell.style.reverse).filter(cells => cells.size > 0)
    expect chromosomes.size == 3 and chromosomes.sum(cells => cells.size) >= 60
    expect chromosomes[0].size > chromosomes[1].size > chromosomes[2].size

    // A selected piece with no room for a dot after its crack has one in place of it.
    crowded = strip.bands.count(band => {
      band.is_selected and not seen.written_on(line, band).trim_prefix("•").contains("•")
    })

    expect row.count(cell => cell.glyph == '▏') == strip.bands.size - crowded
  }
}

// Most people have no piece, so this finds someone who has, if anyone does.
fn someone_with_dots(sample: Sample, story: Story) -> Seat {
  cards = sample.scene(story).cards
  List.filled_by(36, step => Seat((sample.cursor + step) % 36)).first_where(seat => {
    if story is :relatives { cards[seat].is_starred } else { cards[seat].standing is :colored }
  }) else sample.cursor
}

// The tests of each story's scene say which bands should be selected.
test "whoever is pointed at, each of their pieces shows a dot, and nothing else does" (
  sample: Sample,
  window: Window,
  terminal: ColorSupport,
) {
  story = each(Story.all)
  cursor = each(sample.cursor, someone_with_dots(sample, story))
  shown = Sample { ..sample, cursor }.scene(story)
  seen = window.show(shown, cursor, terminal: terminal)
  var dots = 0
  for line, strip in shown.strips {
    row = seen.find_line(shown.caption) + 1 + line
    for band in strip.bands {
      written = seen.written_on(row, band)
      expect written.contains("•") == band.is_selected
      dots += written.count("•")
    }
  }

  expect seen.rows.sum(row => row.count(cell => cell.glyph == '•')) == dots
}

// Names recur, so a visitor takes one to mean the card on show, unless a year is written with it.
test "a name on a strip leads to someone who really carried that piece" (
  sample: Sample,
  window: Window,
) {
  shown = sample.scene(each(Story.ancestors, :relatives))
  seen = window.show(shown, sample.cursor)
  history = invent.village(sample.seed)
  for line, strip in shown.strips {
    (villager, side) = ((sample.picked + line / 2) % 36, Side.all[line % 2])
    row = seen.find_line(shown.caption) + 1 + line
    for band in strip.bands {
      written = seen.written_on(row, band).replace("▏", "").replace("•", "")
      name = written.words().first_where(word => word.to_int() is none) else continue
      year = written.words().filter_map(word => word.to_int()).first()
      depth = year.map(born => (2000 - born) / 25) else sample.depth
      carriers = model.copy_down(history, depth, 0)[villager].on(side)[band.start..band.end]
      expect carriers.all(carrier => history.people[depth][carrier.seat].name == name)
    }
  }
}
