import colors { ColorSupport }
import extra/term_ui as ui
import server/scenarios
import ./app { Story }
import ./exhibit { Exhibit }
import ./genome { Side }
import ./invent
import ./keyboard { Key }
import ./main as program
import ./model
import ./screen { Sample, Screen, Window, is_at_star }
import ./village { Seat }
import ./visit { Visit }

fn text(label: Str, is_selected: Bool, width: Int) -> Text {
  band_text(Band { start: 0, end: 1, ink: :rainbow(:mother), label, is_selected }, width)
}

expect text("Ada", false, 6) == "▏Ada  "
expect text("Ada", true, 6) == "▏Ada••"
expect text("Ada", true, 5) == "▏Ada•"
expect text("Ada", true, 4) == "•Ada"
expect text("Ada", false, 4) == "▏Ada"
expect text("Ada", true, 3) == "▏••"
expect text("Ada", true, 1) == "•"
expect text("Ada", false, 1) == "▏"
expect text("1925 Ada", false, 9) == "▏1925 Ada"
expect text("1925 Ada", false, 8) == "▏1925   "
expect text("1925 Ada", false, 5) == "▏1925"
expect text("1925 Ada", false, 4) == "▏   "
expect band_text(Band { start: 0, end: 1, ink: none }, 3) == "···"

// What's written on a band, in the row of its strip.
fn Screen.written_on(self, row: Int, band: Band) -> Text {
  @text(row, @layout.strip_columns(band.start).0, @layout.strip_columns(band.end - 1).1)
}

fn expect_strips(seen: Screen, shown: Scene) {
  layout = seen.layout
  has_selection = shown.strips.flat_map(strip => strip.bands).any(band => band.is_selected)
  for line, strip in shown.strips {
    row = seen.find_line(shown.caption) + 1 + line
    expect seen.text(row, 0, layout.strip_columns(0).0).trim() == strip.title
    for band in strip.bands {
      (from, to) = (layout.strip_columns(band.start).0, layout.strip_columns(band.end - 1).1)
      expect seen.text(row, from, to) == band_text(band, to - from)
      for site in band.start..band.end {
        style = palette.band(band.ink, site, is_faded: has_selection and not band.is_selected)
        (first, end) = layout.strip_columns(site)
        expect seen.rows[row][first..end].all(cell => cell.style == style)
      }
    }
  }
}

test "every site of every band is drawn, with the band's ink and text" (
  sample: Sample,
  window: Window,
) {
  shown = sample.scene(each(Story.all))
  expect_strips(window.show(shown, sample.cursor), shown)
}

// This goes by the screen alone, so a slip in the layout or the palette can't hide a hole.
test "a strip is three unbroken chromosomes, with a crack for each piece" (
  sample: Sample,
  window: Window,
) {
  shown = sample.scene(:ancestors)
  seen = window.show(shown, sample.cursor)
  for strip in shown.strips {
    line = seen.find_line(strip.title)
    row = seen.rows[line]
    chromosomes = row.split_where(cell => not cell.style.reverse).filter(cells => cells.size > 0)
    expect chromosomes.size == 3 and chromosomes.sum(cells => cells.size) >= 60
    expect chromosomes[0].size > chromosomes[1].size > chromosomes[2].size

    // A selected piece with no room for a dot after its crack has one in place of it.
    crowded = strip.bands.count(band => {
      band.is_selected and not seen.written_on(line, band).trim_prefix("•").contains("•")
    })

    expect row.count(cell => cell.glyph == '▏') == strip.bands.size - crowded
  }
}

// Most people have no piece, so this finds someone who has, if anyone does.
fn someone_with_dots(sample: Sample, story: Story) -> Seat {
  cards = sample.scene(story).cards
  List.filled_by(36, step => Seat((sample.cursor + step) % 36)).first_where(seat => {
    if story is :relatives { cards[seat].is_starred } else { cards[seat].standing is :colored }
  }) else sample.cursor
}

// The tests of each story's scene say which bands should be selected.
test "whoever is pointed at, each of their pieces shows a dot, and nothing else does" (
  sample: Sample,
  window: Window,
  terminal: ColorSupport,
) {
  story = each(Story.all)
  cursor = each(sample.cursor, someone_with_dots(sample, story))
  shown = Sample { ..sample, cursor }.scene(story)
  seen = window.show(shown, cursor, terminal: terminal)
  var dots = 0
  for line, strip in shown.strips {
    row = seen.find_line(shown.caption) + 1 + line
    for band in strip.bands {
      written = seen.written_on(row, band)
      expect written.contains("•") == band.is_selected
      dots += written.count("•")
    }
  }

  expect seen.rows.sum(row => row.count(cell => cell.glyph == '•')) == dots
}

// Names recur, so a visitor takes one to mean the card on show, unless a year is written with it.
test "a name on a strip leads to someone who really carried that piece" (
  sample: Sample,
  window: Window,
) {
  shown = sample.scene(each(Story.ancestors, :relatives))
  seen = window.show(shown, sample.cursor)
  history = invent.village(sample.seed)
  for line, strip in shown.strips {
    (villager, side) = ((sample.picked + line / 2) % 36, Side.all[line % 2])
    row = seen.find_line(shown.caption) + 1 + line
    for band in strip.bands {
      written = seen.written_on(row, band).replace("▏", "").replace("•", "")
      name = written.words().first_where(word => word.to_int() is none) else continue
      year = written.words().filter_map(word => word.to_int()).first()
      depth = year.map(born => (2000 - born) / 25) else sample.depth
      carriers = model.copy_down(history, depth, 0)[villager].on(side)[band.start..band.end]
      expect carriers.all(carrier => history.people[depth][carrier.seat].name == name)
    }
  }
}

test "a piece that its name fills has a dot in place of its crack" {
  var visit = Visit.new(3)
  frame = visit.press("bbbb{Key.right}{Key.right}")
  seen = Screen.of(frame)
  expect frame.text().contains("5% of ") and frame.text().contains("Yusuf, born in 1900")
  expect seen.line(seen.find_line("from father")).contains("•Yusuf")
  expect frame.text().count("•") == 1
  expect visit.press("{Key.right}").text().contains("▏Yusuf")

  visit.session.resize((100, 24))
  expect visit.press("{Key.left}").text().contains("▏Yusuf••")
}

test "with no colors, a piece that its name fills still has a dot" with scenarios {
  scenarios.run(program.main, autostart: false, () => {
    var exhibit = Exhibit.start("NO_COLOR=1 --village 3")
    shown = exhibit.press("bbbb{Key.right}{Key.right}")
    expect shown.contains("•Yusuf") and shown.count("•") == 1
    expect exhibit.press("{Key.right}").contains("▏Yusuf")
  })
}

test "each of Tariq's three pieces has a dot, whatever its width" {
  var visit = Visit.new(2)
  seen = Screen.of(visit.press("b{Key.down}{Key.down}" + "{Key.right}".repeat(4)))
  expect seen.line(seen.find_line("from father")).ends_with("  •Tariq▏Tariq•▏•")
  expect not seen.line(seen.find_line("from mother")).contains("•")
}

test "with two villagers, only pointing at a star dots anything, as the help says" {
  var visit = Visit.new()
  expect visit.press("2 m?").text().contains("dot their pieces (with two villagers, at a ★)")
  _ = visit.press("?")
  for _ in 0..36 {
    frame = visit.press("{Key.right}")
    expect frame.text().contains("•") == ui.highlighted_text(frame).contains("★")
  }
}

test "the stretch that meets in Leo has a dot on both villagers' strips, and Rita's don't" {
  var visit = Visit.new(2)
  frame = visit.press("2 bbbbbb")
  seen = Screen.of(frame)
  expect is_at_star(frame, "Leo", 1850) and frame.text().count("•") == 2
  expect seen.line(seen.find_line("Marco") + 1).contains("•Leo")
  expect seen.line(seen.find_line("Maud")).contains("•Leo")
  expect frame.text().contains("▏Rita")
}

test "a stretch that met in one Dario isn't labeled as if it came from his gray namesake" {
  var visit = Visit.new(4)
  expect visit.press("2 bbb").text().contains("Dario ★")

  frame = visit.press("bb")
  expect visit.app.scene().cards.any(card => card.name == "Dario" and card.standing is :gray)
  expect not frame.text().contains("▏Dario")
}
