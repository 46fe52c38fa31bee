import colors { ColorSupport }
import ./screen { Screen }
import ./visit { Visit }

const inks: List<Ink> = [
  :rainbow(:mother),
  :rainbow(:father),
  :unshared(:first),
  :unshared(:second),
  :shared(:first),
  :shared(:second),
  :met,
]

// The tests of the screen look colors up here, so they'd miss two that had become the same.
test "no ink looks like another, or like a site that has none" {
  for site in 0..site_count {
    colors = inks.map(ink => color(ink, site)) + [page, empty(site), no_trace.background]
    expect colors.all(one => colors.count(other => other == one) == 1)

    styles = inks.map(ink => band(ink, site, false))
      + inks.filter(ink => ink is :rainbow(_) | :met).map(ink => band(ink, site, true))
      + [band(none, site, false), plain]
    expect styles.all(one => styles.count(other => other == one) == 1)
  }
}

test "a bright or dull band stays as it is while another is selected" {
  for ink in inks.filter(each => each is :shared(_) | :unshared(_)) {
    for site in 0..site_count { expect band(ink, site, true) == band(ink, site, false) }
  }
}

test "a piece has the same color on a strip as on a card" {
  for ink in inks {
    for site in 0..site_count {
      style = band(ink, site, is_faded: false)
      expect (if style.reverse { style.color } else { style.background }) == color(ink, site)
    }
  }
}

const terminals: List<ColorSupport> = [:ansi16, :ansi256, :true_color]

fn shown_on(terminal: ColorSupport, background: Color) -> Color {
  screen.fill_on(terminal, Style { background })
}

// How an ink can look: on a card, and on a strip, whether or not another band is selected.
fn looks_on(terminal: ColorSupport, ink: Ink, site: Site) -> List<Color> {
  [
    shown_on(terminal, color(ink, site)),
    screen.fill_on(terminal, band(ink, site, is_faded: false)),
    screen.fill_on(terminal, band(ink, site, is_faded: true)),
  ]
}

test "on any color terminal, a piece never looks gray or missing" {
  (terminal, ink) = (each(terminals), each(inks))
  for site in 0..site_count {
    looks = looks_on(terminal, ink, site)
    expect not looks.has(shown_on(terminal, no_trace.background))
    expect not looks.has(shown_on(terminal, page))
    expect shown_on(terminal, color(ink, site)) != shown_on(terminal, empty(site))
  }
}

test "on any color terminal, no ink can be taken for another in the same story" {
  (terminal, one, other) = (each(terminals), each(inks), each(inks))
  if one == other or (one is :rainbow(_)) != (other is :rainbow(_)) { return }
  for site in 0..site_count {
    expect looks_on(terminal, one, site).all(look => not looks_on(terminal, other, site).has(look))
  }
}

// The style of one site on one of two villagers' four strips.
fn Screen.strip_style(self, line: Int, site: genome.Site) -> tui.Style {
  @rows[@layout.strips_row + 1 + line][@layout.strip_columns(site).0].style
}

test "at a meeting, 16 colors still tell a shared stretch from an unshared one" {
  var visit = Visit.new()
  seen = Screen.of(visit.press("2 mmm"))
  bands = visit.app.scene().strips[0].bands
  expect bands[0].ink == :unshared(:first) and bands[1].ink == :shared(:first)
  expect screen.fill_on(:ansi16, seen.strip_style(0, bands[0].start))
    != screen.fill_on(:ansi16, seen.strip_style(0, bands[1].start))
}

test "at a meeting, 256 colors don't turn the second villager gray" {
  var visit = Visit.new()
  seen = Screen.of(visit.press("2 mmm"))
  expect visit.app.scene().strips[2].bands[0].ink == :unshared(:second)
  expect screen.fill_on(:ansi256, seen.strip_style(2, 0)) != screen.fill_on(:ansi256, no_trace)
}
