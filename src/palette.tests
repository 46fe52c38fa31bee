const inks: List<Ink> = [
  :rainbow(:mother),
  :rainbow(:father),
  :unshared(:first),
  :unshared(:second),
  :shared(:first),
  :shared(:second),
  :met,
]

// The tests of the screen look colors up here, so they'd miss two that had become the same.
test "no ink looks like another, or like a site that has none" {
  for site in 0..site_count {
    colors = inks.map(ink => color(ink, site)) + [page, empty(site), no_trace.background]
    expect colors.all(one => colors.count(other => other == one) == 1)

    styles = inks.flat_map(ink => [band(ink, site, false), band(ink, site, true)].list())
      + [band(none, site, false), plain]
    expect styles.all(one => styles.count(other => other == one) == 1)
  }
}

test "a piece has the same color on a strip as on a card" {
  for ink in inks {
    for site in 0..site_count {
      style = band(ink, site, is_faded: false)
      expect (if style.reverse { style.color } else { style.background }) == color(ink, site)
    }
  }
}
