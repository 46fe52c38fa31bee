test "everything is inside the window" (columns: u8, rows: u8) {
  layout = Layout.fit(Size(columns), Size(rows)) else {
    expect columns < 80 or rows < 24
    return
  }

  (column, row) = layout.card_corner(population - 1)
  expect layout.left >= 1 and column + layout.card_width() < Int(columns)
  expect layout.title_row >= 0 and row + layout.card_height <= layout.detail_row
  expect layout.keys_row < Int(rows)
}

test "each site of a strip has columns of its own, at any width" {
  layout = Layout.fit(each(80..160), 24) else panic("it fits")
  var used = layout.left
  for site in 0..site_count {
    (from, to) = layout.strip_columns(site)
    expect used <= from < to
    used = to
  }

  expect used == layout.left + layout.width
}

test "each site on a line of descent has columns of its own, inside the window" {
  columns = each(80..160)
  layout = Layout.fit(columns, 24) else panic("it fits")
  var used = layout.left + "1875 Astrid 100% ".size
  for site in 0..site_count {
    (from, to) = layout.line_columns(site)
    expect from == used + Int(site is 25 | 45) and from < to
    used = to
  }

  expect used <= columns
}
