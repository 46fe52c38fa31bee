test "everything is inside the window" (columns: u8, rows: u8) {
  layout = Layout.fit(Size(columns), Size(rows)) else {
    expect columns < 80 or rows < 24
    return
  }

  (column, row) = layout.card_corner(population - 1)
  expect layout.left >= 1 and column + layout.card_width() < Int(columns)
  expect layout.title_row >= 0 and row + layout.card_height <= layout.detail_row
  expect layout.keys_row < Int(rows)
}
