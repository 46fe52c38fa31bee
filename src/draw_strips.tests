fn text(label: Str, is_selected: Bool, width: Int) -> Text {
  band_text(Band { start: 0, end: 1, ink: :rainbow(:mother), label, is_selected }, width)
}

expect text("Ada", false, 6) == "▏Ada  "
expect text("Ada", true, 6) == "▏Ada••"
expect text("Ada", true, 4) == "▏Ada"
expect text("Ada", true, 3) == "▏••"
expect text("Ada", true, 1) == "•"
expect text("Ada", false, 1) == "▏"
