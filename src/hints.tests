import ./keyboard { Key }
import ./screen { hints_on }
import ./visit { Visit, opening_screen }

test "the hints offer r where there's room, and it works where there isn't" {
  var visit = Visit.new(2)
  expect hints_on(visit.render())
    == "←↑↓→ choose  Space step back  n new village  r restart  ? help  q quit"
  expect hints_on(visit.press("bbbbb"))
    == "←↑↓→ look  b back  f forward  t line  Esc pick again  r restart  ? help  q quit"
  expect hints_on(visit.press("r2 bbbbb"))
    == "←↑↓→ look  b back  f forward  m meeting  t line  Esc pick again  ? help  q quit"
  expect visit.press("r").runs() == opening_screen(2).runs()

  visit.session.resize((100, 24))
  expect hints_on(visit.press("2 bbbbb"))
    == "←↑↓→ look  b back  f forward  m meeting  t line  Esc pick again  r restart  ? help  q quit"
}

test "at any width, the hints are whole, and lack r only if it wouldn't fit" {
  var visit = Visit.new(2, (200, 24), is_unattended: each(false, true))
  keys = each("", "b", "b{Key.down}", "bt", "2", "2 ", "2 b", "2 b{Key.up}", "2 bbbbbt", "3", "3f")
  whole = hints_on(visit.press(keys))
  expect whole.contains("  r restart  ? help")
  for columns in 80..=100 {
    visit.session.resize((columns, 24))
    fits = 1 + whole.char_count() <= columns
    expect hints_on(visit.render()) == if fits { whole } else { whole.replace("r restart  ", "") }
  }
}
