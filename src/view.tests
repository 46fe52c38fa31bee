import ./keyboard { Key }
import ./screen { Screen }
import ./visit { Action, Visit }

test "the first screen names everyone alive today" {
  var visit = Visit.new()
  words = visit.render().text().words().map(word => Text(word))
  for person in visit.app.history.people[0] { expect words.has(person.name) }
}

test "a small window asks for more room, and q still quits" {
  var visit = Visit.new(size: each((79, 24), (80, 23)))
  expect visit.press(each("q", "Q")).text().contains("enlarge the window")
  expect visit.session.has_quit()
}

test "keys work in a small window, and shrinking one loses nothing" {
  var visit = Visit.new(2)
  visit.session.resize((60, 20))
  expect visit.press("bb").text().contains("Please enlarge the window")
  visit.session.resize((80, 24))
  expect visit.render().text().contains("2 generations back, Marco has 4 ancestors.")

  page = visit.press("bbbt{Key.right}")
  expect page.text().contains("Line 2 of 3 ")
  visit.session.resize((60, 20))
  expect visit.render().text().contains("Please enlarge the window")
  visit.session.resize((80, 24))
  expect visit.render().runs() == page.runs()
}

test "in a large window, the exhibit is 150 columns wide and sits in the middle" {
  var visit = Visit.new(2, (200, 60))
  seen = Screen.of(visit.render())
  expect seen.text(10, 0, 200).starts_with(" ".repeat(25) + "Ancestors Who Left No Trace")
  expect seen.text(49, 0, 200).starts_with(" ".repeat(25) + "←↑↓→ choose")
  for strip in ["from mother", "from father"] {
    cells = seen.rows[seen.find_line(strip)]
    expect cells.find_last_where(cell => cell.style != cells[0].style) == 174
  }
}

test "the timeline marks the generation on show" {
  var visit = Visit.new()
  expect visit.render().text().contains("1975 [2000]")
  expect visit.press("bbbf").text().contains("1925 [1950] 1975")
}

test "only the story on show has its tab highlighted" {
  var visit = Visit.new()
  (key, title) = each(("1", "One villager"), ("2", "Two villagers"), ("3", "A founder"))
  highlighted = ui.highlighted_text(visit.press(key))
  for story in Story.all {
    expect highlighted.contains(story.title) == (story.title == title)
  }
}

test "no keys or window sizes break the exhibit" (seed: Int, actions: List<Action>) {
  var visit = Visit.new(seed)
  for action in actions {
    _ = visit.act(action)
    expect not visit.session.has_quit()
  }
}

// Each key draws the screen again, so a few short bursts keep this quick.
type Burst = Text where it.size <= 8
type Bursts = List<Burst> where it.size <= 3

test "no bytes break the exhibit, at any point of any story" (typed: Bursts) {
  var visit = Visit.new()
  _ = visit.press(each("", "bbb", "2 m", "3ff", "?", "bbbt"))
  for keys in typed {
    expect visit.press(keys).text().contains("Ancestors Who Left No Trace")
  }
}
