// A Session runs the view with no terminal.

const down = "\x1b[B"
const right = "\x1b[C"

type Visit { app: App, session: ui.Session }

fn Visit.new(seed: Int = 1, size: (Int, Int) = (80, 24)) -> Visit {
  Visit { app: App.new(seed), session: ui.Session.new(size) }
}

fn Visit.render(edit self) -> Frame {
  @session.render((edit provider) => with ui.View = edit provider { show(edit @app) })
}

// Returns the screen after these keys are typed.
fn Visit.press(edit self, keys: Str) -> Frame {
  @session.send_keys(keys, uses_alt: false)
  @render()
}

test "the first screen names everyone alive today" {
  var visit = Visit.new()
  words = visit.render().text().words().map(word => Text(word))
  for person in visit.app.history.people[0] { expect words.has(person.name) }
}

test "the arrows point at a villager, who is introduced" {
  var visit = Visit.new()
  frame = visit.press(down + right)
  name = visit.app.history.people[0][7].name
  expect ui.highlighted_text(frame).contains(name)
  expect frame.text().contains("{name}, born in 2000, is the ")
}

test "a small window asks for more room, and q still quits" {
  var visit = Visit.new(size: each((79, 24), (80, 23)))
  expect visit.press(each("q", "Q")).text().contains("enlarge the window")
  expect visit.session.has_quit()
}
