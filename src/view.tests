// A Session runs the view with no terminal.
import ./invent
import ./model
import ./village

const down = "\x1b[B"
const right = "\x1b[C"

type Visit { app: App, session: ui.Session }

fn Visit.new(seed: Int = 1, size: (Int, Int) = (80, 24)) -> Visit {
  Visit { app: App.new(seed), session: ui.Session.new(size) }
}

fn Visit.render(edit self) -> Frame {
  @session.render((edit provider) => with ui.View = edit provider { show(edit @app) })
}

// Returns the screen after these keys are typed, and any pieces have landed.
fn Visit.press(edit self, keys: Str) -> Frame {
  @session.send_keys(keys, uses_alt: false)
  _ = @render()
  while @app.flight is not none { _ = @next_frame() }
  @render()
}

fn Visit.next_frame(edit self) -> Frame {
  @session.advance(flight.frame_time)
  @render()
}

test "the first screen names everyone alive today" {
  var visit = Visit.new()
  words = visit.render().text().words().map(word => Text(word))
  for person in visit.app.history.people[0] { expect words.has(person.name) }
}

test "the arrows point at a villager, who is introduced" {
  var visit = Visit.new()
  frame = visit.press(down + right)
  name = visit.app.history.people[0][7].name
  expect ui.highlighted_text(frame).contains(name)
  expect frame.text().contains("{name}, born in 2000, is the ")
}

test "a small window asks for more room, and q still quits" {
  var visit = Visit.new(size: each((79, 24), (80, 23)))
  expect visit.press(each("q", "Q")).text().contains("enlarge the window")
  expect visit.session.has_quit()
}

test "on the screen, an ancestor has color or says that they left no trace" (
  seed: Int,
  steps: village.Depth,
) {
  var visit = Visit.new(seed, each((80, 24), (133, 41)))
  frame = visit.press("b".repeat(steps))
  layout = Layout.fit(frame.columns, frame.rows) else panic("it fits")
  rows = frame.text().lines().map(line => line.pad_end(frame.columns).char_list())
  labels = model.copy_down(visit.app.history.value, steps, 0)[0]
  tree = model.tree_row(visit.app.history.value, 0, 0, steps)
  for seat in 0..36 {
    (column, row) = layout.card_corner(seat)
    var body = ""
    for line in 1..=layout.strand_height() {
      for char in rows[row + line][column..column + layout.card_width()] { body.push_char(char) }
    }

    has_piece = (labels.mother + labels.father).any(label => label.seat == seat)
    expect (body.contains("▀") or body.contains("▄")) == has_piece
    expect body.contains("no trace") == (tree.has(seat) and not has_piece)
  }
}

test "the timeline marks the generation on show" {
  var visit = Visit.new()
  expect visit.render().text().contains("1975 [2000]")
  expect visit.press("bbbf").text().contains("1925 [1950] 1975")
}

test "pieces fly for under a second, and only then does anyone go gray" {
  var visit = Visit.new()
  _ = visit.press("bbbbb")
  visit.session.send_keys("b")
  var screens = Set.of([visit.render().text()].list()), elapsed = 0s
  while visit.app.flight is not none {
    expect not visit.render().text().contains("  no trace")
    screens.add(visit.next_frame().text())
    elapsed += flight.frame_time
  }

  expect screens.size > 10 and elapsed < 1s
  expect visit.render().text().contains("  no trace")
  expect visit.session.next_timeout() is none
}

test "two villagers are compared, and m shows where a stretch meets" {
  var visit = Visit.new()
  expect visit.press(each("2", "\t")).text().contains("Pick the first")
  today = visit.app.history.people[0]
  expect visit.press(" ").text().contains("{today[0].name} and {today[6].name} share ")
  frame = visit.press("m")
  name = visit.app.history.person(visit.app.depth, visit.app.cursor).name
  expect ui.highlighted_text(frame).contains("{name} ★")
  expect visit.press("\x1b").text().contains("Pick the first")
}

test "Space walks forward from a founder as far as today" {
  var visit = Visit.new()
  expect visit.press(each("3", "\t\t")).text().contains("founded Otterford")
  expect visit.press(" ").text().contains("1 generation on")
  expect visit.press(" ".repeat(20)).text().contains("12 generations on")
  expect visit.press("\x1b").text().contains("[1700]")
}

test "the help names the village, and the key that closes it does nothing else" {
  var visit = Visit.new()
  expect visit.press("?").text().contains("Otterford is village 1.")
  expect visit.press(each(" ", "b", "z", "?", "\x1b")).text().contains("[2000]")
}

test "q quits from the help" {
  var visit = Visit.new()
  _ = visit.press("?q")
  expect visit.session.has_quit()
}

test "n starts the same story over in a new village" {
  var visit = Visit.new(0)
  expect visit.press("3  n").text().contains("Whose pieces will last?")
  expect visit.app.seed != 0 and visit.app.history.value == invent.village(visit.app.seed)
}

type KeyIndex = Int where 0 <= it < 16

// One of `action_keys`, or a change of the window's size, or a pause of some frames.
type Action = key(KeyIndex) | resize(u8, u8) | pause(u8)

const action_keys = [
  " ",
  " ",
  "\r",
  "b",
  "f",
  "m",
  "1",
  "2",
  "3",
  "\t",
  "\x1b",
  "n",
  "?",
  "\x1b[A",
  down,
  right,
]

test "no keys or window sizes break the exhibit" (seed: Int, actions: List<Action>) {
  var visit = Visit.new(seed)
  for action in actions {
    match action {
      :key(index) => visit.session.send_keys(action_keys[index], uses_alt: false)
      :resize(columns, rows) => visit.session.resize((Int(columns), Int(rows)))
      :pause(frames) => visit.session.advance(flight.frame_time * Int(frames))
    }

    _ = visit.render()
    expect not visit.session.has_quit()
  }
}
