import ./ancestry_scene
import ./invent
import ./keyboard { Key, SafeKey }
import ./kinship_scene
import ./legacy_scene
import ./scene { Scene }
import ./screen { Screen, Window, is_at_star }
import ./village { Depth, Seat, Village }
import ./visit { Action, Visit }

test "the first screen names everyone alive today" {
  var visit = Visit.new()
  words = visit.render().text().words().map(word => Text(word))
  for person in visit.app.history.people[0] { expect words.has(person.name) }
}

test "the arrows point at a villager, who is introduced" {
  var visit = Visit.new()
  frame = visit.press("{Key.down}{Key.right}")
  name = visit.app.history.people[0][7].name
  expect ui.highlighted_text(frame).contains(name)
  expect frame.text().contains("{name}, born in 2000, is the ")
}

test "a small window asks for more room, and q still quits" {
  var visit = Visit.new(size: each((79, 24), (80, 23)))
  expect visit.press(each("q", "Q")).text().contains("enlarge the window")
  expect visit.session.has_quit()
}

test "the timeline marks the generation on show" {
  var visit = Visit.new()
  expect visit.render().text().contains("1975 [2000]")
  expect visit.press("bbbf").text().contains("1925 [1950] 1975")
}

test "only the story on show has its tab highlighted" {
  var visit = Visit.new()
  (key, title) = each(("1", "One villager"), ("2", "Two villagers"), ("3", "A founder"))
  highlighted = ui.highlighted_text(visit.press(key))
  for story in Story.all {
    expect highlighted.contains(story.title) == (story.title == title)
  }
}

test "two villagers are compared, and m shows where a stretch meets" {
  var visit = Visit.new()
  expect visit.press(each("2", "{Key.tab}")).text().contains("Pick the first")
  today = visit.app.history.people[0]
  expect visit.press(" ").text().contains("{today[0].name} and {today[6].name} share ")
  frame = visit.press("m")
  name = visit.app.history.person(visit.app.depth, visit.app.cursor).name
  expect ui.highlighted_text(frame).contains("{name} ★")
  expect visit.press("{Key.escape}").text().contains("Pick the first")
}

test "a step starts on a generation's first star, and m goes on from there" {
  var visit = Visit.new(2)
  expect is_at_star(visit.press("2 bbbbb"), "Levi", 1875)
  for (name, year) in [("Lena", 1875), ("Leo", 1850), ("Rita", 1850), ("Malik", 1825)] {
    expect is_at_star(visit.press("m"), name, year)
  }

  expect is_at_star(visit.press("f"), "Leo", 1850)
}

fn Visit.colored_sites(self, name: Str) -> Int {
  card = @app.scene().cards.first_where(card => card.name == name) else panic("no {name}")
  card.paint.inked_sites()
}

test "lines break a tie for the cursor with one villager, but not with two" {
  var visit = Visit.new(4)
  expect ui.highlighted_text(visit.press("2 bbbbb")).contains("Igor")
  expect visit.colored_sites("Igor") == 31 and visit.colored_sites("Priya") == 31

  frame = visit.press("rbbbbbbb")
  expect ui.highlighted_text(frame).contains("Dara ×8") and frame.text().contains("Sami ×7")
  expect visit.colored_sites("Sami") == 19 and visit.colored_sites("Dara") == 19
}

test "m visits each starred founder before it goes around" {
  var visit = Visit.new(1)
  expect is_at_star(visit.press("2 " + "b".repeat(12)), "Dalia", 1700)
  for (name, year) in [("Josie", 1700), ("Jonas", 1700), ("Isaac", 1900)] {
    expect is_at_star(visit.press("m"), name, year)
  }
}

test "Space walks forward from a founder as far as today" {
  var visit = Visit.new()
  expect visit.press(each("3", "{Key.tab}{Key.tab}")).text().contains("founded Otterford")
  expect visit.press(" ").text().contains("1 generation on")
  expect visit.press(" ".repeat(20)).text().contains("12 generations on")
  expect visit.press("{Key.escape}").text().contains("[1700]")
}

test "n starts the same story over in a new village" {
  var visit = Visit.new(0)
  expect visit.press("3  n").text().contains("Whose pieces will last?")
  expect visit.app.seed != 0 and visit.app.history.value == invent.village(visit.app.seed)
}

test "no keys or window sizes break the exhibit" (seed: Int, actions: List<Action>) {
  var visit = Visit.new(seed)
  for action in actions {
    _ = visit.act(action)
    expect not visit.session.has_quit()
  }
}

// Each key draws the screen again, so a few short bursts keep this quick.
type Burst = Text where it.size <= 8
type Bursts = List<Burst> where it.size <= 3

test "no other bytes break it either, at any point of any story" (typed: Bursts) {
  var visit = Visit.new()
  _ = visit.press(each("", "bbb", "2 m", "3ff", "?", "bbbt"))
  for keys in typed {
    expect visit.press(keys).text().contains("Ancestors Who Left No Trace")
  }
}

// The keys that choose a story, its people and a generation.
type ModeledKey = SafeKey where it is not :m | :t | :r | :n | :question

// What the visitor has asked to see, going by the keys in README.md.
type Request { story: Story = :ancestors, first: Seat? = none, picked: Seat = 0, depth: Depth = 0 }

fn Request.start(self) -> Depth {
  if @story is :legacy { 12 } else { 0 }
}

fn Request.press(edit self, key: ModeledKey) {
  awaits_first = @story is :relatives and @first is none
  match key {
    :space if awaits_first => (@first, @picked) = (@picked, (@picked + 6) % 36)
    :space => @press(if @story is :legacy { :f } else { :b })
    :enter => @press(:space)
    :b => if not awaits_first { @depth = min(@depth + 1, 12) }
    :f => @depth = max(@depth - 1, 0)
    :left => @choose(35)
    :right => @choose(1)
    :up => @choose(30)
    :down => @choose(6)
    :escape => @begin(@story)
    :one => @begin(:ancestors)
    :two => @begin(:relatives)
    :three => @begin(:legacy)
    :tab => @begin(match @story {
      :ancestors => :relatives
      :relatives => :legacy
      :legacy => :ancestors
    })
    else => panic("the model leaves out this key")
  }
}

fn Request.choose(edit self, seats: Seat) {
  if @depth != @start() { return }
  @picked = (@picked + seats) % 36
  if @first == @picked { @choose(seats) }
}

fn Request.begin(edit self, story: Story) {
  (@story, @first) = (story, none)
  @depth = @start()
}

fn Request.scene(self, history: Village, cursor: Seat) -> Scene {
  if @story is :ancestors {
    return ancestry_scene.build(history, @picked, @depth, cursor)
  }

  if @story is :legacy { return legacy_scene.build(history, @picked, @depth, cursor) }
  first = @first else return kinship_scene.first_pick(history, @picked)
  kinship_scene.build(history, first, @picked, @depth, cursor)
}

fn expect_requested_scenes(seed: Int, keys: [ModeledKey]) {
  var visit = Visit.new(seed), request = Request {}
  for key in keys {
    seen = Screen.of(visit.press(key.bytes))
    request.press(key)
    cursor = if request.depth == request.start() { request.picked } else { visit.app.cursor }
    shown = request.scene(visit.app.history.value, cursor)
    wanted = Window { columns: 80, rows: 24 }.show(shown, cursor)
    (top, end) = (seen.layout.strips_row, seen.layout.keys_row)
    expect seen.rows[top..end] == wanted.rows[top..end]
    expect seen.line(seen.layout.title_row + 1).contains("[{2000 - 25 * request.depth}]")
  }
}

type ModeledKeys = List<ModeledKey> where it.size <= 24

test "the screen shows the people and the generation that the keys asked for" (
  seed: Int,
  keys: ModeledKeys,
) {
  expect_requested_scenes(seed, keys)
}

test "each story follows its pick while the visitor looks around, and steps both ways" {
  expect_requested_scenes(1, [
    each(Key.one, :two, :three),
    :left,
    :up,
    :space,
    :up,
    :space,
    :enter,
    :right,
    :down,
    :b,
    :f,
    :escape,
    :tab,
    :one,
  ])
}
