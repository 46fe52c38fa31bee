// Which story, people and generation each key leads to.
import ./ancestry_scene
import ./invent
import ./keyboard { Key, SafeKey }
import ./kinship_scene
import ./legacy_scene
import ./scene { Scene }
import ./screen { Screen, Window, is_at_star }
import ./village { Depth, Seat, Village }
import ./visit { Visit }

test "the arrows point at a villager, who is introduced" {
  var visit = Visit.new()
  frame = visit.press("{Key.down}{Key.right}")
  name = visit.app.history.people[0][7].name
  expect ui.highlighted_text(frame).contains(name)
  expect frame.text().contains("{name}, born in 2000, is the ")
}

test "Space walks forward from a founder as far as today" {
  var visit = Visit.new()
  expect visit.press(each("3", "{Key.tab}{Key.tab}")).text().contains("founded Otterford")
  expect visit.press(" ").text().contains("1 generation on")
  expect visit.press(" ".repeat(20)).text().contains("12 generations on")
  expect visit.press("{Key.escape}").text().contains("[1700]")
}

test "b does nothing at the founders, and leaves the cursor where it is" {
  var visit = Visit.new(2)
  expect ui.highlighted_text(visit.press("b".repeat(12))).contains("Elias")
  before = visit.press("{Key.right}")
  expect ui.highlighted_text(before).contains("Jill")
  expect visit.tap("b").runs() == before.runs() and not visit.is_animated()
}

test "Caps Lock makes no difference" {
  var visit = Visit.new(2)
  expect visit.press("BBBF").text().contains("[1950]")
  expect is_at_star(visit.press("2 M"), "Hazel", 1925)
}

test "n starts the same story over in a new village" {
  var visit = Visit.new(0)
  expect visit.press("3  n").text().contains("Whose pieces will last?")
  expect visit.app.seed != 0 and visit.app.history.value == invent.village(visit.app.seed)
}

// The keys that choose a story, its people and a generation.
type ModeledKey = SafeKey where it is not :m | :t | :r | :n | :question

// What the visitor has asked to see, going by the keys in README.md.
type Request { story: Story = :ancestors, first: Seat? = none, picked: Seat = 0, depth: Depth = 0 }

fn Request.start(self) -> Depth {
  if @story is :legacy { 12 } else { 0 }
}

fn Request.press(edit self, key: ModeledKey) {
  awaits_first = @story is :relatives and @first is none
  match key {
    :space if awaits_first => (@first, @picked) = (@picked, (@picked + 6) % 36)
    :space => @press(if @story is :legacy { :f } else { :b })
    :enter => @press(:space)
    :b => if not awaits_first { @depth = min(@depth + 1, 12) }
    :f => @depth = max(@depth - 1, 0)
    :left => @choose(35)
    :right => @choose(1)
    :up => @choose(30)
    :down => @choose(6)
    :escape => @begin(@story)
    :one => @begin(:ancestors)
    :two => @begin(:relatives)
    :three => @begin(:legacy)
    :tab => @begin(match @story {
      :ancestors => :relatives
      :relatives => :legacy
      :legacy => :ancestors
    })
    else => panic("the model leaves out this key")
  }
}

fn Request.choose(edit self, seats: Seat) {
  if @depth != @start() { return }
  @picked = (@picked + seats) % 36
  if @first == @picked { @choose(seats) }
}

fn Request.begin(edit self, story: Story) {
  (@story, @first) = (story, none)
  @depth = @start()
}

fn Request.scene(self, history: Village, cursor: Seat) -> Scene {
  if @story is :ancestors {
    return ancestry_scene.build(history, @picked, @depth, cursor)
  }

  if @story is :legacy { return legacy_scene.build(history, @picked, @depth, cursor) }
  first = @first else return kinship_scene.first_pick(history, @picked)
  kinship_scene.build(history, first, @picked, @depth, cursor)
}

fn expect_requested_scenes(seed: Int, keys: [ModeledKey]) {
  var visit = Visit.new(seed), request = Request {}
  for key in keys {
    seen = Screen.of(visit.press(key.bytes))
    request.press(key)
    cursor = if request.depth == request.start() { request.picked } else { visit.app.cursor }
    shown = request.scene(visit.app.history.value, cursor)
    wanted = Window { columns: 80, rows: 24 }.show(shown, cursor)
    (top, end) = (seen.layout.strips_row, seen.layout.keys_row)
    expect seen.rows[top..end] == wanted.rows[top..end]
    expect seen.line(seen.layout.title_row + 1).contains("[{2000 - 25 * request.depth}]")
  }
}

type ModeledKeys = List<ModeledKey> where it.size <= 24

test "the screen shows the people and the generation that the keys asked for" (
  seed: Int,
  keys: ModeledKeys,
) {
  expect_requested_scenes(seed, keys)
}

test "each story follows its pick while the visitor looks around, and steps both ways" {
  expect_requested_scenes(1, [
    each(Key.one, :two, :three),
    :left,
    :up,
    :space,
    :up,
    :space,
    :enter,
    :right,
    :down,
    :b,
    :f,
    :escape,
    :tab,
    :one,
  ])
}
