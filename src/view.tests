import ./ancestry_scene
import ./genome
import ./invent
import ./keyboard { Key, SafeKey }
import ./kinship_scene
import ./legacy_scene
import ./model
import ./scene { Scene }
import ./screen { Screen, Window, is_at_star }
import ./village { Depth, Seat, Village }
import ./visit { Action, Visit }

test "the first screen names everyone alive today" {
  var visit = Visit.new()
  words = visit.render().text().words().map(word => Text(word))
  for person in visit.app.history.people[0] { expect words.has(person.name) }
}

test "the arrows point at a villager, who is introduced" {
  var visit = Visit.new()
  frame = visit.press("{Key.down}{Key.right}")
  name = visit.app.history.people[0][7].name
  expect ui.highlighted_text(frame).contains(name)
  expect frame.text().contains("{name}, born in 2000, is the ")
}

test "a small window asks for more room, and q still quits" {
  var visit = Visit.new(size: each((79, 24), (80, 23)))
  expect visit.press(each("q", "Q")).text().contains("enlarge the window")
  expect visit.session.has_quit()
}

test "on the screen, an ancestor has color or says that they left no trace" (
  seed: Int,
  steps: Depth,
) {
  var visit = Visit.new(seed, each((80, 24), (133, 41)))
  frame = visit.press("b".repeat(steps))
  layout = Layout.fit(frame.columns, frame.rows) else panic("it fits")
  rows = frame.text().lines().map(line => line.pad_end(frame.columns).char_list())
  labels = model.copy_down(visit.app.history.value, steps, 0)[0]
  tree = model.tree_row(visit.app.history.value, 0, 0, steps)
  for seat in 0..36 {
    (column, row) = layout.card_corner(seat)
    var body = ""
    for line in 1..=layout.strand_height() {
      for char in rows[row + line][column..column + layout.card_width()] { body.push_char(char) }
    }

    has_piece = (labels.mother + labels.father).any(label => label.seat == seat)
    expect (body.contains("▀") or body.contains("▄")) == has_piece
    expect body.contains("no trace") == (tree.has(seat) and not has_piece)
  }
}

test "the timeline marks the generation on show" {
  var visit = Visit.new()
  expect visit.render().text().contains("1975 [2000]")
  expect visit.press("bbbf").text().contains("1925 [1950] 1975")
}

test "only the story on show has its tab highlighted" {
  var visit = Visit.new()
  (key, title) = each(("1", "One villager"), ("2", "Two villagers"), ("3", "A founder"))
  highlighted = ui.highlighted_text(visit.press(key))
  for story in Story.all {
    expect highlighted.contains(story.title) == (story.title == title)
  }
}

test "pieces fly for under a second, and only then does anyone go gray" {
  var visit = Visit.new()
  _ = visit.press("bbbbb")
  visit.session.send_keys("b")
  var screens = Set.of([visit.render().text()].list()), elapsed = 0s
  while visit.app.flight is not none {
    expect not visit.render().text().contains("  no trace")
    screens.add(visit.next_frame().text())
    elapsed += flight.frame_time
  }

  expect screens.size > 10 and elapsed < 1s
  expect visit.render().text().contains("  no trace")
  expect visit.session.next_timeout() is none
}

test "two villagers are compared, and m shows where a stretch meets" {
  var visit = Visit.new()
  expect visit.press(each("2", "{Key.tab}")).text().contains("Pick the first")
  today = visit.app.history.people[0]
  expect visit.press(" ").text().contains("{today[0].name} and {today[6].name} share ")
  frame = visit.press("m")
  name = visit.app.history.person(visit.app.depth, visit.app.cursor).name
  expect ui.highlighted_text(frame).contains("{name} ★")
  expect visit.press("{Key.escape}").text().contains("Pick the first")
}

test "a step starts on a generation's first star, and m goes on from there" {
  var visit = Visit.new(2)
  expect is_at_star(visit.press("2 bbbbb"), "Levi", 1875)
  for (name, year) in [("Lena", 1875), ("Leo", 1850), ("Rita", 1850), ("Malik", 1825)] {
    expect is_at_star(visit.press("m"), name, year)
  }

  expect is_at_star(visit.press("f"), "Leo", 1850)
}

fn Visit.colored_sites(self, name: Str) -> Int {
  card = @app.scene().cards.first_where(card => card.name == name) else panic("no {name}")
  card.paint.inked_sites()
}

test "lines break a tie for the cursor with one villager, but not with two" {
  var visit = Visit.new(4)
  expect ui.highlighted_text(visit.press("2 bbbbb")).contains("Igor")
  expect visit.colored_sites("Igor") == 31 and visit.colored_sites("Priya") == 31

  frame = visit.press("rbbbbbbb")
  expect ui.highlighted_text(frame).contains("Dara ×8") and frame.text().contains("Sami ×7")
  expect visit.colored_sites("Sami") == 19 and visit.colored_sites("Dara") == 19
}

test "m visits each starred founder before it goes around" {
  var visit = Visit.new(1)
  expect is_at_star(visit.press("2 " + "b".repeat(12)), "Dalia", 1700)
  for (name, year) in [("Josie", 1700), ("Jonas", 1700), ("Isaac", 1900)] {
    expect is_at_star(visit.press("m"), name, year)
  }
}

test "a stretch that met in one Dario isn't labeled as if it came from his gray namesake" {
  var visit = Visit.new(4)
  expect visit.press("2 bbb").text().contains("Dario ★")

  frame = visit.press("bb")
  expect visit.app.scene().cards.any(card => card.name == "Dario" and card.standing is :gray)
  expect not frame.text().contains("▏Dario")
}

// The style of one site on one of two villagers' four strips.
fn Screen.strip_style(self, line: Int, site: genome.Site) -> tui.Style {
  @rows[@layout.strips_row + 1 + line][@layout.strip_columns(site).0].style
}

test "at a meeting, 16 colors still tell a shared stretch from an unshared one" {
  var visit = Visit.new()
  seen = Screen.of(visit.press("2 mmm"))
  bands = visit.app.scene().strips[0].bands
  expect bands[0].ink == :unshared(:first) and bands[1].ink == :shared(:first)
  expect screen.fill_on(:ansi16, seen.strip_style(0, bands[0].start))
    != screen.fill_on(:ansi16, seen.strip_style(0, bands[1].start))
}

test "at a meeting, 256 colors don't turn the second villager gray" {
  var visit = Visit.new()
  seen = Screen.of(visit.press("2 mmm"))
  expect visit.app.scene().strips[2].bands[0].ink == :unshared(:second)
  expect screen.fill_on(:ansi256, seen.strip_style(2, 0))
    != screen.fill_on(:ansi256, palette.no_trace)
}

test "Space walks forward from a founder as far as today" {
  var visit = Visit.new()
  expect visit.press(each("3", "{Key.tab}{Key.tab}")).text().contains("founded Otterford")
  expect visit.press(" ").text().contains("1 generation on")
  expect visit.press(" ".repeat(20)).text().contains("12 generations on")
  expect visit.press("{Key.escape}").text().contains("[1700]")
}

test "with two villagers, only pointing at a star dots anything, as the help says" {
  var visit = Visit.new()
  expect visit.press("2 m?").text().contains("dot their pieces (with two villagers, at a ★)")
  _ = visit.press("?")
  for _ in 0..36 {
    frame = visit.press("{Key.right}")
    expect frame.text().contains("•") == ui.highlighted_text(frame).contains("★")
  }
}

test "a piece that its name fills has a dot in place of its crack" {
  var visit = Visit.new(3)
  frame = visit.press("bbbb{Key.right}{Key.right}")
  seen = Screen.of(frame)
  expect frame.text().contains("5% of ") and frame.text().contains("Yusuf, born in 1900")
  expect seen.line(seen.find_line("from father")).contains("•Yusuf")
  expect frame.text().count("•") == 1
  expect visit.press("{Key.right}").text().contains("▏Yusuf")

  visit.session.resize((100, 24))
  expect visit.press("{Key.left}").text().contains("▏Yusuf••")
}

test "each of Tariq's three pieces has a dot, whatever its width" {
  var visit = Visit.new(2)
  seen = Screen.of(visit.press("b{Key.down}{Key.down}" + "{Key.right}".repeat(4)))
  expect seen.line(seen.find_line("from father")).ends_with("  •Tariq▏Tariq•▏•")
  expect not seen.line(seen.find_line("from mother")).contains("•")
}

test "the stretch that meets in Leo has a dot on both villagers' strips, and Rita's don't" {
  var visit = Visit.new(2)
  frame = visit.press("2 bbbbbb")
  seen = Screen.of(frame)
  expect is_at_star(frame, "Leo", 1850) and frame.text().count("•") == 2
  expect seen.line(seen.find_line("Marco") + 1).contains("•Leo")
  expect seen.line(seen.find_line("Maud")).contains("•Leo")
  expect frame.text().contains("▏Rita")
}

test "n starts the same story over in a new village" {
  var visit = Visit.new(0)
  expect visit.press("3  n").text().contains("Whose pieces will last?")
  expect visit.app.seed != 0 and visit.app.history.value == invent.village(visit.app.seed)
}

test "no keys or window sizes break the exhibit" (seed: Int, actions: List<Action>) {
  var visit = Visit.new(seed)
  for action in actions {
    _ = visit.act(action)
    expect not visit.session.has_quit()
  }
}

// Each key draws the screen again, so a few short bursts keep this quick.
type Burst = Text where it.size <= 8
type Bursts = List<Burst> where it.size <= 3

test "no other bytes break it either, at any point of any story" (typed: Bursts) {
  var visit = Visit.new()
  _ = visit.press(each("", "bbb", "2 m", "3ff", "?", "bbbt"))
  for keys in typed {
    expect visit.press(keys).text().contains("Ancestors Who Left No Trace")
  }
}

// The keys that choose a story, its people and a generation.
type ModeledKey = SafeKey where it is not :m | :t | :r | :n | :question

// What the visitor has asked to see, going by the keys in README.md.
type Request { story: Story = :ancestors, first: Seat? = none, picked: Seat = 0, depth: Depth = 0 }

fn Request.start(self) -> Depth {
  if @story is :legacy { 12 } else { 0 }
}

fn Request.press(edit self, key: ModeledKey) {
  awaits_first = @story is :relatives and @first is none
  match key {
    :space if awaits_first => (@first, @picked) = (@picked, (@picked + 6) % 36)
    :space => @press(if @story is :legacy { :f } else { :b })
    :enter => @press(:space)
    :b => if not awaits_first { @depth = min(@depth + 1, 12) }
    :f => @depth = max(@depth - 1, 0)
    :left => @choose(35)
    :right => @choose(1)
    :up => @choose(30)
    :down => @choose(6)
    :escape => @begin(@story)
    :one => @begin(:ancestors)
    :two => @begin(:relatives)
    :three => @begin(:legacy)
    :tab => @begin(match @story {
      :ancestors => :relatives
      :relatives => :legacy
      :legacy => :ancestors
    })
    else => panic("the model leaves out this key")
  }
}

fn Request.choose(edit self, seats: Seat) {
  if @depth != @start() { return }
  @picked = (@picked + seats) % 36
  if @first == @picked { @choose(seats) }
}

fn Request.begin(edit self, story: Story) {
  (@story, @first) = (story, none)
  @depth = @start()
}

fn Request.scene(self, history: Village, cursor: Seat) -> Scene {
  if @story is :ancestors {
    return ancestry_scene.build(history, @picked, @depth, cursor)
  }

  if @story is :legacy { return legacy_scene.build(history, @picked, @depth, cursor) }
  first = @first else return kinship_scene.first_pick(history, @picked)
  kinship_scene.build(history, first, @picked, @depth, cursor)
}

fn expect_requested_scenes(seed: Int, keys: [ModeledKey]) {
  var visit = Visit.new(seed), request = Request {}
  for key in keys {
    seen = Screen.of(visit.press(key.bytes))
    request.press(key)
    cursor = if request.depth == request.start() { request.picked } else { visit.app.cursor }
    shown = request.scene(visit.app.history.value, cursor)
    wanted = Window { columns: 80, rows: 24 }.show(shown, cursor)
    (top, end) = (seen.layout.strips_row, seen.layout.keys_row)
    expect seen.rows[top..end] == wanted.rows[top..end]
    expect seen.line(seen.layout.title_row + 1).contains("[{2000 - 25 * request.depth}]")
  }
}

type ModeledKeys = List<ModeledKey> where it.size <= 24

test "the screen shows the people and the generation that the keys asked for" (
  seed: Int,
  keys: ModeledKeys,
) {
  expect_requested_scenes(seed, keys)
}

test "each story follows its pick while the visitor looks around, and steps both ways" {
  expect_requested_scenes(1, [
    each(Key.one, :two, :three),
    :left,
    :up,
    :space,
    :up,
    :space,
    :enter,
    :right,
    :down,
    :b,
    :f,
    :escape,
    :tab,
    :one,
  ])
}
