import ./ancestry_scene
import ./genome
import ./invent
import ./keyboard { Key, SafeKey }
import ./kinship_scene
import ./legacy_scene
import ./model
import ./scene { Scene }
import ./screen { Screen, Window, has_line, hints_on, is_at_star }
import ./village { Depth, Seat, Village }
import ./visit { Action, Visit }

test "the first screen names everyone alive today" {
  var visit = Visit.new()
  words = visit.render().text().words().map(word => Text(word))
  for person in visit.app.history.people[0] { expect words.has(person.name) }
}

test "the arrows point at a villager, who is introduced" {
  var visit = Visit.new()
  frame = visit.press("{Key.down}{Key.right}")
  name = visit.app.history.people[0][7].name
  expect ui.highlighted_text(frame).contains(name)
  expect frame.text().contains("{name}, born in 2000, is the ")
}

test "a small window asks for more room, and q still quits" {
  var visit = Visit.new(size: each((79, 24), (80, 23)))
  expect visit.press(each("q", "Q")).text().contains("enlarge the window")
  expect visit.session.has_quit()
}

test "on the screen, an ancestor has color or says that they left no trace" (
  seed: Int,
  steps: Depth,
) {
  var visit = Visit.new(seed, each((80, 24), (133, 41)))
  frame = visit.press("b".repeat(steps))
  layout = Layout.fit(frame.columns, frame.rows) else panic("it fits")
  rows = frame.text().lines().map(line => line.pad_end(frame.columns).char_list())
  labels = model.copy_down(visit.app.history.value, steps, 0)[0]
  tree = model.tree_row(visit.app.history.value, 0, 0, steps)
  for seat in 0..36 {
    (column, row) = layout.card_corner(seat)
    var body = ""
    for line in 1..=layout.strand_height() {
      for char in rows[row + line][column..column + layout.card_width()] { body.push_char(char) }
    }

    has_piece = (labels.mother + labels.father).any(label => label.seat == seat)
    expect (body.contains("▀") or body.contains("▄")) == has_piece
    expect body.contains("no trace") == (tree.has(seat) and not has_piece)
  }
}

test "the timeline marks the generation on show" {
  var visit = Visit.new()
  expect visit.render().text().contains("1975 [2000]")
  expect visit.press("bbbf").text().contains("1925 [1950] 1975")
}

test "only the story on show has its tab highlighted" {
  var visit = Visit.new()
  (key, title) = each(("1", "One villager"), ("2", "Two villagers"), ("3", "A founder"))
  highlighted = ui.highlighted_text(visit.press(key))
  for story in Story.all {
    expect highlighted.contains(story.title) == (story.title == title)
  }
}

test "pieces fly for under a second, and only then does anyone go gray" {
  var visit = Visit.new()
  _ = visit.press("bbbbb")
  visit.session.send_keys("b")
  var screens = Set.of([visit.render().text()].list()), elapsed = 0s
  while visit.app.flight is not none {
    expect not visit.render().text().contains("  no trace")
    screens.add(visit.next_frame().text())
    elapsed += flight.frame_time
  }

  expect screens.size > 10 and elapsed < 1s
  expect visit.render().text().contains("  no trace")
  expect visit.session.next_timeout() is none
}

test "two villagers are compared, and m shows where a stretch meets" {
  var visit = Visit.new()
  expect visit.press(each("2", "{Key.tab}")).text().contains("Pick the first")
  today = visit.app.history.people[0]
  expect visit.press(" ").text().contains("{today[0].name} and {today[6].name} share ")
  frame = visit.press("m")
  name = visit.app.history.person(visit.app.depth, visit.app.cursor).name
  expect ui.highlighted_text(frame).contains("{name} ★")
  expect visit.press("{Key.escape}").text().contains("Pick the first")
}

test "a step starts on a generation's first star, and m goes on from there" {
  var visit = Visit.new(2)
  expect is_at_star(visit.press("2 bbbbb"), "Levi", 1875)
  for (name, year) in [("Lena", 1875), ("Leo", 1850), ("Rita", 1850), ("Malik", 1825)] {
    expect is_at_star(visit.press("m"), name, year)
  }

  expect is_at_star(visit.press("f"), "Leo", 1850)
}

fn Visit.colored_sites(self, name: Str) -> Int {
  card = @app.scene().cards.first_where(card => card.name == name) else panic("no {name}")
  card.paint.inked_sites()
}

test "lines break a tie for the cursor with one villager, but not with two" {
  var visit = Visit.new(4)
  expect ui.highlighted_text(visit.press("2 bbbbb")).contains("Igor")
  expect visit.colored_sites("Igor") == 31 and visit.colored_sites("Priya") == 31

  frame = visit.press("rbbbbbbb")
  expect ui.highlighted_text(frame).contains("Dara ×8") and frame.text().contains("Sami ×7")
  expect visit.colored_sites("Sami") == 19 and visit.colored_sites("Dara") == 19
}

test "m visits each starred founder before it goes around" {
  var visit = Visit.new(1)
  expect is_at_star(visit.press("2 " + "b".repeat(12)), "Dalia", 1700)
  for (name, year) in [("Josie", 1700), ("Jonas", 1700), ("Isaac", 1900)] {
    expect is_at_star(visit.press("m"), name, year)
  }
}

test "a stretch that met in one Dario isn't labeled as if it came from his gray namesake" {
  var visit = Visit.new(4)
  expect visit.press("2 bbb").text().contains("Dario ★")

  frame = visit.press("bb")
  expect visit.app.scene().cards.any(card => card.name == "Dario" and card.standing is :gray)
  expect not frame.text().contains("▏Dario")
}

// The style of one site on one of two villagers' four strips.
fn Screen.strip_style(self, line: Int, site: genome.Site) -> tui.Style {
  @rows[@layout.strips_row + 1 + line][@layout.strip_columns(site).0].style
}

test "at a meeting, 16 colors still tell a shared stretch from an unshared one" {
  var visit = Visit.new()
  seen = Screen.of(visit.press("2 mmm"))
  bands = visit.app.scene().strips[0].bands
  expect bands[0].ink == :unshared(:first) and bands[1].ink == :shared(:first)
  expect screen.fill_on(:ansi16, seen.strip_style(0, bands[0].start))
    != screen.fill_on(:ansi16, seen.strip_style(0, bands[1].start))
}

test "at a meeting, 256 colors don't turn the second villager gray" {
  var visit = Visit.new()
  seen = Screen.of(visit.press("2 mmm"))
  expect visit.app.scene().strips[2].bands[0].ink == :unshared(:second)
  expect screen.fill_on(:ansi256, seen.strip_style(2, 0))
    != screen.fill_on(:ansi256, palette.no_trace)
}

test "Space walks forward from a founder as far as today" {
  var visit = Visit.new()
  expect visit.press(each("3", "{Key.tab}{Key.tab}")).text().contains("founded Otterford")
  expect visit.press(" ").text().contains("1 generation on")
  expect visit.press(" ".repeat(20)).text().contains("12 generations on")
  expect visit.press("{Key.escape}").text().contains("[1700]")
}

test "with two villagers, only pointing at a star dots anything, as the help says" {
  var visit = Visit.new()
  expect visit.press("2 m?").text().contains("dot their pieces (with two villagers, at a ★)")
  _ = visit.press("?")
  for _ in 0..36 {
    frame = visit.press("{Key.right}")
    expect frame.text().contains("•") == ui.highlighted_text(frame).contains("★")
  }
}

test "a piece that its name fills has a dot in place of its crack" {
  var visit = Visit.new(3)
  frame = visit.press("bbbb{Key.right}{Key.right}")
  seen = Screen.of(frame)
  expect frame.text().contains("5% of ") and frame.text().contains("Yusuf, born in 1900")
  expect seen.line(seen.find_line("from father")).contains("•Yusuf")
  expect frame.text().count("•") == 1
  expect visit.press("{Key.right}").text().contains("▏Yusuf")

  visit.session.resize((100, 24))
  expect visit.press("{Key.left}").text().contains("▏Yusuf••")
}

test "each of Tariq's three pieces has a dot, whatever its width" {
  var visit = Visit.new(2)
  seen = Screen.of(visit.press("b{Key.down}{Key.down}" + "{Key.right}".repeat(4)))
  expect seen.line(seen.find_line("from father")).ends_with("  •Tariq▏Tariq•▏•")
  expect not seen.line(seen.find_line("from mother")).contains("•")
}

test "the stretch that meets in Leo has a dot on both villagers' strips, and Rita's don't" {
  var visit = Visit.new(2)
  frame = visit.press("2 bbbbbb")
  seen = Screen.of(frame)
  expect is_at_star(frame, "Leo", 1850) and frame.text().count("•") == 2
  expect seen.line(seen.find_line("Marco") + 1).contains("•Leo")
  expect seen.line(seen.find_line("Maud")).contains("•Leo")
  expect frame.text().contains("▏Rita")
}

test "n starts the same story over in a new village" {
  var visit = Visit.new(0)
  expect visit.press("3  n").text().contains("Whose pieces will last?")
  expect visit.app.seed != 0 and visit.app.history.value == invent.village(visit.app.seed)
}

test "the hints, the help and a small window offer q and n only if they work" {
  is_unattended = each(false, true)
  var visit = Visit.new(is_unattended: is_unattended)
  first = visit.press(each("1", "2", "3")).text()
  underway = visit.press("  ").text()
  help_page = visit.press("?").text()
  visit.session.resize((60, 20))
  for (text, offer) in [
    (first, "n new village"),
    (first, "q quit"),
    (underway, "q quit"),
    (help_page, "n      invent a new village"),
    (help_page, "q      quit"),
    (visit.render().text(), "to 80 by 24, or press q to quit."),
  ] {
    expect text.contains(offer) == not is_unattended
  }
}

test "no keys or window sizes break the exhibit" (seed: Int, actions: List<Action>) {
  var visit = Visit.new(seed)
  for action in actions {
    _ = visit.act(action)
    expect not visit.session.has_quit()
  }
}

// Each key draws the screen again, so a few short bursts keep this quick.
type Burst = Text where it.size <= 8
type Bursts = List<Burst> where it.size <= 3

test "no other bytes break it either, at any point of any story" (typed: Bursts) {
  var visit = Visit.new()
  _ = visit.press(each("", "bbb", "2 m", "3ff", "?", "bbbt"))
  for keys in typed {
    expect visit.press(keys).text().contains("Ancestors Who Left No Trace")
  }
}

// The keys that choose a story, its people and a generation.
type ModeledKey = SafeKey where it is not :m | :t | :r | :n | :question

// What the visitor has asked to see, going by the keys in README.md.
type Request { story: Story = :ancestors, first: Seat? = none, picked: Seat = 0, depth: Depth = 0 }

fn Request.start(self) -> Depth {
  if @story is :legacy { 12 } else { 0 }
}

fn Request.press(edit self, key: ModeledKey) {
  awaits_first = @story is :relatives and @first is none
  match key {
    :space if awaits_first => (@first, @picked) = (@picked, (@picked + 6) % 36)
    :space => @press(if @story is :legacy { :f } else { :b })
    :enter => @press(:space)
    :b => if not awaits_first { @depth = min(@depth + 1, 12) }
    :f => @depth = max(@depth - 1, 0)
    :left => @choose(35)
    :right => @choose(1)
    :up => @choose(30)
    :down => @choose(6)
    :escape => @begin(@story)
    :one => @begin(:ancestors)
    :two => @begin(:relatives)
    :three => @begin(:legacy)
    :tab => @begin(match @story {
      :ancestors => :relatives
      :relatives => :legacy
      :legacy => :ancestors
    })
    else => panic("the model leaves out this key")
  }
}

fn Request.choose(edit self, seats: Seat) {
  if @depth != @start() { return }
  @picked = (@picked + seats) % 36
  if @first == @picked { @choose(seats) }
}

fn Request.begin(edit self, story: Story) {
  (@story, @first) = (story, none)
  @depth = @start()
}

fn Request.scene(self, history: Village, cursor: Seat) -> Scene {
  if @story is :ancestors {
    return ancestry_scene.build(history, @picked, @depth, cursor)
  }

  if @story is :legacy { return legacy_scene.build(history, @picked, @depth, cursor) }
  first = @first else return kinship_scene.first_pick(history, @picked)
  kinship_scene.build(history, first, @picked, @depth, cursor)
}

fn expect_requested_scenes(seed: Int, keys: [ModeledKey]) {
  var visit = Visit.new(seed), request = Request {}
  for key in keys {
    seen = Screen.of(visit.press(key.bytes))
    request.press(key)
    cursor = if request.depth == request.start() { request.picked } else { visit.app.cursor }
    shown = request.scene(visit.app.history.value, cursor)
    wanted = Window { columns: 80, rows: 24 }.show(shown, cursor)
    (top, end) = (seen.layout.strips_row, seen.layout.keys_row)
    expect seen.rows[top..end] == wanted.rows[top..end]
    expect seen.line(seen.layout.title_row + 1).contains("[{2000 - 25 * request.depth}]")
  }
}

type ModeledKeys = List<ModeledKey> where it.size <= 24

test "the screen shows the people and the generation that the keys asked for" (
  seed: Int,
  keys: ModeledKeys,
) {
  expect_requested_scenes(seed, keys)
}

test "each story follows its pick while the visitor looks around, and steps both ways" {
  expect_requested_scenes(1, [
    each(Key.one, :two, :three),
    :left,
    :up,
    :space,
    :up,
    :space,
    :enter,
    :right,
    :down,
    :b,
    :f,
    :escape,
    :tab,
    :one,
  ])
}

// The rows of a line of descent, without the second of the ancestor's.
fn people_on(frame: Frame) -> List<Text> {
  frame.text().lines().filter_map(line => {
    [year, name, share, ..] = line.words().list() else return none
    if year.to_int() is not none and share.ends_with("%") { "{year} {name} {share}" } else { none }
  })
}

// The same on one line, without the years.
fn shares_on(frame: Frame) -> Text { people_on(frame).map(person => person[5..]).join(", ") }

test "t shows Astrid's three lines to Marco" {
  var visit = Visit.new(2)
  before = visit.press("bbbbb")
  expect ui.highlighted_text(before).contains("Astrid")

  first = visit.press(each("t", "T"))
  expect has_line(first, "Line 1 of 3 from Astrid to Marco.")
  expect has_line(first, "Lines that brought something: 2 of 3, with 28% in all.")
  expect people_on(first).join(", ")
    == "1875 Astrid 100%, 1900 Seth 50%, 1925 Hazel 43%, 1950 Isla 28%, 1975 Tariq 19%, 2000 Marco 19%"
  expect has_line(first, "19% of Marco's chromosomes came down this line.")

  second = visit.press("{Key.right}")
  expect shares_on(second) == "Astrid 100%, Karim 50%, Petra 26%, Basil 9%, Mina 9%, Marco 9%"
  seen = Screen.of(second)
  marco = seen.find_line("2000 Marco")
  expect seen.line(marco).ends_with(" {"·".repeat(25)} ·····███████████···· {"·".repeat(15)}")
  for site in 30..41 {
    (column, _) = seen.layout.line_columns(site)
    expect seen.rows[marco][column] == seen.rows[seen.find_line("1875 Astrid") + 1][column]
    expect seen.rows[marco][column].style.color == palette.color(:rainbow(:father), site)
  }

  third = visit.press("{Key.right}")
  expect shares_on(third) == "Astrid 100%, Karim 50%, Helga 23%, Ivy 12%, Mina 10%, Marco 0%"
  expect Screen.of(third).rows[marco][1].style == palette.name(:gray)
  expect has_line(third, "On this line, the last piece ended with Mina, born in 1975.")

  expect visit.press("{Key.right}").runs() == first.runs()
    and visit.press("{Key.left}").runs() == third.runs()
  expect visit.press(each("{Key.escape}", "t", "T")).runs() == before.runs()
}

test "none of a gray ancestor's lines brought anything" {
  var visit = Visit.new(2)
  first = visit.press("bbbbb" + "{Key.up}".repeat(4) + "t")
  expect has_line(first, "No line brought anything.")
  expect shares_on(first) == "Mina 100%, Kira 50%, Helga 17%, Ivy 4%, Mina 4%, Marco 0%"
  expect shares_on(visit.press("{Key.right}"))
    == "Mina 100%, Kira 50%, Petra 28%, Basil 22%, Mina 5%, Marco 0%"
  third = visit.press("{Key.right}")
  expect shares_on(third) == "Mina 100%, Leo 50%, Malik 19%, Rufus 3%, Tariq 3%, Marco 0%"
  expect has_line(third, "On this line, the last piece ended with Tariq, born in 1975.")
}

test "a founder's lines to a gray descendant go by how long they kept a piece" {
  var visit = Visit.new(2)
  expect has_line(visit.press("3{Key.down}fffff{Key.down}{Key.left}t"), "No line brought anything.")
  expect people_on(visit.render()).has("1800 Erin 3%")
  for last in ["Erin, born in 1800", "Keiko, born in 1775", "Tomas, born in 1750"] {
    expect has_line(visit.render(), "On this line, the last piece ended with {last}.")
    _ = visit.press("{Key.right}")
  }

  expect shares_on(visit.press("{Key.left}"))
    == "Anouk 100%, Vera 50%, Tomas 5%, Kira 0%, Erin 0%, Pablo 0%"
}

test "Elias's 225 lines to Marco are the same from either end" {
  var back = Visit.new(2), forward = Visit.new(2)
  first = back.press("b".repeat(12) + "t")
  expect has_line(first, "Line 1 of 225 from Elias to Marco.")
  expect has_line(first, "Lines that brought something: 6 of 225, with 23% in all.")
  expect shares_on(first)
    == "Elias 100%, Levi 50%, Isla 30%, Sami 29%, Ian 24%, Asher 21%, Said 17%, Astrid 9%, Karim 9%, Petra 8%, Basil 8%, Mina 8%, Marco 8%"
  expect has_line(first, "8% of Marco's chromosomes came down this line.")
  expect hints_on(first) == "←→ other lines  Esc close  r restart  ? help  q quit"

  last = back.press("{Key.left}")
  expect has_line(last, "Line 225 of 225 from Elias to Marco.")
  expect has_line(last, "On this line, the last piece ended with Rufus, born in 1775.")

  _ = forward.press("3")
  _ = forward.point_at("Elias")
  _ = forward.press("f".repeat(12))
  _ = forward.point_at("Marco")
  _ = forward.press("t")
  for _ in 0..225 {
    expect Screen.of(forward.render()).rows[1..] == Screen.of(back.press("{Key.right}")).rows[1..]
    _ = forward.press("{Key.right}")
  }
}

test "a blank row follows Elias's two sets, and the longest line still fits" {
  var visit = Visit.new(2)
  seen = Screen.of(visit.press("b".repeat(12) + "t"))
  top = seen.find_line("1700 Elias")
  expect seen.line(top + 1).starts_with("█") and seen.line(top + 2) == ""
  expect seen.find_line("1725 Levi") == top + 3 and seen.find_line("2000 Marco") == top + 14
  expect seen.line(top + 15) == ""
  expect seen.line(top + 16) == "8% of Marco's chromosomes came down this line."
  expect seen.line(23) == "←→ other lines  Esc close  r restart  ? help  q quit"
}

fn Visit.expect_t_only_for_family(edit self) {
  before = @render()
  works = not @app.is_picking() and @app.scene().cards[@app.cursor].standing is :gray | :colored
  expect hints_on(before).contains("  t line  ") == works and hints_on(before).ends_with("q quit")
  expect @press("t").text().contains("Line 1 of ") == works
  expect (if works { @press("t") } else { @render() }).runs() == before.runs()
}

test "t works, and is offered, just for a relative after a step" (
  seed: Int,
  steps: Depth,
  looks: Seat,
) {
  var visit = Visit.new(seed)
  _ = visit.press(each("1", "2", "2 ", "3"))
  for _ in 0..steps {
    if visit.app.story is :legacy { visit.app.step_forward() } else { visit.app.step_back() }
  }

  for _ in 0..looks { visit.app.move_cursor(:right) }
  _ = visit.press("{Key.right}")
  visit.expect_t_only_for_family()
}

test "t tells family from outsiders across a whole generation" {
  var visit = Visit.new(2)
  _ = visit.press(each("bbbbb", "2 bbbbb", "3{Key.down}fffff"))
  for _ in 0..36 {
    _ = visit.press("{Key.right}")
    visit.expect_t_only_for_family()
  }
}

test "t opens the page while pieces are flying" {
  var visit = Visit.new(2)
  visit.session.send_keys("bbbbb")
  _ = visit.render()
  expect visit.app.flight is not none
  visit.session.send_keys("t")
  expect has_line(visit.render(), "Line 1 of 3 from Astrid to Marco.")
  expect visit.session.next_timeout() is none
}

test "the other keys close the page, and then act as usual" {
  lead_in = each("b", "bbbbb", "b".repeat(12), "2 bbbbb", "3f", "3{Key.down}" + "f".repeat(12))
  key = each(" ", "{Key.enter}", "b", "f", "m", "1", "2", "3", "{Key.tab}")
  var traced = Visit.new(2), usual = Visit.new(2)
  expect traced.press(lead_in + "t").text().contains("Line 1 of ")
  expect traced.press("{Key.right}" + key).runs() == usual.press(lead_in + key).runs()
}

test "n and q work from the page too" {
  var visit = Visit.new(0)
  expect visit.press("btn").text().contains("Pick one") and visit.app.seed != 0
  _ = visit.press("btq")
  expect visit.session.has_quit()
}

// For each row of a line of descent, the sites that have a star.
fn stars_on(frame: Frame) -> List<List<Int>> {
  seen = Screen.of(frame)
  top = seen.find_line(people_on(frame)[0][..5])
  rows = seen.rows[top..top + 2] + seen.rows[top + 3..top + people_on(frame).size + 2]
  rows.map(row => {
    List
      .filled_by(60, site => Int(site))
      .filter(site => row[seen.layout.line_columns(site).0].glyph == '★')
  })
}

test "Down goes from Levi's lines to Marco to those to Maud, and both have the stars" {
  var visit = Visit.new(2)
  marco = visit.press("2 bbbbbt")
  expect has_line(marco, "Line 1 of 2 from Levi to Marco.")
  expect shares_on(marco) == "Levi 100%, Vik 50%, Aziz 31%, Ivy 21%, Mina 13%, Marco 7%"
  expect hints_on(marco)
    == "←→ other lines  ↑↓ other villager  Esc close  r restart  ? help  q quit"
  expect not visit.press("{Key.right}").text().contains("★")

  switch = each("{Key.up}", "{Key.down}")
  maud = visit.press(switch)
  expect has_line(maud, "Line 1 of 2 from Levi to Maud.")
  expect shares_on(maud) == "Levi 100%, Bo 50%, Fiona 37%, Ada 21%, Joel 14%, Maud 13%"
  expect not visit.press("{Key.right}").text().contains("★")
  expect visit.press(switch).runs() == marco.runs()

  both: List<Int> = [46, 47]
  for frame in [marco, maud] {
    expect stars_on(frame) == [both, [], both, both, both, both, both]
  }
}

test "a line with stars comes before one that brought more" {
  var visit = Visit.new(2)
  expect is_at_star(visit.press("2 bbbbbt{Key.down}m"), "Lena", 1875)
  expect is_at_star(visit.press("mm"), "Rita", 1850)
  first = visit.press("t{Key.down}")
  expect has_line(first, "Line 1 of 5 from Rita to Maud.")
  expect has_line(first, "10% of Maud's chromosomes came down this line.")
  expect has_line(first, "Lines that brought something: 3 of 5, with 28% in all.")
  expect stars_on(first)[2..].all(sites => sites.size == 8)

  second = visit.press("{Key.right}")
  expect has_line(second, "13% of Maud's chromosomes came down this line.")
  expect not second.text().contains("★")
}

// The two villagers are those in seats 0 and 6.
fn Visit.expect_villagers_in_turn(edit self) {
  history = @app.history.value
  names = [0, 6]
    .filter(seat => model.tree_row(history, 0, seat, @app.depth).has(@app.cursor))
    .map(seat => history.people[0][seat].name)
  if names.is_empty() { return }

  first = @press("t")
  expect first.text().contains(" to {names[0]}.")
  expect hints_on(first).contains("↑↓") == (names.size == 2)
  expect @press("{Key.down}").text().contains(" to {names[names.size - 1]}.")
  expect @press("{Key.up}").runs() == first.runs()
  _ = @press("t")
}

test "the page starts with the first villager who descends, and switches only if both do" (
  seed: Int,
  steps: Depth,
  looks: Seat,
) {
  var visit = Visit.new(seed)
  _ = visit.press("2 ")
  for _ in 0..=steps { visit.app.step_back() }
  for _ in 0..looks { visit.app.move_cursor(:right) }
  visit.expect_villagers_in_turn()
}

test "that holds for the ancestors of the first, of the second and of both" {
  var visit = Visit.new(2)
  _ = visit.press("2 " + "b".repeat(each(1, 3, 5)))
  for _ in 0..36 {
    _ = visit.press("{Key.right}")
    visit.expect_villagers_in_turn()
  }
}
