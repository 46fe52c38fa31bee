// The page of lines as a visitor uses it.
import extra/term_ui as ui
import extra/tui { Frame }
import server/scenarios
import ./exhibit { Exhibit }
import ./keyboard { Key }
import ./main as program
import ./model
import ./palette
import ./screen { Screen, has_line, hints_on, is_at_star }
import ./village { Depth, Seat }
import ./visit { Visit }

// The rows of a line of descent, without the second of the ancestor's.
fn people_on(frame: Frame) -> List<Text> {
  frame.text().lines().filter_map(line => {
    [year, name, share, ..] = line.words().list() else return none
    if year.to_int() is not none and share.ends_with("%") { "{year} {name} {share}" } else { none }
  })
}

// The same on one line, without the years.
fn shares_on(frame: Frame) -> Text { people_on(frame).map(person => person[5..]).join(", ") }

test "t shows Astrid's three lines to Marco" {
  var visit = Visit.new(2)
  before = visit.press("bbbbb")
  expect ui.highlighted_text(before).contains("Astrid")

  first = visit.press(each("t", "T"))
  expect has_line(first, "Line 1 of 3 from Astrid to Marco.")
  expect has_line(first, "Lines that brought something: 2 of 3, with 28% in all.")
  expect people_on(first).join(", ")
    == "1875 Astrid 100%, 1900 Seth 50%, 1925 Hazel 43%, 1950 Isla 28%, 1975 Tariq 19%, 2000 Marco 19%"
  expect has_line(first, "19% of Marco's chromosomes came down this line.")

  second = visit.press("{Key.right}")
  expect shares_on(second) == "Astrid 100%, Karim 50%, Petra 26%, Basil 9%, Mina 9%, Marco 9%"
  seen = Screen.of(second)
  marco = seen.find_line("2000 Marco")
  expect seen.line(marco).ends_with(" {"·".repeat(25)} ·····███████████···· {"·".repeat(15)}")
  for site in 30..41 {
    (column, _) = seen.layout.line_columns(site)
    expect seen.rows[marco][column] == seen.rows[seen.find_line("1875 Astrid") + 1][column]
    expect seen.rows[marco][column].style.color == palette.color(:rainbow(:father), site)
  }

  third = visit.press("{Key.right}")
  expect shares_on(third) == "Astrid 100%, Karim 50%, Helga 23%, Ivy 12%, Mina 10%, Marco 0%"
  expect Screen.of(third).rows[marco][1].style == palette.name(:gray)
  expect has_line(third, "On this line, the last piece ended with Mina, born in 1975.")

  expect visit.press("{Key.right}").runs() == first.runs()
    and visit.press("{Key.left}").runs() == third.runs()
  expect visit.press(each("{Key.escape}", "t", "T")).runs() == before.runs()
}

test "none of a gray ancestor's lines brought anything" {
  var visit = Visit.new(2)
  first = visit.press("bbbbb" + "{Key.up}".repeat(4) + "t")
  expect has_line(first, "No line brought anything.")
  expect shares_on(first) == "Mina 100%, Kira 50%, Helga 17%, Ivy 4%, Mina 4%, Marco 0%"
  expect shares_on(visit.press("{Key.right}"))
    == "Mina 100%, Kira 50%, Petra 28%, Basil 22%, Mina 5%, Marco 0%"
  third = visit.press("{Key.right}")
  expect shares_on(third) == "Mina 100%, Leo 50%, Malik 19%, Rufus 3%, Tariq 3%, Marco 0%"
  expect has_line(third, "On this line, the last piece ended with Tariq, born in 1975.")
}

test "a founder's lines to a gray descendant go by how long they kept a piece" {
  var visit = Visit.new(2)
  expect has_line(visit.press("3{Key.down}fffff{Key.down}{Key.left}t"), "No line brought anything.")
  expect people_on(visit.render()).has("1800 Erin 3%")
  for last in ["Erin, born in 1800", "Keiko, born in 1775", "Tomas, born in 1750"] {
    expect has_line(visit.render(), "On this line, the last piece ended with {last}.")
    _ = visit.press("{Key.right}")
  }

  expect shares_on(visit.press("{Key.left}"))
    == "Anouk 100%, Vera 50%, Tomas 5%, Kira 0%, Erin 0%, Pablo 0%"
}

test "Elias's 225 lines to Marco are the same from either end" {
  var back = Visit.new(2), forward = Visit.new(2)
  first = back.press("b".repeat(12) + "t")
  expect has_line(first, "Line 1 of 225 from Elias to Marco.")
  expect has_line(first, "Lines that brought something: 6 of 225, with 23% in all.")
  expect shares_on(first)
    == "Elias 100%, Levi 50%, Isla 30%, Sami 29%, Ian 24%, Asher 21%, Said 17%, Astrid 9%, Karim 9%, Petra 8%, Basil 8%, Mina 8%, Marco 8%"
  expect has_line(first, "8% of Marco's chromosomes came down this line.")
  expect hints_on(first) == "←→ other lines  Esc close  r restart  ? help  q quit"

  last = back.press("{Key.left}")
  expect has_line(last, "Line 225 of 225 from Elias to Marco.")
  expect has_line(last, "On this line, the last piece ended with Rufus, born in 1775.")

  _ = forward.press("3")
  _ = forward.point_at("Elias")
  _ = forward.press("f".repeat(12))
  _ = forward.point_at("Marco")
  _ = forward.press("t")
  for _ in 0..225 {
    expect Screen.of(forward.render()).rows[1..] == Screen.of(back.press("{Key.right}")).rows[1..]
    _ = forward.press("{Key.right}")
  }
}

test "a blank row follows Elias's two sets, and the longest line still fits" {
  var visit = Visit.new(2)
  seen = Screen.of(visit.press("b".repeat(12) + "t"))
  top = seen.find_line("1700 Elias")
  expect seen.line(top + 1).starts_with("█") and seen.line(top + 2) == ""
  expect seen.find_line("1725 Levi") == top + 3 and seen.find_line("2000 Marco") == top + 14
  expect seen.line(top + 15) == ""
  expect seen.line(top + 16) == "8% of Marco's chromosomes came down this line."
  expect seen.line(23) == "←→ other lines  Esc close  r restart  ? help  q quit"
}

test "with no colors, kept, lost and starred sites differ, and the last column shows"
    with scenarios {
  scenarios.run(program.main, autostart: false, () => {
    var exhibit = Exhibit.start("NO_COLOR=1 --village 2")
    expect exhibit.press("2 bbbbb").lines()[23]
      == " ←↑↓→ look  b back  f forward  m meeting  t line  Esc pick again  ? help  q quit"

    rows = exhibit.press("t").lines()
    expect rows.has(" 1875 Levi   100% {"█".repeat(25)} {"█".repeat(20)} █★★{"█".repeat(12)}")
    marco = rows.first_where(row => row.starts_with(" 2000 Marco    7% ")) else panic("he's there")
    expect (marco.count("█"), marco.count("★"), marco.count("·")) == (6, 2, 52)
  })
}

fn Visit.expect_t_only_for_family(edit self) {
  before = @render()
  works = not @app.is_picking() and @app.scene().cards[@app.cursor].standing is :gray | :colored
  expect hints_on(before).contains("  t line  ") == works and hints_on(before).ends_with("q quit")
  expect @press("t").text().contains("Line 1 of ") == works
  expect (if works { @press("t") } else { @render() }).runs() == before.runs()
}

test "t works, and is offered, just for a relative after a step" (
  seed: Int,
  steps: Depth,
  looks: Seat,
) {
  var visit = Visit.new(seed)
  _ = visit.press(each("1", "2", "2 ", "3"))
  for _ in 0..steps {
    if visit.app.story is :legacy { visit.app.go(:forward) } else { visit.app.go(:back) }
  }

  for _ in 0..looks { visit.app.move_cursor(:right) }
  _ = visit.press("{Key.right}")
  visit.expect_t_only_for_family()
}

test "t tells family from outsiders across a whole generation" {
  var visit = Visit.new(2)
  _ = visit.press(each("bbbbb", "2 bbbbb", "3{Key.down}fffff"))
  for _ in 0..36 {
    _ = visit.press("{Key.right}")
    visit.expect_t_only_for_family()
  }
}

test "t opens the page while pieces are flying" {
  var visit = Visit.new(2)
  visit.session.send_keys("bbbbb")
  _ = visit.render()
  expect visit.app.flight is not none
  visit.session.send_keys("t")
  expect has_line(visit.render(), "Line 1 of 3 from Astrid to Marco.")
  expect visit.session.next_timeout() is none
}

test "Space, Enter, b, f, m, 1, 2, 3 and Tab close the page, and then act as usual" {
  lead_in = each("b", "bbbbb", "b".repeat(12), "2 bbbbb", "3f", "3{Key.down}" + "f".repeat(12))
  key = each(" ", "{Key.enter}", "b", "f", "m", "1", "2", "3", "{Key.tab}")
  var traced = Visit.new(2), usual = Visit.new(2)
  expect traced.press(lead_in + "t").text().contains("Line 1 of ")
  expect traced.press("{Key.right}" + key).runs() == usual.press(lead_in + key).runs()
}

test "n and q work from the page" {
  var visit = Visit.new(0)
  expect visit.press("btn").text().contains("Pick one") and visit.app.seed != 0
  _ = visit.press("btq")
  expect visit.session.has_quit()
}

// For each row of a line of descent, the sites that have a star.
fn stars_on(frame: Frame) -> List<List<Int>> {
  seen = Screen.of(frame)
  top = seen.find_line(people_on(frame)[0][..5])
  rows = seen.rows[top..top + 2] + seen.rows[top + 3..top + people_on(frame).size + 2]
  rows.map(row => {
    List
      .filled_by(60, site => Int(site))
      .filter(site => row[seen.layout.line_columns(site).0].glyph == '★')
  })
}

test "Down goes from Levi's lines to Marco to those to Maud, and both have the stars" {
  var visit = Visit.new(2)
  marco = visit.press("2 bbbbbt")
  expect has_line(marco, "Line 1 of 2 from Levi to Marco.")
  expect shares_on(marco) == "Levi 100%, Vik 50%, Aziz 31%, Ivy 21%, Mina 13%, Marco 7%"
  expect hints_on(marco)
    == "←→ other lines  ↑↓ other villager  Esc close  r restart  ? help  q quit"
  expect not visit.press("{Key.right}").text().contains("★")

  switch = each("{Key.up}", "{Key.down}")
  maud = visit.press(switch)
  expect has_line(maud, "Line 1 of 2 from Levi to Maud.")
  expect shares_on(maud) == "Levi 100%, Bo 50%, Fiona 37%, Ada 21%, Joel 14%, Maud 13%"
  expect not visit.press("{Key.right}").text().contains("★")
  expect visit.press(switch).runs() == marco.runs()

  both: List<Int> = [46, 47]
  for frame in [marco, maud] {
    expect stars_on(frame) == [both, [], both, both, both, both, both]
  }
}

test "a line with stars comes before one that brought more" {
  var visit = Visit.new(2)
  expect is_at_star(visit.press("2 bbbbbt{Key.down}m"), "Lena", 1875)
  expect is_at_star(visit.press("mm"), "Rita", 1850)
  first = visit.press("t{Key.down}")
  expect has_line(first, "Line 1 of 5 from Rita to Maud.")
  expect has_line(first, "10% of Maud's chromosomes came down this line.")
  expect has_line(first, "Lines that brought something: 3 of 5, with 28% in all.")
  expect stars_on(first)[2..].all(sites => sites.size == 8)

  second = visit.press("{Key.right}")
  expect has_line(second, "13% of Maud's chromosomes came down this line.")
  expect not second.text().contains("★")
}

// The two villagers are those in seats 0 and 6.
fn Visit.expect_villagers_in_turn(edit self) {
  history = @app.history.value
  names = [0, 6]
    .filter(seat => model.tree_row(history, 0, seat, @app.depth).has(@app.cursor))
    .map(seat => history.people[0][seat].name)
  if names.is_empty() { return }

  first = @press("t")
  expect first.text().contains(" to {names[0]}.")
  expect hints_on(first).contains("↑↓") == (names.size == 2)
  expect @press("{Key.down}").text().contains(" to {names[names.size - 1]}.")
  expect @press("{Key.up}").runs() == first.runs()
  _ = @press("t")
}

test "the page starts with the first villager who descends, and switches only if both do" (
  seed: Int,
  steps: Depth,
  looks: Seat,
) {
  var visit = Visit.new(seed)
  _ = visit.press("2 ")
  for _ in 0..=steps { visit.app.go(:back) }
  for _ in 0..looks { visit.app.move_cursor(:right) }
  visit.expect_villagers_in_turn()
}

test "an ancestor of one villager has a page for that one, and an ancestor of both has two" {
  var visit = Visit.new(2)
  _ = visit.press("2 " + "b".repeat(each(1, 3, 5)))
  for _ in 0..36 {
    _ = visit.press("{Key.right}")
    visit.expect_villagers_in_turn()
  }
}
