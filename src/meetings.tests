// The story of two villagers as a visitor follows it, and where m goes.
import extra/term_ui as ui
import ./app { App, Story }
import ./keyboard { Key }
import ./kinship
import ./screen { has_line, is_at_star }
import ./village { Depth, Seat, founding_depth, population }
import ./visit { Visit }

test "two villagers are compared, and m shows where a stretch meets" {
  var visit = Visit.new()
  expect visit.press(each("2", "{Key.tab}")).text().contains("Pick the first")
  today = visit.app.history.people[0]
  expect visit.press(" ").text().contains("{today[0].name} and {today[6].name} share ")
  frame = visit.press("m")
  name = visit.app.history.person(visit.app.depth, visit.app.cursor).name
  expect ui.highlighted_text(frame).contains("{name} ★")
  expect visit.press("{Key.escape}").text().contains("Pick the first")
}

test "a step starts on a generation's first star, and m goes on from there" {
  var visit = Visit.new(2)
  expect is_at_star(visit.press("2 bbbbb"), "Levi", 1875)
  for (name, year) in [("Lena", 1875), ("Leo", 1850), ("Rita", 1850), ("Malik", 1825)] {
    expect is_at_star(visit.press("m"), name, year)
  }

  expect is_at_star(visit.press("f"), "Leo", 1850)
}

test "m visits each starred founder before it goes around" {
  var visit = Visit.new(1)
  expect is_at_star(visit.press("2 " + "b".repeat(12)), "Dalia", 1700)
  for (name, year) in [("Josie", 1700), ("Jonas", 1700), ("Isaac", 1900)] {
    expect is_at_star(visit.press("m"), name, year)
  }
}

test "m does nothing until two villagers are picked" {
  var app = App.new(1)
  app.go(:to_story(each(Story.all)))
  before = (app.depth, app.cursor)
  app.go(:to_next_meeting)
  expect (app.depth, app.cursor) == before and app.flight is none
}

fn with_two_picked(seed: Int) -> App {
  var app = App.new(seed)
  app.go(:to_story(:relatives))
  app.go(:onward)
  app
}

test "the tour of meetings visits each once, and starts over" (seed: u8) {
  var app = with_two_picked(Int(seed)), visited = List<(Depth, Seat)>()
  places = Set.of(kinship.shared_stretches(app.history.value, 0, 6)
    .map(stretch => { (stretch.meeting.depth, stretch.meeting.strand.seat) }))

  for _ in 0..places.size {
    app.go(:to_next_meeting)
    visited.push((app.depth, app.cursor))
  }

  expect Set.of(visited) == places and visited.is_sorted()
  app.go(:to_next_meeting)
  expect (app.depth, app.cursor) == (visited.first() else (0, 6))
}

// The seats that the cursor is on, from now until m leaves the generation or starts over in it.
fn tour_of_generation(take app: App) -> List<Seat> {
  depth = app.depth
  var visited = List<Seat>()
  while app.depth == depth and not visited.has(app.cursor) {
    visited.push(app.cursor)
    app.go(:to_next_meeting)
  }

  visited
}

test "after a step either way, m visits every star before it leaves" (seed: Int, second: Seat) {
  var app = with_two_picked(seed)
  for _ in 0..second { app.move_cursor(:right) }
  for step in 1..2 * founding_depth {
    if step <= founding_depth { app.go(:back) } else { app.go(:forward) }
    cards = app.scene().cards
    stars = List.filled_by(population, seat => Seat(seat)).filter(seat => cards[seat].is_starred)
    if stars.is_empty() {
      expect cards.all(card => card.paint.inked_sites() <= cards[app.cursor].paint.inked_sites())
    } else {
      expect tour_of_generation(app) == stars
    }
  }
}

test "pieces fly only when m goes back by exactly one generation" {
  var visit = Visit.new(2), stops = List<(Text, Int, Bool)>()
  _ = visit.press("2 ")
  for _ in 0..11 {
    from = visit.app.depth
    _ = visit.tap("m")
    has_flown = visit.is_animated()
    expect has_flown == (visit.app.depth == from + 1)

    name = visit.app.history.person(visit.app.depth, visit.app.cursor).name
    year = 2000 - 25 * visit.app.depth
    expect is_at_star(visit.press(""), name, year)
    stops.push((name, year, has_flown))
  }

  expect stops[..4]
    == [("Hazel", 1925, false), ("Levi", 1875, false), ("Lena", 1875, false), ("Leo", 1850, true)]
  expect stops[9].0 == "Elias" and stops[9].1 == 1700 and stops[10] == ("Hazel", 1925, false)
}

test "m does nothing for two villagers who share nothing" {
  var visit = Visit.new(55)
  today = visit.press("2{Key.right} {Key.down}{Key.down}")
  expect has_line(today, "Iris and Hana share 0 stretches of chromosome.")
  expect visit.tap("m").runs() == today.runs() and not visit.is_animated()

  earlier = visit.press("bb")
  expect earlier.text().contains("[1950]")
  expect visit.tap("m").runs() == earlier.runs() and not visit.is_animated()
}
