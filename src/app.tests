test "the cursor moves by seats and rows, and wraps around" {
  var app = App.new(1)
  for (direction, seat) in [
    (Direction.right, 1),
    (:down, 7),
    (:left, 6),
    (:up, 0),
    (:up, 30),
    (:down, 0),
    (:left, 35),
  ] {
    app.move_cursor(direction)
    expect app.cursor == seat
  }
}

test "steps stop at the founders and at today" {
  var app = App.new(1)
  for _ in 0..20 { app.step_back() }
  expect app.depth == 12
  for _ in 0..20 { app.step_forward() }
  expect app.depth == 0
}

test "looking around among the ancestors doesn't change who was picked" {
  var app = App.new(1)
  app.move_cursor(:down)
  app.step_back()
  app.move_cursor(:right)
  if each(true, false) { app.pick_again() } else { app.step_forward() }
  expect app.is_picking() and app.picked == 6 and app.cursor == 6
}

fn with_two_picked(seed: Int) -> App {
  var app = App.new(seed)
  app.begin(:relatives)
  app.go_on()
  app
}

test "two different villagers have to be picked before a step" {
  var app = App.new(1)
  app.begin(:relatives)
  app.step_back()
  expect app.depth == 0
  app.go_on()
  expect app.companion == 0 and app.picked == 6
  app.move_cursor(:up)
  expect app.picked == 30
  app.go_on()
  expect app.depth == 1
}

test "the tour of meetings visits each once, and starts over" (seed: u8) {
  var app = with_two_picked(Int(seed)), visited = List<(Depth, Seat)>()
  places = Set.of(kinship.shared_stretches(app.history.value, 0, 6)
    .map(stretch => { (stretch.meeting.depth, stretch.meeting.strand.seat) }))

  for _ in 0..places.size {
    app.go_to_next_meeting()
    visited.push((app.depth, app.cursor))
  }

  expect Set.of(visited) == places and visited.is_sorted()
  app.go_to_next_meeting()
  expect (app.depth, app.cursor) == (visited.first() else (0, 6))
}

// The seats that the cursor is on, from now until m leaves the generation or starts over in it.
fn tour_of_generation(take app: App) -> List<Seat> {
  depth = app.depth
  var visited = List<Seat>()
  while app.depth == depth and not visited.has(app.cursor) {
    visited.push(app.cursor)
    app.go_to_next_meeting()
  }

  visited
}

test "after a step either way, m visits every star before it leaves" (seed: Int, second: Seat) {
  var app = with_two_picked(seed)
  for _ in 0..second { app.move_cursor(:right) }
  for step in 1..2 * founding_depth {
    if step <= founding_depth { app.step_back() } else { app.step_forward() }
    cards = app.scene().cards
    stars = List.filled_by(population, seat => Seat(seat)).filter(seat => cards[seat].is_starred)
    if stars.is_empty() {
      expect cards.all(card => card.paint.inked_sites() <= cards[app.cursor].paint.inked_sites())
    } else {
      expect tour_of_generation(app) == stars
    }
  }
}

test "with no star, a step starts on the first with the most sites, and lines break some ties" (
  seed: Int,
  picked: Seat,
) {
  var app = App.new(seed)
  app.begin(each(Story.all))
  for _ in 0..picked { app.move_cursor(:right) }
  if app.needs_companion() { app.go_on() }
  for _ in 0..founding_depth {
    app.go_on()
    cards = app.scene().cards
    if cards.any(card => card.is_starred) { continue }
    ranks = cards.map(card => {
      (card.paint.inked_sites(), if app.story is :relatives { 0 } else { card.lines })
    })

    for seat, rank in ranks {
      expect if seat < app.cursor { rank < ranks[app.cursor] } else { rank <= ranks[app.cursor] }
    }
  }
}

test "every sentence fits the narrowest window" (
  seed: Int,
  story: Story,
  picked: Seat,
  looks: Seat,
) {
  var app = App.new(seed)
  app.begin(story)
  for _ in 0..picked { app.move_cursor(:right) }
  for _ in 0..=founding_depth + 1 {
    shown = app.scene()
    for line in [shown.caption].list() + shown.summary.list() + shown.detail.list() {
      expect line.char_count() <= 78
    }

    app.go_on()
    for _ in 0..looks { app.move_cursor(:right) }
  }
}

test "at each step, pieces leave the cards that had them, for cards that have them now" (
  seed: Int,
  picked: Seat,
) {
  var app = App.new(seed)
  app.begin(each(Story.all))
  for _ in 0..picked { app.move_cursor(:right) }
  if app.needs_companion() { app.go_on() }
  for is_forward in [true, true, false, false, false, true] {
    (before, depth) = (app.scene(), app.depth)
    if is_forward { app.step_forward() } else { app.step_back() }
    if app.depth == depth { continue }

    after = app.scene()
    step = app.flight else panic("a step is animated")
    children = if is_forward { after } else { before }
    expect step.movers.size == children.cards.sum(card => card.paint.inked_sites())
    for mover in step.movers {
      expect before.cards[mover.from.seat].paint.at(mover.from.side, mover.site) is not none
      expect after.cards[mover.to.seat].paint.at(mover.to.side, mover.site) is not none
    }
  }
}

test "m does nothing until two villagers are picked" {
  var app = App.new(1)
  app.begin(each(Story.all))
  before = (app.depth, app.cursor)
  app.go_to_next_meeting()
  expect (app.depth, app.cursor) == before and app.flight is none
}
