import extra/term_ui as ui
import ./visit { Visit }

test "the cursor moves by seats and rows, and wraps around" {
  var app = App.new(1)
  for (direction, seat) in [
    (Direction.right, 1),
    (:down, 7),
    (:left, 6),
    (:up, 0),
    (:up, 30),
    (:down, 0),
    (:left, 35),
  ] {
    app.move_cursor(direction)
    expect app.cursor == seat
  }
}

test "steps stop at the founders and at today" {
  var app = App.new(1)
  for _ in 0..20 { app.step_back() }
  expect app.depth == 12
  for _ in 0..20 { app.step_forward() }
  expect app.depth == 0
}

test "looking around among the ancestors doesn't change who was picked" {
  var app = App.new(1)
  app.move_cursor(:down)
  app.step_back()
  app.move_cursor(:right)
  if each(true, false) { app.pick_again() } else { app.step_forward() }
  expect app.is_picking() and app.picked == 6 and app.cursor == 6
}

test "two different villagers have to be picked before a step" {
  var app = App.new(1)
  app.begin(:relatives)
  app.step_back()
  expect app.depth == 0
  app.go_on()
  expect app.companion == 0 and app.picked == 6
  app.move_cursor(:up)
  expect app.picked == 30
  app.go_on()
  expect app.depth == 1
}

test "with no star, a step starts on the first with the most sites, and lines break some ties" (
  seed: Int,
  picked: Seat,
) {
  var app = App.new(seed)
  app.begin(each(Story.all))
  for _ in 0..picked { app.move_cursor(:right) }
  if app.needs_companion() { app.go_on() }
  for _ in 0..founding_depth {
    app.go_on()
    cards = app.scene().cards
    if cards.any(card => card.is_starred) { continue }
    ranks = cards.map(card => {
      (card.paint.inked_sites(), if app.story is :relatives { 0 } else { card.lines })
    })

    for seat, rank in ranks {
      expect if seat < app.cursor { rank < ranks[app.cursor] } else { rank <= ranks[app.cursor] }
    }
  }
}

fn Visit.colored_sites(self, name: Str) -> Int {
  card = @app.scene().cards.first_where(card => card.name == name) else panic("no {name}")
  card.paint.inked_sites()
}

test "lines break a tie for the cursor with one villager, but not with two" {
  var visit = Visit.new(4)
  expect ui.highlighted_text(visit.press("2 bbbbb")).contains("Igor")
  expect visit.colored_sites("Igor") == 31 and visit.colored_sites("Priya") == 31

  frame = visit.press("rbbbbbbb")
  expect ui.highlighted_text(frame).contains("Dara ×8") and frame.text().contains("Sami ×7")
  expect visit.colored_sites("Sami") == 19 and visit.colored_sites("Dara") == 19
}

test "every sentence fits the narrowest window" (
  seed: Int,
  story: Story,
  picked: Seat,
  looks: Seat,
) {
  var app = App.new(seed)
  app.begin(story)
  for _ in 0..picked { app.move_cursor(:right) }
  for _ in 0..=founding_depth + 1 {
    shown = app.scene()
    for line in [shown.caption].list() + shown.summary.list() + shown.detail.list() {
      expect line.char_count() <= 78
    }

    app.go_on()
    for _ in 0..looks { app.move_cursor(:right) }
  }
}

test "at each step, pieces leave the cards that had them, for cards that have them now" (
  seed: Int,
  picked: Seat,
) {
  var app = App.new(seed)
  app.begin(each(Story.all))
  for _ in 0..picked { app.move_cursor(:right) }
  if app.needs_companion() { app.go_on() }
  for is_forward in [true, true, false, false, false, true] {
    (before, depth) = (app.scene(), app.depth)
    if is_forward { app.step_forward() } else { app.step_back() }
    if app.depth == depth { continue }

    after = app.scene()
    step = app.flight else panic("a step is animated")
    children = if is_forward { after } else { before }
    expect step.movers.size == children.cards.sum(card => card.paint.inked_sites())
    for mover in step.movers {
      expect before.cards[mover.from.seat].paint.at(mover.from.side, mover.site) is not none
      expect after.cards[mover.to.seat].paint.at(mover.to.side, mover.site) is not none
    }
  }
}
