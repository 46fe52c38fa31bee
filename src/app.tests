test "the cursor moves by seats and rows, and wraps around" {
  var app = App.new(1)
  for (direction, seat) in [
    (Direction.right, 1),
    (:down, 7),
    (:left, 6),
    (:up, 0),
    (:up, 30),
    (:down, 0),
    (:left, 35),
  ] {
    app.move_cursor(direction)
    expect app.cursor == seat
  }
}

test "steps stop at the founders and at today" {
  var app = App.new(1)
  for _ in 0..20 { app.step_back() }
  expect app.depth == 12
  for _ in 0..20 { app.step_forward() }
  expect app.depth == 0
}

test "looking around among the ancestors doesn't change who was picked" {
  var app = App.new(1)
  app.move_cursor(:down)
  app.step_back()
  app.move_cursor(:right)
  if each(true, false) { app.pick_again() } else { app.step_forward() }
  expect app.is_picking() and app.picked == 6 and app.cursor == 6
}
