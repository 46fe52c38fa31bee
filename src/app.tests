test "the cursor moves by seats and rows, and wraps around" {
  var app = App.new(1)
  for (direction, seat) in [
    (Direction.right, 1),
    (:down, 7),
    (:left, 6),
    (:up, 0),
    (:up, 30),
    (:down, 0),
    (:left, 35),
  ] {
    app.move_cursor(direction)
    expect app.cursor == seat
  }
}
