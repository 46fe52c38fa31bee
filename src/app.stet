// What the visitor is looking at, and what they can do. This module knows nothing about the screen.
import ./ancestry_scene
import ./flight { Flight }
import ./invent
import ./scene { Scene }
import ./village { Depth, Seat, Village, founding_depth, population }

// A generation is laid out in rows of this many people.
pub const seats_per_row = 6

pub type Direction = left | right | up | down

pub type App {
  pub readonly seed: Int,
  pub readonly history: Frozen<Village>,
  // The generation on show, and the person in it whom the visitor is pointing at.
  pub readonly depth: Depth = 0,
  pub readonly cursor: Seat = 0,
  // Whose pieces are followed. Until the first step, that's whoever is at the cursor.
  pub readonly picked: Seat = 0,
  // The step that's being animated. Everything else already describes where it ends.
  pub readonly flight: Flight? = none,
}

pub fn App.new(seed: Int) -> App { App { seed, history: Frozen.of(invent.village(seed)) } }

pub fn App.is_picking(self) -> Bool { @depth == 0 }

pub fn App.scene(self) -> Scene {
  ancestry_scene.build(@history.value, @picked, @depth, @cursor)
}

// The cursor wraps around at the edges.
pub fn App.move_cursor(edit self, direction: Direction) {
  step = match direction {
    :left => -1
    :right => 1
    :up => -seats_per_row
    :down => seats_per_row
  }

  @cursor = (@cursor + step).floor_mod(population)
  if @is_picking() { (@picked, @flight) = (@cursor, none) }
}

pub fn App.step_back(edit self) {
  if @depth == founding_depth { return }
  departure = Flight.new(@history.value, @depth, @scene(), :to_parents)
  @go_to(@depth + 1)
  @flight = departure
}

pub fn App.step_forward(edit self) {
  if @depth == 0 { return }
  @go_to(@depth - 1)
  @flight = Flight.new(@history.value, @depth, @scene(), :to_children)
}

pub fn App.pick_again(edit self) { @go_to(0) }

pub fn App.animate(edit self) {
  edit current = @flight else return
  current.advance()
  if current.has_landed() { @flight = none }
}

fn App.go_to(edit self, depth: Depth) {
  @depth = depth
  @flight = none
  @cursor = if @is_picking() { @picked } else { @scene().most_notable() }
}
