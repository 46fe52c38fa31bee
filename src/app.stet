// What the visitor is looking at, and what they can do. This module knows nothing about the screen.
import ./invent
import ./village { Depth, Seat, Village, population }

// A generation is laid out in rows of this many people.
pub const seats_per_row = 6

pub type Direction = left | right | up | down

pub type App {
  pub readonly seed: Int,
  pub readonly history: Frozen<Village>,
  // The generation on show, and the person in it whom the visitor is pointing at.
  pub readonly depth: Depth = 0,
  pub readonly cursor: Seat = 0,
}

pub fn App.new(seed: Int) -> App { App { seed, history: Frozen.of(invent.village(seed)) } }

// The cursor wraps around at the edges.
pub fn App.move_cursor(edit self, direction: Direction) {
  step = match direction {
    :left => -1
    :right => 1
    :up => -seats_per_row
    :down => seats_per_row
  }

  @cursor = (@cursor + step).floor_mod(population)
}
