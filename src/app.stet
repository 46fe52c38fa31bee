// What the visitor is looking at, and what they can do. This module knows nothing about the screen.
import ./ancestry_scene
import ./descent { Pair }
import ./descent_scene { Descent }
import ./flight { Flight }
import ./invent
import ./kinship
import ./kinship_scene
import ./legacy_scene
import ./scene { Scene }
import ./village { Depth, Seat, Village, founding_depth, population }

// A generation is laid out in rows of this many people.
pub const seats_per_row = 6

pub table Direction | seats: Int {
  left              | -1
  right             | 1
  up                | -seats_per_row
  down              | seats_per_row
}

pub table Story | title: Str      | first_depth: Depth {
  ancestors     | "One villager"  | 0
  relatives     | "Two villagers" | 0
  legacy        | "A founder"     | founding_depth
}

// The ways of going to another story, village, generation or meeting.
pub type Move =
  | onward
  | back
  | forward
  | to_next_meeting
  | to_picking
  | to_story(Story)
  | to_village(Int)

pub type App {
  pub readonly seed: Int,
  pub readonly history: Frozen<Village>,
  pub readonly story: Story = :ancestors,
  // The generation on show, and the person in it whom the visitor is pointing at.
  pub readonly depth: Depth = 0,
  pub readonly cursor: Seat = 0,
  // Whose pieces are followed. Until the first step, that's whoever is at the cursor.
  pub readonly picked: Seat = 0,
  // In the story of two villagers, the one who was picked first.
  pub readonly companion: Seat? = none,
  // The step that's being animated. Everything else already describes where it ends.
  pub readonly flight: Flight? = none,
  // The page of lines, if it's open. It covers the generation, and leaves all of the above alone.
  pub readonly descent: Descent? = none,
  pub shows_help: Bool = false,
}
  // Nobody is compared with themselves.
  claim @companion != @picked
  // The village is the one that its number gives.
  claim identical(@history.value, invent.village(@seed))

pub fn App.new(seed: Int) -> App { App { seed, history: Frozen.of(invent.village(seed)) } }

pub fn App.is_picking(self) -> Bool { @depth == @story.first_depth }

pub fn App.needs_companion(self) -> Bool { @story is :relatives and @companion is none }

pub fn App.scene(self) -> Scene {
  history = @history.value
  match (@story, @companion) {
    (:ancestors, _) => ancestry_scene.build(history, @picked, @depth, @cursor)
    (:relatives, none) => kinship_scene.first_pick(history, @picked)
    (:relatives, some(first)) => kinship_scene.build(history, first, @picked, @depth, @cursor)
    (:legacy, _) => legacy_scene.build(history, @picked, @depth, @cursor)
  }
}

// Forgets all that the visitor did, and keeps only the village.
pub fn App.clear(edit self) { self = App { seed: @seed, history: @history } }

// Every move closes the page of lines, even one that has nowhere to go, such as a step back from
// the founders.
pub fn App.go(edit self, move: Move) {
  @close_lines()
  match move {
    :onward => @go_on()
    :back => @step_back()
    :forward => @step_forward()
    :to_next_meeting => @go_to_next_meeting()
    :to_picking => @pick_again()
    :to_story(story) => @begin(story)
    :to_village(seed) => @move_to_village(seed)
  }
}

fn App.begin(edit self, story: Story) {
  @story = story
  @pick_again()
}

// Starts the same story over in another village.
fn App.move_to_village(edit self, seed: Int) {
  (@seed, @history) = (seed, Frozen.of(invent.village(seed)))
  @pick_again()
}

fn App.pick_again(edit self) {
  @companion = none
  @go_to(@story.first_depth)
}

// The cursor wraps around at the edges, and passes over someone who's already picked.
pub fn App.move_cursor(edit self, direction: Direction) {
  @cursor = next_seat(@cursor, direction)
  if not @is_picking() { return }
  if @companion == @cursor { @cursor = next_seat(@cursor, direction) }
  (@picked, @flight) = (@cursor, none)
}

fn next_seat(seat: Seat, direction: Direction) -> Seat {
  (seat + direction.seats).floor_mod(population)
}

// Does whatever comes next in the story, so that one key is enough to see all of it.
fn App.go_on(edit self) {
  if @story is :legacy { return @step_forward() }
  if not @needs_companion() { return @step_back() }
  second = next_seat(@picked, :down)
  (@companion, @picked, @cursor) = (@picked, second, second)
}

// A stretch of the two villagers' meets in this person of the generation on show.
spec fn App.has_star(self, seat: Seat) -> Bool {
  @story is :relatives
    and @companion is some(first)
    and kinship.is_meeting_place(@history.value, first, @picked, @depth, seat)
}

// If anyone has a star, the cursor is on the first who does.
spec fn App.is_at_first_star(self) -> Bool {
  every seat: Seat {
    if @has_star(seat) { @has_star(@cursor) and @cursor <= seat }
  }
}

fn App.step_back(edit self) {
  claim if @depth != old @depth { @is_at_first_star() }

  if @depth == founding_depth or @needs_companion() { return }
  departure = Flight.new(@history.value, @depth, @scene(), :to_parents)
  @go_to(@depth + 1)
  @flight = departure
}

fn App.step_forward(edit self) {
  claim if @depth != old @depth { @is_at_first_star() }

  if @depth == 0 { return }
  @go_to(@depth - 1)
  @flight = Flight.new(@history.value, @depth, @scene(), :to_children)
}

// Visits each ancestor in whom a shared stretch meets, from the latest to the earliest and around
// again.
fn App.go_to_next_meeting(edit self) {
  // While there's a star after the cursor, this goes to the nearest one.
  claim every later: Seat {
    if later > old @cursor and (old self).has_star(later) {
      @depth == old @depth
        and old @cursor < @cursor <= later
        and @has_star(@cursor)
        and @has_star(later)
    }
  }

  first = @companion else return
  stretches = kinship.shared_stretches(@history.value, first, @picked)
  places = stretches.map(stretch => (stretch.meeting.depth, stretch.meeting.strand.seat)).sorted()

  // The places in this generation are its stars.
  prove every seat: Seat {
    places.has((@depth, seat))
      == kinship.is_meeting_place(@history.value, first, @picked, @depth, seat)
  } by {
    kinship.stretches_end_in_meeting_places(@history.value, first, @picked, stretches, @depth, seat)
  }

  (depth, seat) =
    places.first_where(place => place > (@depth, @cursor)) else places.first() else return
  prove if depth == @depth {
    kinship.is_meeting_place(@history.value, first, @picked, @depth, seat)
  }

  if depth == @depth + 1 { @step_back() } else { @go_to(depth) }
  @cursor = seat
}

fn App.go_to(edit self, depth: Depth) {
  claim @is_at_first_star()

  @depth = depth
  @flight = none
  @cursor = if @is_picking() { @picked } else { @scene().most_notable() }
}

pub fn App.animate(edit self) {
  edit current = @flight else return
  current.advance()
  if current.has_landed() { @flight = none }
}

// The ends of the lines that t can show. Each pair is the person at the cursor and a picked person
// to whom a line joins them, in the order in which those were picked.
fn App.line_ends(self) -> List<Pair> {
  if @is_picking() { return [] }
  pairs: List<Pair> = if @story is :legacy {
    [Pair { top: founding_depth, ancestor: @picked, bottom: @depth, descendant: @cursor }]
  } else {
    villagers: List<Seat> = if @companion is some(first) { [first, @picked] } else { [@picked] }
    villagers.map(descendant => Pair { top: @depth, ancestor: @cursor, bottom: 0, descendant })
  }

  pairs.filter(
    pair => @history.value.lines(pair.bottom, pair.top, pair.ancestor)[pair.descendant] > 0
  )
}

pub fn App.can_open_lines(self) -> Bool { not @line_ends().is_empty() }

pub fn App.open_lines(edit self) {
  if @line_ends().first() is some(pair) { @show_lines(pair) }
}

pub fn App.can_switch_villager(self) -> Bool { @other_villagers_pair() is not none }

pub fn App.switch_villager(edit self) {
  if @other_villagers_pair() is some(pair) { @show_lines(pair) }
}

// There is one only if the page is open, and both villagers descend from its ancestor.
fn App.other_villagers_pair(self) -> Pair? {
  page = try @descent
  @line_ends().first_where(pair => pair != page.pair)
}

fn App.show_lines(edit self, pair: Pair) {
  other: Seat? = if @companion == pair.descendant { @picked } else { @companion }
  (@descent, @flight) = (Descent.of(@history.value, pair, other), none)
}

pub fn App.turn_lines(edit self, lines: i8) {
  if edit @descent is some(page) { page.turn(lines) }
}

pub fn App.close_lines(edit self) { @descent = none }
